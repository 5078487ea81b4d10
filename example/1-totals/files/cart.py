"""A shopping cart is a list of (name, cents, quantity)."""


def total(cart):
    """Return the price of the whole cart, in cents."""
    raise NotImplementedError
