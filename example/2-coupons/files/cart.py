"""A shopping cart is a list of (name, cents, quantity)."""


def total(cart):
    """Return the price of the whole cart, in cents."""
    raise NotImplementedError


def total_with_coupon(cart, percent):
    """Return the total less `percent`, rounded down to a whole cent."""
    raise NotImplementedError
