"""A shopping cart is a list of (name, cents, quantity)."""


def total(cart):
    """Return the price of the whole cart, in cents."""
    raise NotImplementedError


def total_with_coupon(cart, percent):
    """Return the total less `percent`, rounded down to a whole cent."""
    raise NotImplementedError


def receipt(cart):
    """Return a line for each item, such as "2 x tea 7.00", and then "total 7.00"."""
    raise NotImplementedError
