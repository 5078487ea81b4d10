import math
def total(cart):
    return sum(cart)


def tax(cart):
    raise NotImplementedError
