import math
def total(cart):
    return sum(cart)
