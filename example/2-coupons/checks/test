#!/usr/bin/env python3
import sys

sys.path.insert(0, ".")  # A check starts in the private copy.
import cart

items = [("tea", 350, 2), ("bun", 199, 1)]
assert cart.total([]) == 0
assert cart.total(items) == 899
assert cart.total_with_coupon(items, 10) == 809
