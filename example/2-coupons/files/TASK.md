Stage 2: coupons have arrived. Write total_with_coupon() in cart.py.
