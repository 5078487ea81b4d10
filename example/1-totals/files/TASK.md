Stage 1: write total() in cart.py. Saving runs the checks.
