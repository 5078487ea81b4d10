Stage 3: customers want a receipt. Write receipt() in cart.py.
