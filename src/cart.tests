// The cart.py that several modules' tests take through two stages.

pub const first = "def total(cart):\n    return 0\n"
pub const solved = "def total(cart):\n    return sum(cart)\n"
pub const stub = "\n\ndef discount(cart, percent):\n    return 0\n"
pub const second = "{first}{stub}"
pub const merged = "{solved}{stub}"

pub const done =
  "{solved}\n\ndef discount(cart, percent):\n    return total(cart) * percent // 100\n"

pub const raises = "def total(cart):\n    raise NotImplementedError\n"
pub const in_class = "class Cart:\n    def total(self):\n        raise NotImplementedError\n"
