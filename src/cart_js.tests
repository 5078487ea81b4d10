// A cart in JavaScript, as a class, which several modules' tests take through two stages.
import ./story { Story, passed_with }

pub const cart_start = "class Cart \{\n  total() \{\n    return 0;\n  }\n"
pub const method_stub = "\n  discount(percent) \{\n    return 0;\n  }\n"
pub const solved_start = "class Cart \{\n  total() \{\n    return 5;\n  }\n"
pub const own_method = "{solved_start}\n  discount(p) \{\n    return 5 * p;\n  }\n}\n"

pub fn passed_cart_with(mine: Str) -> Story {
  passed_with("{cart_start}}\n", "{cart_start}{method_stub}}\n", mine)
}
