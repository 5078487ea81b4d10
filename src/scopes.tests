fn name_at(text: Str, line: Int) -> ScopedName { of_row(Source(lines.split(text)), line) }

fn decorated_at(text: Str, line: Int) -> ScopedName {
  of_decorated_row(Source(lines.split(text)), line)
}

const in_cart = "class Cart:\n  def tax():\n"

test "a name's kind and scope count until they're left out, and its parameters never do" {
  method = name_at(in_cart, 1)
  (field, function) = (name_at("class Cart:\n  tax = 0\n", 1), name_at("def tax():\n", 0))
  expect method == name_at(in_cart.replace("()", "(rate)"), 1)
  expect method != field and method.of_any_kind() == field.of_any_kind()
  expect method != function and method.in_any_scope() == function.in_any_scope()
}

test "a class that a stage renames is one scope across it, and one that it keeps is another" {
  (base, next) = (
    "{in_cart}class Item:\n  def tax():\n",
    "class Item:\n  def tax():\nclass Bag:\n  def tax():\n",
  )
  left = kept(Source(lines.split(base)), Source(lines.split(next)))
  expect name_at(base, 1).across_stage(left) == name_at(next, 3).across_stage(left)
  expect name_at(base, 1).across_stage(left) != name_at(next, 1).across_stage(left)
}

test "only a decorated row goes by its outer blocks, and by whether it's assigned" {
  nested = "if a:\n  class Cart:\n    def tax():\n"
  expect name_at(nested, 2) == name_at(in_cart, 1)
  expect decorated_at(nested, 2) != decorated_at(in_cart, 1)

  (defined, assigned) = ("def tax():\n", "tax = lambda: 0\n")
  expect name_at(defined, 0) == name_at(assigned, 0)
  expect decorated_at(defined, 0) != decorated_at(assigned, 0)
}
