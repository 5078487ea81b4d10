// These tests are about which additions the candidate's own definitions keep out.
import ./cart_js { cart_start, method_stub, own_method, passed_cart_with }
import ./forms { Form, Mention, file_of }
import ./merging { merged }
import ./story { passed_with }

const stub = "def a():\n  pass\n"
const two_stubs = "def a():\n  pass\n\ndef b(x):\n  pass\n"

test "a stub isn't added over the candidate's own function of that name" {
  mine = "def b(y, z):\n  mine\n\n{stub}"
  expect merged(stub, two_stubs, mine) == (mine, [:already_defined])
}

test "a stub isn't added over the candidate's variable of that name" {
  expect merged(stub, two_stubs, "b = 5\n{stub}") == ("b = 5\n{stub}", [:already_defined])
}

test "a stub goes alongside the candidate's own method of that name" {
  story = passed_cart_with(own_method)
  expect story.text() == own_method
  expect story.asides.map(aside => aside.contents) == ["{cart_start}{method_stub}}\n".bytes]
}

test "a stub goes alongside the candidate's own method with a receiver" {
  first = "func (c *Cart) Total() int \{\n\treturn 0\n}\n"
  second = "{first}\nfunc (c *Cart) Discount(percent int) int \{\n\treturn 0\n}\n"
  mine = "func (c *Cart) Total() int \{\n\treturn 5\n}\n"
    + "\nfunc (c *Cart) Discount(p int) int \{\n\treturn 5 * p\n}\n"
  story = passed_with(first, second, mine)
  expect story.text() == mine and story.asides.map(aside => aside.contents) == [second.bytes]
}

test "a name that starts with $ isn't the same name without it" {
  first = "function total() \{\n  return 0;\n}\n"
  mine = "const $tax = () => 1;\n\nfunction total() \{\n  return 5;\n}\n"
  tax = "\nfunction tax() \{\n  return 0;\n}\n"
  different = passed_with(first, "{first}{tax}", mine)
  expect different.text() == "{mine}{tax}" and different.asides.is_empty()

  second = "{first}{tax.replace("tax", "$tax")}"
  same = passed_with(first, second, mine)
  expect same.text() == mine and same.alongside() == [second]
}

test "a stub is merged though the candidate calls it" {
  start = "class Cart \{\n  total() \{\n    discount(10);\n    return 5;\n  }\n"
  story = passed_cart_with("{start}}\n")
  expect story.text() == "{start}{method_stub}}\n" and story.asides.is_empty()
}

test "a stub never joins a definition of its name, however either is written" {
  (given, own, is_in_class) = (each(Form.all), each(Form.all), each(false, true))
  total = given.define("total", "items", "return 0;")
  discount = own.define("discount", "p", "return p;")
  base = file_of([total], is_in_class)
  next = file_of([total, given.define("discount", "percent", "return 0;")], is_in_class)
  mine = file_of(each([total, discount], [discount, total]), is_in_class)
  expect merged(base, next, mine) == (mine, [:already_defined])
}

test "a stub is merged whatever else the candidate does with its name" {
  (form, mention, is_in_class) = (each(Form.all), each(Mention.all), each(false, true))
  total = form.define("total", "items", "return 0;")
  discount = form.define("discount", "percent", "return 0;")
  solved = form.define("total", "items", "let discount = 5;\n{mention.of("discount")}  return 5;")
  (base, next) = (file_of([total], is_in_class), file_of([total, discount], is_in_class))
  expect merged(base, next, file_of([solved], is_in_class))
    == (file_of([solved, discount], is_in_class), [])
}

test "a call or a condition is merged though the candidate has one like it" {
  mention = each(Mention.all)
  (added, own) = (mention.of("log", "stage"), "function g() \{\n{mention.of("log", "mine")}}\n")
  (base, next) = ("function f() \{\n  x;\n}\n", "function f() \{\n  x;\n{added}}\n")
  expect merged(base, next, "{own}\n{base}") == ("{own}\n{next}", [])
}

test "an overload of one of the exercise's names is merged" {
  (form, is_in_class) = (each(Form.all), each(false, true))
  total = form.define("total", "items", "return 0;")
  solved = form.define("total", "items", "return 5;")
  overload = form.define("total", "tax", "return 0;")
  (base, next) = (file_of([total], is_in_class), file_of([total, overload], is_in_class))
  expect merged(base, next, file_of([solved], is_in_class))
    == (file_of([solved, overload], is_in_class), [])
}

test "a name that the exercise has in another class is no overload" {
  order = "func (o Order) Sum() \{\n}\n"
  mine = "{order}\nfunc (c *Cart) Sum(n int) \{\n}\n"
  expect merged(order, "{order}\nfunc (c Cart) Sum() \{\n}\n", mine) == (mine, [:already_defined])
}

test "a new class is merged though the candidate has a method like its own" {
  (added, own) = ("\nclass B:\n  def run(x):\n    pass\n", "class A:\n  def run(y):\n    mine\n\n")
  expect merged(stub, "{stub}{added}", "{own}{stub}") == ("{own}{stub}{added}", [])
}

test "an import that the candidate already has isn't doubled" {
  mine = "import re\nimport os\n"
  expect merged("import os\n", "import os\nimport re\n", mine) == (mine, [])
}

test "a common line is added even though the candidate has it elsewhere" {
  expect merged("a:\n  x\nb:\n  y\n", "a:\n  x\n  stop\nb:\n  y\n", "a:\n  x\nb:\n  y\n  stop\n")
    == ("a:\n  x\n  stop\nb:\n  y\n  stop\n", [])
}
