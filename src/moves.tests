import ./cart
import ./forms { Form, file_of }
import ./merging { merged }
import ./story { passed_with }

fn example_function(name: Str, body: Str = "raise NotImplementedError") -> Text {
  "\n\ndef {name}(cart):\n    '''Return the {name}.'''\n    {body}\n"
}

test "a function that a stage moves doesn't override the finished one" {
  top = "'''A shopping cart.'''\n"
  (total, coupon) = (example_function("total"), example_function("total_with_coupon"))
  own_total = example_function("total", "return sum(cart)")
  var story = passed_with("{top}{total}", "{top}{total}{coupon}", "{top}{own_total}")
  mine = "{top}{own_total}{example_function("total_with_coupon", "return 0")}"
  story.save(mine)

  third = "{top}{coupon}{example_function("receipt")}{total}"
  story.unlock(third)
  expect story.text() == mine and story.alongside() == [third]
  story.save("# typed\n{mine}")
  expect story.text() == "# typed\n{mine}" and story.alongside() == [third]
}

test "a constant that a stage moves goes alongside, unless the file is untouched" {
  (first, second) = ("TAX = None\n\n\n{cart.raises}", "{cart.raises}\n\nTAX = None\n")
  mine = "TAX = 20\n\n\n{cart.solved}"
  changed = passed_with(first, second, mine)
  expect changed.text() == mine and changed.alongside() == [second]

  untouched = passed_with(first, second, first)
  expect untouched.text() == second and untouched.asides.is_empty()
}

test "a moved definition isn't doubled when an old buffer gets the stage's additions again" {
  first = "TAX = None\n\n\n{cart.raises}"
  second = "import re\n\n\n{cart.raises}\n\nTAX = None\n{cart.stub}"
  var story = passed_with(first, second, first)
  story.save(each(Text(first), "TAX = 20\n\n\n{cart.solved}"))
  expect (story.text() else "").count("TAX =") == 1 and story.alongside() == [second]
}

test "a new overload is merged, though the stage also moves the first definition of its name" {
  form = each(Form.all)
  (total, solved) = (form.define("total", "items", "todo;"), form.define("total", "items", "mine;"))
  (overload, other) = (form.define("total", "tax", "x;"), "let a = 1;\n".repeat(9))
  next = file_of(["let b = 1;\n", other, overload, other, total], false)
  (text, clashes) = merged(
    file_of([total, "let b = 1;\n", other, other], false),
    next,
    file_of([solved, "let b = 1;\n", other, other], false),
  )
  expect text == file_of([solved, "let b = 1;\n", other, overload, other], false)
  expect clashes == [:rewrites, :moved]
}

test "a method that's moved to another class is merged there, unless the candidate has it there" {
  (method, own) = ("  def total():\n    todo\n", "  def total(x):\n    mine\n")
  (first, second) = ("class A:\n  a = 1\n", "class B:\n  b = 1\n  c = 1\n")
  (base, next) = ("{first}{method}{second}", "{first}{second}{method}")
  expect merged(base, next, "{first}{own}{second}") == ("{first}{own}{second}{method}", [])
  expect merged(base, next, "{first}{second}{own}") == ("{first}{second}{own}", [:already_defined])
}

test "a block that's moved with a definition in it doesn't double that" {
  (block, other) = ("impl Cart \{\n  fn total() \{\n    todo\n  }\n}\n", "use a;\n".repeat(9))
  mine = "{block.replace("todo", "mine")}{other}".replace("Cart", each("Cart", "Basket"))
  expect merged("{block}{other}", "{other}{block}", mine) == (mine, [:rewrites, :moved])
}

// A definition that the exercise has or gains. The stage puts them in the order of `rank`.
data Movable {
  rank: Rank,
  is_constant: Bool,
  is_overload: Bool,  // of the one before it
  extra_rows: ExtraRows,
  stage: Revision,
  candidate: Effort,
}

type ExtraRows = Int where 0 <= it <= 2
type Rank = Int where 0 <= it <= 3
type Revision = keeps | widens | adds
type Effort = leaves | fills_in | widens

// The parameter `pN` or the value `vN` tells it from any other.
fn Movable.text(self, form: Form?, name: Str, number: Int, is_wide: Bool, body: Str) -> Text {
  if @is_constant { return "{name} = v{number}({body})\n" }
  parameters = if is_wide { "p{number}, limit" } else { "p{number}" }
  rows = "{"check();\n  ".repeat(@extra_rows)}{body};"
  form?.define(name, parameters, rows) else "def {name}({parameters}):\n  {rows}\n"
}

// Who gives the class another name.
type Enclosure = top_level | class | renamed_by_candidate | renamed_by_stage

test "however a stage rearranges definitions, the candidate's stay whole and none is doubled" (
  form: Form?,
  enclosure: Enclosure,
  movables: List<Movable>,
) {
  var given = List<Text>(), staged = List<(Int, Text)>(), own = List<Text>()
  members = movables.first_items(6)
  for number, member in members {
    name = "f{if member.is_overload and number > 0 { number - 1 } else { number }}"
    staged.push((member.rank, member.text(form, name, number, member.stage is :widens, "todo")))
    if member.stage is :adds { continue }
    given.push(member.text(form, name, number, false, "todo"))
    body = if member.candidate is :leaves { "todo" } else { "mine{number}" }
    own.push(member.text(form, name, number, member.candidate is :widens, body))
  }

  is_in_class = enclosure is not :top_level
  var next = file_of(staged.sorted_by(each => each.0).map(each => each.1), is_in_class)
  var mine = file_of(own, is_in_class)
  if enclosure is :renamed_by_stage { next = next.replace("Cart", "Basket") }
  if enclosure is :renamed_by_candidate {
    (mine, own) = (mine.replace("Cart", "Basket"), own.map(each => each.replace("Cart", "Basket")))
  }

  (text, clashes) = merged(file_of(given, is_in_class), next, mine)
  for block in own {
    expect text.contains(if is_in_class { forms.indented(block, "  ") } else { block })
  }

  for number, member in members {
    times = text.count("p{number}") + text.count("v{number}")
    expect times == 1 or (times == 0 and member.stage is :adds and not clashes.is_empty())
  }
}
