import ./forms { Form, Mention, file_of }
import ./merging { merged }

const stub = "def a():\n  pass\n"
const two_stubs = "def a():\n  pass\n\ndef b(x):\n  pass\n"

expect merged(stub, two_stubs, "def a():\n  mine\n")
  == ("def a():\n  mine\n\ndef b(x):\n  pass\n", [])

expect merged("", "a\n", "") == ("a\n", [])
expect merged("a\n", "a\nb\n", "a\n\0") == ("a\n\0", [:not_text])
expect merged("a\n", "top\na\n", "\u{feff}x\na\n") == ("\u{feff}x\na\n", [:no_place])

test "additions take the file's line endings, and never join its last line" {
  expect merged(stub, two_stubs, "def a():\r\n  mine")
    == ("def a():\r\n  mine\r\n\r\ndef b(x):\r\n  pass\r\n", [])
}

test "a stub isn't added over the candidate's own function of that name" {
  mine = "def b(y, z):\n  mine\n\n{stub}"
  expect merged(stub, two_stubs, mine) == (mine, [:already_defined])
}

test "an import that the candidate already has isn't doubled" {
  mine = "import re\nimport os\n"
  expect merged("import os\n", "import os\nimport re\n", mine) == (mine, [])
}

test "a common line is added even though the candidate has it elsewhere" {
  expect merged("a:\n  x\nb:\n  y\n", "a:\n  x\n  stop\nb:\n  y\n", "a:\n  x\nb:\n  y\n  stop\n")
    == ("a:\n  x\n  stop\nb:\n  y\n  stop\n", [])
}

test "what fits is merged, and what's changed or removed clashes" {
  expect merged("V = 1\na\nb\nc\n", "V = 2\na\nc\nd\n", "V = 1\na\nmine\nb\nc\n")
    == ("V = 1\na\nmine\nb\nc\nd\n", [:rewrites, :rewrites])
}

test "a change that the candidate has made too is no clash" {
  expect merged("V = 1\na\nb\n", "V = 2\na\n", "V = 2\na\nmine\n") == ("V = 2\na\nmine\n", [])
}

table Sample | text: Str {
  blank      | "\n"
  open       | "def f():\n"
  body       | "  x = 1\n"
  deep       | "    y\r\n"
  close      | "}\n"
  unended    | "z"
}

fn text_of(samples: [Sample]) -> Text { samples.map(sample => sample.text).join("") }

test "any three files merge, and the candidate's lines stay" (
  base: List<Sample>,
  next: List<Sample>,
  mine: List<Sample>,
) {
  var wanted = text_of(mine).lines().map(line => Text(line)).reversed()
  for line in merged(text_of(base), text_of(next), text_of(mine)).0.lines() {
    if wanted.last() == line { _ = wanted.pop() }
  }

  expect wanted.is_empty()
}

// What happens to one line of a file whose lines are all different.
data Edit { indent: Indent, stage_adds: Indent?, candidate: Action }
type Action = keeps | changes | deletes | adds
type Indent = Int where 0 <= it <= 2

test "each added line is merged once or else reported" (edits: List<Edit>) {
  var base = "", next = "", mine = ""
  for index, change in edits {
    line = "{" ".repeat(change.indent)}base{index}\n"
    base += line
    next += line
    if change.stage_adds is some(indent) { next += "{" ".repeat(indent)}stage{index};\n" }
    if change.candidate is :keeps | :adds { mine += line }
    if change.candidate is :changes | :adds { mine += "{" ".repeat(change.indent)}mine{index}\n" }
  }

  result = merge(base, next, mine)
  offered = (result.text + concat(result.clashes.map(clash => clash.added))).utf8_lossy()
  for index, change in edits {
    expect offered.count("stage{index};") == if change.stage_adds is none { 0 } else { 1 }
  }

  // With nothing in the way, the merge gives just the stage's version.
  expect merged(base, next, base) == (next, [])
}

// A function of the exercise's, or one that only the stage or the candidate has.
type Function = untouched | filled_in | from_stage | from_candidate

test "functions stay whole, however alike their bodies are" (
  functions: List<Function>,
  has_braces: Bool,
) {
  end = if has_braces { "}\n\n" } else { "\n" }
  var base = "", next = "", mine = "", blocks = List<Text>()
  for index, function in functions {
    given = "def f{index}():\n  todo\n{end}"
    written = "def f{index}():\n  if a:\n    mine\n\n  done\n{end}"
    if function is :untouched | :filled_in { base += given }
    if function is not :from_candidate { next += given }
    block = if function is :untouched | :from_stage { given } else { written }
    if function is not :from_stage { mine += block }
    blocks.push(block)
  }

  (text, clashes) = merged(base, next, mine)
  expect clashes.is_empty()
  expect text.size == blocks.sum(block => block.size)
  for block in blocks { expect text.contains(block) }
}

test "a stub never joins a definition of its name, however either is written" {
  (given, own, is_in_class) = (each(Form.all), each(Form.all), each(false, true))
  total = given.define("total", "items", "return 0;")
  discount = own.define("discount", "p", "return p;")
  base = file_of([total], is_in_class)
  next = file_of([total, given.define("discount", "percent", "return 0;")], is_in_class)
  mine = file_of(each([total, discount], [discount, total]), is_in_class)
  expect merged(base, next, mine) == (mine, [:already_defined])
}

test "a stub is merged whatever else the candidate does with its name" {
  (form, mention, is_in_class) = (each(Form.all), each(Mention.all), each(false, true))
  total = form.define("total", "items", "return 0;")
  discount = form.define("discount", "percent", "return 0;")
  solved = form.define("total", "items", "let discount = 5;\n{mention.of("discount")}  return 5;")
  (base, next) = (file_of([total], is_in_class), file_of([total, discount], is_in_class))
  expect merged(base, next, file_of([solved], is_in_class))
    == (file_of([solved, discount], is_in_class), [])
}

test "a call or a condition is merged though the candidate has one like it" {
  mention = each(Mention.all)
  (added, own) = (mention.of("log", "stage"), "function g() \{\n{mention.of("log", "mine")}}\n")
  (base, next) = ("function f() \{\n  x;\n}\n", "function f() \{\n  x;\n{added}}\n")
  expect merged(base, next, "{own}\n{base}") == ("{own}\n{next}", [])
}

test "an overload of one of the exercise's names is merged" {
  (form, is_in_class) = (each(Form.all), each(false, true))
  total = form.define("total", "items", "return 0;")
  solved = form.define("total", "items", "return 5;")
  overload = form.define("total", "tax", "return 0;")
  (base, next) = (file_of([total], is_in_class), file_of([total, overload], is_in_class))
  expect merged(base, next, file_of([solved], is_in_class))
    == (file_of([solved, overload], is_in_class), [])
}

test "a name that the exercise has in another class is no overload" {
  order = "func (o Order) Sum() \{\n}\n"
  mine = "{order}\nfunc (c *Cart) Sum(n int) \{\n}\n"
  expect merged(order, "{order}\nfunc (c Cart) Sum() \{\n}\n", mine) == (mine, [:already_defined])
}

test "a stub isn't added over the candidate's variable of that name" {
  expect merged(stub, two_stubs, "b = 5\n{stub}") == ("b = 5\n{stub}", [:already_defined])
}

test "a new class is merged though the candidate has a method like its own" {
  (added, own) = ("\nclass B:\n  def run(x):\n    pass\n", "class A:\n  def run(y):\n    mine\n\n")
  expect merged(stub, "{stub}{added}", "{own}{stub}") == ("{own}{stub}{added}", [])
}

// The text is written with `>` for each step of indentation.
fn stepped(text: Str, step: Str) -> Text { text.replace(">", step) }

const steps: List<Text> = ["  ", "   ", "    ", "        ", "\t"]

// A part of a class, and what the stage and the candidate do to it.
data Member { stage: Addition, candidate: Work }
type Addition = nothing | statement | method | function
type Work = leaves | fills_in | adds_method | renames

// Returns the exercise's two versions and the candidate's, as `stepped` takes them.
fn program_of(members: [Member], has_braces: Bool) -> (Text, Text, Text) {
  (open, close) = if has_braces { (" \{\n", "}\n") } else { (":\n", "") }
  (end_one, end_two) = if has_braces { (">}\n", ">>}\n") } else { ("", "") }
  var base = "class C{open}>size = 0\n", next = copy base, mine = copy base
  for index, member in members {
    (header, body) = ("\n>def f{index}(){open}", ">>x = {index}\n")
    base += "{header}{body}{end_one}"
    next += "{header}{body}{if member.stage is :statement { ">>log({index})\n" } else { "" }}{end_one}"
    mine += match member.candidate {
      :leaves => "{header}{body}{end_one}"
      :fills_in => "{header}>>if a{open}>>>x = {index}\n{end_two}{end_one}"
      :adds_method => "{header}{body}{end_one}\n>def mine{index}(){open}>>y\n{end_one}"
      :renames => "\n>def renamed{index}(){open}{body}{end_one}"
    }

    if member.stage is :method { next += "\n>def g{index}(){open}>>todo\n{end_one}" }
    if member.stage is :function {
      start = "\nclass C{index}{open}>size = 0\n"
      base += "{close}{start}"
      next += "{close}\ndef h{index}(){open}>todo\n{close}{start}"
      mine += "{close}{start}"
    }
  }

  (base + close, next + close, mine + close)
}

test "re-indenting and then merging gives the same file as merging and then re-indenting" (
  members: List<Member>,
  has_braces: Bool,
) {
  (base, next, mine) = program_of(members.first_items(6), has_braces)
  for given in steps {
    (first, second) = (stepped(base, given), stepped(next, given))
    (text, clashes) = merged(first, second, stepped(mine, given))
    for own in steps {
      expect merged(first, second, stepped(mine, own)) == (text.replace(given, own), clashes)
    }
  }
}

const two_methods = "class C:\n>def a():\n>>pass\n\n>def b():\n>>pass\n"

test "with no clear step, an addition inside a re-indented block clashes" {
  mine = each(
    "class C:\n  def a():\n      x\n\n  def b():\n      pass\n",
    "class C:\n  def a():\n    x\n\n    def b():\n        pass\n",
    "class C:\n    def a():\n        x\n\n  def b():\n    pass\n",
    "class C:\n\tdef a():\n\t\tx\n\n    def b():\n        pass\n",
    "class C:\n  def own():\n        pass\n",
    "class C:\ndef a():\nx\n\ndef b():\npass\n",
  )

  base = stepped(two_methods, "    ")
  added = "\ndef top():\n    pass\n"
  next = "{added}{base}\n    def c():\n        pass\n"
  expect merged(base, next, mine) == ("{added}{mine}", [:no_place])
}

test "a block that the candidate left at the exercise's step gets its additions as they are" {
  base = stepped(two_methods, "    ")
  added = "\n    def c():\n        pass\n"
  mine = each("def own():\n  x\n\n{base}", base.replace("        pass", "      x"))
  expect merged(base, "{base}{added}", mine) == ("{mine}{added}", [])
}

test "a comment takes the candidate's step and line endings, and a string keeps its value" {
  added = "\n>/**\n> * Prints.\n> */\n>b() \{\n>>return `\n    tea\n`;\n>}\n"
  (base, mine) = ("C \{\n>a() \{\n>>todo;\n>}\n", "C \{\n>a() \{\n>>mine;\n>}\n")
  expect merged(
    stepped("{base}}\n", "    "),
    stepped("{base}{added}}\n", "    "),
    stepped("{mine}}\n", "\t").replace("\n", "\r\n"),
  ) == (stepped("{mine}{added}}\n", "\t").replace("\n", "\r\n"), [])
}

test "a row that's lined up by hand hides neither the step nor the place below it" {
  (start, own) = ("def a():\n>x = f(1,\n>      2)\n", each(steps))
  expect merged(
    stepped("{start}>todo\n", "    "),
    stepped("{start}>log(x)\n>todo\n", "    "),
    stepped("{start}>mine\n", own),
  ) == (stepped("{start}>mine\n>log(x)\n", own), [])
}

test "wrapping the exercise's rows in a block isn't re-indenting" {
  own = "def own():\n    x\n\n"
  expect merged("a:\n  x\n  y\n", "a:\n  x\n  y\n  z\n", "{own}a:\n  try:\n    x\n  y\n")
    == ("{own}a:\n  try:\n    x\n  y\n  z\n", [])
}

test "a file that the exercise hadn't indented gets its additions as they are" {
  (mine, added) = ("import os\n\ndef own():\n  x\n", "\ndef b():\n    pass\n")
  expect merged("import os\n", "import os\n{added}", mine) == ("{mine}{added}", [])
}

const cart_stub = "class Cart:\n    def total(self):\n        todo\n"
const discount_method = "\n    def discount(self):\n        todo\n"

test "a method goes below the candidate's, though that has a line at the left edge" {
  odd = each("#        print(t)\n", "        t += '''\nReceipt\n'''\n")
  mine = "class Cart:\n    def total(self):\n        t = ''\n{odd}        return t\n"
  expect merged(cart_stub, "{cart_stub}{discount_method}", mine) == ("{mine}{discount_method}", [])
}

test "a method isn't merged into the candidate's list" {
  mine = "class Cart:\n    def total(self):\n        t = [\n1, 2,\n]\n        return t\n"
  expect merged(cart_stub, "{cart_stub}{discount_method}", mine) == (mine, [:no_place])
}

test "a function isn't merged at a blank line inside the candidate's string or statement" {
  own = each("T = '''\nx\n\ny\n'''\n", "try:\n  x\n\nexcept E:\n  y\n")
  expect merged("import a\n\nmain()\n", "import a\n\n{stub}\nmain()\n", "import a\n\n{own}main()\n")
    == ("import a\n\n{stub}\n{own}main()\n", [])
}

test "a function isn't merged into stubs that the candidate has commented out" {
  (base, added) = ("{stub}\ndef c():\n  pass\n", "\ndef b():\n  pass\n")
  mine = "'''\n{base}'''\n"
  expect merged(base, "{stub}{added}\ndef c():\n  pass\n", mine) == (mine, [:no_place])
}

test "an import goes below a line of the candidate's that has to come first" {
  first = each("#!/usr/bin/env python3\n", "from __future__ import annotations\n")
  expect merged("import os\n", "import re\nimport os\n", "{first}import os\n")
    == ("{first}import re\nimport os\n", [])
}

// Ways to lay out one statement, with `>` for its margin. Where a row of code is further left than
// its block, the block's end is unclear.
table Layout        | text: Str                                      | hides_end: Bool {
  plain             | ">x = N\n"                                     | false
  hash_comment      | ">if a:\n#  print(N)\n>  x\n"                  | false
  slash_comment     | ">if (a) \{\n// log(N);\n\n>  x;\n>}\n"        | false
  block_comment     | "/*\nlog(N);\n\n*/\n>x;\n"                     | false
  string            | ">x = '''\nN\n\n>y\n\n'''\n"                   | false
  template          | ">x = `\n\n>N (\n>`;\n"                        | false
  spaced_else       | ">if N:\n>  x\n\n>else:\n>  y\n"               | false
  commented_else    | ">if N:\n>  x\n\n># Otherwise\n>else:\n>  y\n" | false
  spaced_end        | ">if N\n>  x\n\n>end\n"                        | false
  brace_below       | ">while (N)\n>\{\n>  x;\n\n>}\n"               | false
  decorated         | ">@cache\n\n>def fN():\n>  x\n"                | false
  flat_list         | ">x = [\n>N, ']',  # :)\n\n>2]\n"              | false
  list_at_edge      | ">x = [\nN,\n]\n"                              | true
  continued_at_edge | ">x = 1 + \\\nN\n"                             | true
}

fn Layout.at(self, margin: Str, number: Int) -> Text {
  @text.replace(">", margin).replace("N", "{number}")
}

test "a merge splits no statement or method of the candidate's, however it's laid out" (
  body: List<Layout>,
  below: List<Layout>,
  ends_with_blank: Bool,
) {
  var method = "    def total(self):\n", statements = List<Text>()
  for number, layout in body { method += layout.at("        ", number) }
  method += "        return 5\n"
  for number, layout in below { statements.push(layout.at("", body.size + number)) }

  (function, gap) = ("def receipt():\n    stub\n\n", if ends_with_blank { "\n" } else { "" })
  (text, clashes) = merged(
    "{cart_stub}\nimport a\n\nmain()\n",
    "{cart_stub}{discount_method}\nimport a\n\n{function}main()\n",
    "class Cart:\n{method}\nimport a\n\n{statements.join("")}{gap}main()\n",
  )

  for piece in statements + [method, function] { expect text.contains(piece) }
  expect (text.contains("{method}{discount_method}") and clashes.is_empty())
    or (body.any(layout => layout.hides_end) and clashes == [:no_place])
}

test "a function's new line isn't merged into another that the candidate has moved to its place" {
  first = "function a() \{\n  const out = [];\n  return out;\n}\n"
  second = first.replace("a()", "b()")
  mine = "{second}\n{first}"
  next = "{first}\n{second.replace("  return", "  out.push(1);\n  return")}"
  expect merged("{first}\n{second}", next, mine) == (mine, [:no_place])
}

// Where a function's name is, above the block that gets an addition.
table Shape   | header: Str                             | margin: Str | footer: Str {
  plain       | "def NAME(x):\n"                        | "  "        | ""
  braced      | "int NAME(x) \{\n"                      | "  "        | "}\n"
  brace_below | "int NAME(x)\n\{\n"                     | "  "        | "}\n"
  wrapped     | "def NAME(\n  x,\n):\n"                 | "  "        | ""
  nested      | "def NAME(x):\n  for a in b:\n"         | "    "      | ""
  method      | "class NAME(x):\n  def __init__(me):\n" | "    "      | ""
  receiver    | "func (c NAME) Sum(x) \{\n"             | "  "        | "}\n"
  unnamed     | "test('NAME', (x) => \{\n"              | "  "        | "});\n"
}

fn Shape.function(self, number: Int, addition: Str = "") -> Text {
  body = "{@margin}start\n{addition}{@margin}work\n{@margin}end()\n"
  "{@header.replace("NAME", "f{number}")}{body}{@footer}\n"
}

// What the candidate does with one function. Theirs are in the order of `rank`.
data Handling { rank: u8, is_deleted: Bool, has_new_parameter: Bool }

test "a line goes into its own function or clashes, however the candidate arranges them" (
  shape: Shape,
  handlings: List<Handling>,
) {
  var base = "", next = "", kept = List<(u8, Text, Text)>()
  for number, handling in handlings.first_items(5) {
    given = shape.function(number)
    grown = shape.function(number, "{shape.margin}log({number})\n")
    base += given
    next += grown
    header = if handling.has_new_parameter and shape is not :unnamed { "(x, y)" } else { "(x)" }
    if not handling.is_deleted {
      kept.push((handling.rank, given.replace("(x)", header), grown.replace("(x)", header)))
    }
  }

  is_in_order = kept.map(each => each.0).is_sorted() and kept.size == min(handlings.size, 5)
  kept.sort_by(each => each.0)
  (text, clashes) = merged(base, next, kept.map(each => each.1).join(""))
  for (_, own, grown) in kept { expect text.contains(own) or text.contains(grown) }
  if is_in_order {
    expect text == kept.map(each => each.2).join("") and clashes.is_empty()
  }
}

// A definition that the exercise has or gains. The stage puts them in the order of `rank`.
data Movable {
  rank: Rank,
  is_constant: Bool,
  is_overload: Bool,  // of the one before it
  extra_rows: Indent,
  stage: Revision,
  candidate: Effort,
}

type Rank = Int where 0 <= it <= 3
type Revision = keeps | widens | adds
type Effort = leaves | fills_in | widens

// The parameter `pN` or the value `vN` tells it from any other.
fn Movable.text(self, form: Form?, name: Str, number: Int, is_wide: Bool, body: Str) -> Text {
  if @is_constant { return "{name} = v{number}({body})\n" }
  parameters = if is_wide { "p{number}, limit" } else { "p{number}" }
  rows = "{"check();\n  ".repeat(@extra_rows)}{body};"
  form?.define(name, parameters, rows) else "def {name}({parameters}):\n  {rows}\n"
}

// Who gives the class another name.
type Scope = top_level | class | renamed_by_candidate | renamed_by_stage

test "however a stage rearranges definitions, the candidate's stay whole and none is doubled" (
  form: Form?,
  scope: Scope,
  movables: List<Movable>,
) {
  var given = List<Text>(), staged = List<(Int, Text)>(), own = List<Text>()
  members = movables.first_items(6)
  for number, member in members {
    name = "f{if member.is_overload and number > 0 { number - 1 } else { number }}"
    staged.push((member.rank, member.text(form, name, number, member.stage is :widens, "todo")))
    if member.stage is :adds { continue }
    given.push(member.text(form, name, number, false, "todo"))
    body = if member.candidate is :leaves { "todo" } else { "mine{number}" }
    own.push(member.text(form, name, number, member.candidate is :widens, body))
  }

  is_in_class = scope is not :top_level
  var next = file_of(staged.sorted_by(each => each.0).map(each => each.1), is_in_class)
  var mine = file_of(own, is_in_class)
  if scope is :renamed_by_stage { next = next.replace("Cart", "Basket") }
  if scope is :renamed_by_candidate {
    (mine, own) = (mine.replace("Cart", "Basket"), own.map(each => each.replace("Cart", "Basket")))
  }

  (text, clashes) = merged(file_of(given, is_in_class), next, mine)
  for block in own {
    expect text.contains(if is_in_class { forms.indented(block, "  ") } else { block })
  }

  for number, member in members {
    times = text.count("p{number}") + text.count("v{number}")
    expect times == 1 or (times == 0 and member.stage is :adds and not clashes.is_empty())
  }
}

test "a new overload is merged, though the stage also moves the first definition of its name" {
  form = each(Form.all)
  (total, solved) = (form.define("total", "items", "todo;"), form.define("total", "items", "mine;"))
  (overload, other) = (form.define("total", "tax", "x;"), "let a = 1;\n".repeat(9))
  next = file_of(["let b = 1;\n", other, overload, other, total], false)
  (text, clashes) = merged(
    file_of([total, "let b = 1;\n", other, other], false),
    next,
    file_of([solved, "let b = 1;\n", other, other], false),
  )
  expect text == file_of([solved, "let b = 1;\n", other, overload, other], false)
  expect clashes == [:rewrites, :moved]
}

test "a method that's moved to another class is merged there, unless the candidate has it there" {
  (method, own) = ("  def total():\n    todo\n", "  def total(x):\n    mine\n")
  (first, second) = ("class A:\n  a = 1\n", "class B:\n  b = 1\n  c = 1\n")
  (base, next) = ("{first}{method}{second}", "{first}{second}{method}")
  expect merged(base, next, "{first}{own}{second}") == ("{first}{own}{second}{method}", [])
  expect merged(base, next, "{first}{second}{own}") == ("{first}{second}{own}", [:already_defined])
}

test "a block that's moved with a definition in it doesn't double that" {
  (block, other) = ("impl Cart \{\n  fn total() \{\n    todo\n  }\n}\n", "use a;\n".repeat(9))
  mine = "{block.replace("todo", "mine")}{other}".replace("Cart", each("Cart", "Basket"))
  expect merged("{block}{other}", "{other}{block}", mine) == (mine, [:rewrites, :moved])
}
