import ./merging { merged }

const stub = "def a():\n  pass\n"
const two_stubs = "def a():\n  pass\n\ndef b(x):\n  pass\n"

expect merged(stub, two_stubs, "def a():\n  mine\n")
  == ("def a():\n  mine\n\ndef b(x):\n  pass\n", [])

expect merged("", "a\n", "") == ("a\n", [])
expect merged("a\n", "a\nb\n", "a\n\0") == ("a\n\0", [:not_text])
expect merged("a\n", "top\na\n", "\u{feff}x\na\n") == ("\u{feff}x\na\n", [:no_place])

test "additions take the file's line endings, and never join its last line" {
  expect merged(stub, two_stubs, "def a():\r\n  mine")
    == ("def a():\r\n  mine\r\n\r\ndef b(x):\r\n  pass\r\n", [])
}

test "what fits is merged, and what's changed or removed clashes" {
  expect merged("V = 1\na\nb\nc\n", "V = 2\na\nc\nd\n", "V = 1\na\nmine\nb\nc\n")
    == ("V = 1\na\nmine\nb\nc\nd\n", [:rewrites, :rewrites])
}

test "a change that the candidate has made too is no clash" {
  expect merged("V = 1\na\nb\n", "V = 2\na\n", "V = 2\na\nmine\n") == ("V = 2\na\nmine\n", [])
}

table Sample | text: Str {
  blank      | "\n"
  open       | "def f():\n"
  body       | "  x = 1\n"
  deep       | "    y\r\n"
  close      | "}\n"
  unended    | "z"
}

fn text_of(samples: [Sample]) -> Text { samples.map(sample => sample.text).join("") }

test "any three files merge, and the candidate's lines stay" (
  base: List<Sample>,
  next: List<Sample>,
  mine: List<Sample>,
) {
  var wanted = text_of(mine).lines().map(line => Text(line)).reversed()
  for line in merged(text_of(base), text_of(next), text_of(mine)).0.lines() {
    if wanted.last() == line { _ = wanted.pop() }
  }

  expect wanted.is_empty()
}

// What happens to one line of a file whose lines are all different.
data Edit { indent: Indent, stage_adds: Indent?, candidate: Action }
type Action = keeps | changes | deletes | adds
type Indent = Int where 0 <= it <= 2

test "each added line is merged once or else reported" (edits: List<Edit>) {
  var base = "", next = "", mine = ""
  for index, change in edits {
    line = "{" ".repeat(change.indent)}base{index}\n"
    base += line
    next += line
    if change.stage_adds is some(indent) { next += "{" ".repeat(indent)}stage{index};\n" }
    if change.candidate is :keeps | :adds { mine += line }
    if change.candidate is :changes | :adds { mine += "{" ".repeat(change.indent)}mine{index}\n" }
  }

  result = merge(base, next, mine)
  offered = (result.text + concat(result.clashes.map(clash => clash.added))).utf8_lossy()
  for index, change in edits {
    expect offered.count("stage{index};") == if change.stage_adds is none { 0 } else { 1 }
  }

  // With nothing in the way, the merge gives just the stage's version.
  expect merged(base, next, base) == (next, [])
}

// A function of the exercise's, or one that only the stage or the candidate has.
type Function = untouched | filled_in | from_stage | from_candidate

test "functions stay whole, however alike their bodies are" (
  functions: List<Function>,
  has_braces: Bool,
) {
  end = if has_braces { "}\n\n" } else { "\n" }
  var base = "", next = "", mine = "", blocks = List<Text>()
  for index, function in functions {
    given = "def f{index}():\n  todo\n{end}"
    written = "def f{index}():\n  if a:\n    mine\n\n  done\n{end}"
    if function is :untouched | :filled_in { base += given }
    if function is not :from_candidate { next += given }
    block = if function is :untouched | :from_stage { given } else { written }
    if function is not :from_stage { mine += block }
    blocks.push(block)
  }

  (text, clashes) = merged(base, next, mine)
  expect clashes.is_empty()
  expect text.size == blocks.sum(block => block.size)
  for block in blocks { expect text.contains(block) }
}

// The text is written with `>` for each step of indentation.
fn stepped(text: Str, step: Str) -> Text { text.replace(">", step) }

const steps: List<Text> = ["  ", "   ", "    ", "        ", "\t"]

// A part of a class, and what the stage and the candidate do to it.
data Member { stage: Addition, candidate: Work }
type Addition = nothing | statement | method | function
type Work = leaves | fills_in | adds_method | renames

// Returns the exercise's two versions and the candidate's, as `stepped` takes them.
fn program_of(members: [Member], has_braces: Bool) -> (Text, Text, Text) {
  (open, close) = if has_braces { (" \{\n", "}\n") } else { (":\n", "") }
  (end_one, end_two) = if has_braces { (">}\n", ">>}\n") } else { ("", "") }
  var base = "class C{open}>size = 0\n", next = copy base, mine = copy base
  for index, member in members {
    (header, body) = ("\n>def f{index}(){open}", ">>x = {index}\n")
    base += "{header}{body}{end_one}"
    next += "{header}{body}{if member.stage is :statement { ">>log({index})\n" } else { "" }}{end_one}"
    mine += match member.candidate {
      :leaves => "{header}{body}{end_one}"
      :fills_in => "{header}>>if a{open}>>>x = {index}\n{end_two}{end_one}"
      :adds_method => "{header}{body}{end_one}\n>def mine{index}(){open}>>y\n{end_one}"
      :renames => "\n>def renamed{index}(){open}{body}{end_one}"
    }

    if member.stage is :method { next += "\n>def g{index}(){open}>>todo\n{end_one}" }
    if member.stage is :function {
      start = "\nclass C{index}{open}>size = 0\n"
      base += "{close}{start}"
      next += "{close}\ndef h{index}(){open}>todo\n{close}{start}"
      mine += "{close}{start}"
    }
  }

  (base + close, next + close, mine + close)
}

test "re-indenting and then merging gives the same file as merging and then re-indenting" (
  members: List<Member>,
  has_braces: Bool,
) {
  (base, next, mine) = program_of(members.first_items(6), has_braces)
  for given in steps {
    (first, second) = (stepped(base, given), stepped(next, given))
    (text, clashes) = merged(first, second, stepped(mine, given))
    for own in steps {
      expect merged(first, second, stepped(mine, own)) == (text.replace(given, own), clashes)
    }
  }
}

const two_methods = "class C:\n>def a():\n>>pass\n\n>def b():\n>>pass\n"

test "with no clear step, an addition inside a re-indented block clashes" {
  mine = each(
    "class C:\n  def a():\n      x\n\n  def b():\n      pass\n",
    "class C:\n  def a():\n    x\n\n    def b():\n        pass\n",
    "class C:\n    def a():\n        x\n\n  def b():\n    pass\n",
    "class C:\n\tdef a():\n\t\tx\n\n    def b():\n        pass\n",
    "class C:\n  def own():\n        pass\n",
    "class C:\ndef a():\nx\n\ndef b():\npass\n",
  )

  base = stepped(two_methods, "    ")
  added = "\ndef top():\n    pass\n"
  next = "{added}{base}\n    def c():\n        pass\n"
  expect merged(base, next, mine) == ("{added}{mine}", [:no_place])
}

test "a block that the candidate left at the exercise's step gets its additions as they are" {
  base = stepped(two_methods, "    ")
  added = "\n    def c():\n        pass\n"
  mine = each("def own():\n  x\n\n{base}", base.replace("        pass", "      x"))
  expect merged(base, "{base}{added}", mine) == ("{mine}{added}", [])
}

test "a comment takes the candidate's step and line endings, and a string keeps its value" {
  added = "\n>/**\n> * Prints.\n> */\n>b() \{\n>>return `\n    tea\n`;\n>}\n"
  (base, mine) = ("C \{\n>a() \{\n>>todo;\n>}\n", "C \{\n>a() \{\n>>mine;\n>}\n")
  expect merged(
    stepped("{base}}\n", "    "),
    stepped("{base}{added}}\n", "    "),
    stepped("{mine}}\n", "\t").replace("\n", "\r\n"),
  ) == (stepped("{mine}{added}}\n", "\t").replace("\n", "\r\n"), [])
}

test "a row that's lined up by hand hides neither the step nor the place below it" {
  (start, own) = ("def a():\n>x = f(1,\n>      2)\n", each(steps))
  expect merged(
    stepped("{start}>todo\n", "    "),
    stepped("{start}>log(x)\n>todo\n", "    "),
    stepped("{start}>mine\n", own),
  ) == (stepped("{start}>mine\n>log(x)\n", own), [])
}

test "wrapping the exercise's rows in a block isn't re-indenting" {
  own = "def own():\n    x\n\n"
  expect merged("a:\n  x\n  y\n", "a:\n  x\n  y\n  z\n", "{own}a:\n  try:\n    x\n  y\n")
    == ("{own}a:\n  try:\n    x\n  y\n  z\n", [])
}

test "a file that the exercise hadn't indented gets its additions as they are" {
  (mine, added) = ("import os\n\ndef own():\n  x\n", "\ndef b():\n    pass\n")
  expect merged("import os\n", "import os\n{added}", mine) == ("{mine}{added}", [])
}

const cart_stub = "class Cart:\n    def total(self):\n        todo\n"
const discount_method = "\n    def discount(self):\n        todo\n"

test "a method goes below the candidate's, though that has a line at the left edge" {
  odd = each("#        print(t)\n", "        t += '''\nReceipt\n'''\n")
  mine = "class Cart:\n    def total(self):\n        t = ''\n{odd}        return t\n"
  expect merged(cart_stub, "{cart_stub}{discount_method}", mine) == ("{mine}{discount_method}", [])
}

test "a method isn't merged into the candidate's list" {
  mine = "class Cart:\n    def total(self):\n        t = [\n1, 2,\n]\n        return t\n"
  expect merged(cart_stub, "{cart_stub}{discount_method}", mine) == (mine, [:no_place])
}

test "a function isn't merged at a blank line inside the candidate's string or statement" {
  own = each("T = '''\nx\n\ny\n'''\n", "try:\n  x\n\nexcept E:\n  y\n")
  expect merged("import a\n\nmain()\n", "import a\n\n{stub}\nmain()\n", "import a\n\n{own}main()\n")
    == ("import a\n\n{stub}\n{own}main()\n", [])
}

test "a function isn't merged into stubs that the candidate has commented out" {
  (base, added) = ("{stub}\ndef c():\n  pass\n", "\ndef b():\n  pass\n")
  mine = "'''\n{base}'''\n"
  expect merged(base, "{stub}{added}\ndef c():\n  pass\n", mine) == (mine, [:no_place])
}

test "an import goes below a line of the candidate's that has to come first" {
  first = each("#!/usr/bin/env python3\n", "from __future__ import annotations\n")
  expect merged("import os\n", "import re\nimport os\n", "{first}import os\n")
    == ("{first}import re\nimport os\n", [])
}

// Ways to lay out one statement, with `>` for its margin. Where a row of code is further left than
// its block, the block's end is unclear.
table Layout        | text: Str                                      | hides_end: Bool {
  plain             | ">x = N\n"                                     | false
  hash_comment      | ">if a:\n#  print(N)\n>  x\n"                  | false
  slash_comment     | ">if (a) \{\n// log(N);\n\n>  x;\n>}\n"        | false
  block_comment     | "/*\nlog(N);\n\n*/\n>x;\n"                     | false
  string            | ">x = '''\nN\n\n>y\n\n'''\n"                   | false
  template          | ">x = `\n\n>N (\n>`;\n"                        | false
  spaced_else       | ">if N:\n>  x\n\n>else:\n>  y\n"               | false
  commented_else    | ">if N:\n>  x\n\n># Otherwise\n>else:\n>  y\n" | false
  spaced_end        | ">if N\n>  x\n\n>end\n"                        | false
  brace_below       | ">while (N)\n>\{\n>  x;\n\n>}\n"               | false
  decorated         | ">@cache\n\n>def fN():\n>  x\n"                | false
  flat_list         | ">x = [\n>N, ']',  # :)\n\n>2]\n"              | false
  list_at_edge      | ">x = [\nN,\n]\n"                              | true
  continued_at_edge | ">x = 1 + \\\nN\n"                             | true
}

fn Layout.at(self, margin: Str, number: Int) -> Text {
  @text.replace(">", margin).replace("N", "{number}")
}

test "a merge splits no statement or method of the candidate's, however it's laid out" (
  body: List<Layout>,
  below: List<Layout>,
  ends_with_blank: Bool,
) {
  var method = "    def total(self):\n", statements = List<Text>()
  for number, layout in body { method += layout.at("        ", number) }
  method += "        return 5\n"
  for number, layout in below { statements.push(layout.at("", body.size + number)) }

  (function, gap) = ("def receipt():\n    stub\n\n", if ends_with_blank { "\n" } else { "" })
  (text, clashes) = merged(
    "{cart_stub}\nimport a\n\nmain()\n",
    "{cart_stub}{discount_method}\nimport a\n\n{function}main()\n",
    "class Cart:\n{method}\nimport a\n\n{statements.join("")}{gap}main()\n",
  )

  for piece in statements + [method, function] { expect text.contains(piece) }
  expect (text.contains("{method}{discount_method}") and clashes.is_empty())
    or (body.any(layout => layout.hides_end) and clashes == [:no_place])
}

test "a function's new line isn't merged into another that the candidate has moved to its place" {
  first = "function a() \{\n  const out = [];\n  return out;\n}\n"
  second = first.replace("a()", "b()")
  mine = "{second}\n{first}"
  next = "{first}\n{second.replace("  return", "  out.push(1);\n  return")}"
  expect merged("{first}\n{second}", next, mine) == (mine, [:no_place])
}

// Where a function's name is, above the block that gets an addition.
table Shape   | header: Str                             | margin: Str | footer: Str {
  plain       | "def NAME(x):\n"                        | "  "        | ""
  braced      | "int NAME(x) \{\n"                      | "  "        | "}\n"
  brace_below | "int NAME(x)\n\{\n"                     | "  "        | "}\n"
  wrapped     | "def NAME(\n  x,\n):\n"                 | "  "        | ""
  nested      | "def NAME(x):\n  for a in b:\n"         | "    "      | ""
  method      | "class NAME(x):\n  def __init__(me):\n" | "    "      | ""
  receiver    | "func (c NAME) Sum(x) \{\n"             | "  "        | "}\n"
  unnamed     | "test('NAME', (x) => \{\n"              | "  "        | "});\n"
}

fn Shape.function(self, number: Int, addition: Str = "") -> Text {
  body = "{@margin}start\n{addition}{@margin}work\n{@margin}end()\n"
  "{@header.replace("NAME", "f{number}")}{body}{@footer}\n"
}

// What the candidate does with one function. Theirs are in the order of `rank`.
data Handling { rank: u8, is_deleted: Bool, has_new_parameter: Bool }

test "a line goes into its own function or clashes, however the candidate arranges them" (
  shape: Shape,
  handlings: List<Handling>,
) {
  var base = "", next = "", kept = List<(u8, Text, Text)>()
  for number, handling in handlings.first_items(5) {
    given = shape.function(number)
    grown = shape.function(number, "{shape.margin}log({number})\n")
    base += given
    next += grown
    header = if handling.has_new_parameter and shape is not :unnamed { "(x, y)" } else { "(x)" }
    if not handling.is_deleted {
      kept.push((handling.rank, given.replace("(x)", header), grown.replace("(x)", header)))
    }
  }

  is_in_order = kept.map(each => each.0).is_sorted() and kept.size == min(handlings.size, 5)
  kept.sort_by(each => each.0)
  (text, clashes) = merged(base, next, kept.map(each => each.1).join(""))
  for (_, own, grown) in kept { expect text.contains(own) or text.contains(grown) }
  if is_in_order {
    expect text == kept.map(each => each.2).join("") and clashes.is_empty()
  }
}
