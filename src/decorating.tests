import ./forms { Form }
import ./judging { Reason }
import ./merge
import ./merging { merged }
import ./cart
import ./story { passed_with }

// The lines of a decorator. Some are alike, as those in a real file are.
table Mark  | rows: Str {
  bare      | "@property\n"
  call      | "@app.route('/a b')  # It's (1.\n"
  wrapped   | "@cases(\n  1,\n)\n"
  attribute | "#[derive(Debug, Clone)]\n"
  explained | "// Keeps it quick.\n#[inline]\n"
}

// Who puts a decorator on a definition.
type Giver = exercise | stage | stage_and_candidate

// What the candidate does to a definition, besides filling it in.
type Rework = nothing | widens | changes_form(Form) | adds_helper | deletes | moves_to_top

data Member {
  marks: List<(Mark, Giver)>,
  has_own_mark: Bool,
  starts_class: Bool,
  has_new_above: Bool,  // the stage adds a definition, with the decorators that this one had
  rework: Rework,
}

fn Member.stack(self, givers: List<Giver>) -> Text {
  var seen = Set<Mark>(), stack = ""
  for (mark, giver) in @marks.first_items(3) {
    if not seen.has(mark) and givers.has(giver) { stack += mark.rows }
    seen.add(mark)
  }

  stack
}

// The first scope is the top level, and the rest are classes.
fn file_of(scopes: [List<Text>], gap: Str) -> Text {
  var text = scopes[0].join(gap)
  for number, members in scopes[1..] {
    text += "{gap}class C{number} \{\n{forms.indented(members.join(gap), "  ")}}\n"
  }

  text
}

// Whether `text` has these lines, with no decorator above them, at any indentation.
fn has_exactly(text: Str, block: Str) -> Bool {
  (above, some(_)) = flat(text).cut_text(flat(block)) else return false
  not Mark.all.any(mark => above.trim_end().ends_with(flat(mark.rows).trim_end()))
}

// A comment may end up on either side of a decorator.
fn flat(text: Str) -> Text {
  text.lines().map(line => "{line.trim()}\n").filter(row => not row.starts_with("//")).join("")
}

test "each definition ends up with just its own decorators, however the candidate reworked it" (
  form: Form,
  is_spaced: Bool,
  members: List<Member>,
) {
  var base: List<List<Text>> = [[]], next = copy base, mine = copy base
  var wanted = List<Text>(), added = List<(Text, Text)>(), is_clash_due = false
  for number, member in members.first_items(5) {
    if member.starts_class { (base, next, mine) = (base + [[]], next + [[]], mine + [[]]) }

    // The same names come up in every class.
    (scope, name) = (base.size - 1, "f{base[base.size - 1].size}")
    (given, staged) =
      (member.stack([:exercise]), member.stack([:exercise, :stage, :stage_and_candidate]))
    stub = form.define(name, "x", "todo;")
    base[scope].push("{given}{stub}")
    if member.has_new_above {
      added.push(("new{number}", "{given}{form.define("new{number}", "x", "todo;")}"))
      next[scope].push(added[added.size - 1].1)
    }

    next[scope].push("{staged}{stub}")
    if member.rework is :adds_helper {
      mine[scope].push(form.define("helper{number}", "x", "todo;"))
      wanted.push(form.define("helper{number}", "x", "todo;"))
    }

    // An assignment isn't a definition that can take a function's decorator.
    own_form = if member.rework is :changes_form(other) { other } else { form }
    is_gone = member.rework is :deletes or (own_form is :arrow) != (form is :arrow)
    if is_gone and staged != given { is_clash_due = true }
    if member.rework is :deletes { continue }

    parameters = if member.rework is :nothing | :moves_to_top { "x" } else { "x, y" }
    own_mark = if member.has_own_mark { "@mine\n" } else { "" }
    own = "{own_mark}{own_form.define(name, parameters, "mine{number};")}"
    saved = "{member.stack([:exercise, :stage_and_candidate])}{own}"
    mine[scope].insert(if member.rework is :moves_to_top { 0 } else { mine[scope].size }, saved)
    wanted.push(if is_gone { saved } else { "{staged}{own}" })
  }

  gap = if is_spaced { "\n" } else { "" }
  result = merge.merge(file_of(base, gap), file_of(next, gap), file_of(mine, gap))
  text = result.text.utf8_lossy()
  for block in wanted { expect has_exactly(text, block) }
  for (name, block) in added { expect has_exactly(text, block) or not text.contains(name) }
  if added.is_empty() { expect result.clashes.is_empty() != is_clash_due }
}

// The `+` marks where the stage puts its decorator in `base`, and where that belongs in `mine`.
fn expect_decorated(base: Str, mine: Str, decorator: Str = "@cache\n") {
  (first, second) = (base.replace("+", ""), base.replace("+", decorator))
  clashes: List<Reason> = if mine.contains("+") { [] } else { [:no_definition] }
  expect merged(first, second, mine.replace("+", "")) == (mine.replace("+", decorator), clashes)
}

test "among overloads it goes on the one that's unchanged, or the only one that's changed" {
  (a, b) = ("int f(int a) \{\n}\n", "int f(long b) \{\n}\n")
  (other_a, other_b) = (a.replace("a)", "x)"), b.replace("b)", "y)"))
  for mine in ["+{b}{a}", "{other_a}+{b}", "{a}+{other_b}", "{other_a}{other_b}", a, other_b] {
    expect_decorated("{a}+{b}", mine)
  }

  for mine in ["{b}+{a}", "{other_a}{b}", "{a}{a}"] { expect_decorated("+{a}", mine) }
}

test "a namesake in another scope, or one that's only assigned or quoted, isn't decorated" {
  mine = each(
    "class A:\n  def f():\n    x\n",
    "def g():\n  def f():\n    x\n",
    "f = lambda: 1\n",
    "'''\ndef f():\n  x\n'''\n",
  )

  expect_decorated("+def f():\n  x\n", mine)
}

test "a method isn't decorated in a class of another name" {
  base = "class A:\n+  def f():\n    x\n"
  expect_decorated(base, "class B:\n  def f():\n    x\n", "  @cache\n")
  expect_decorated(base, "class A(B):\n+  async def f():\n    y\n", "  @cache\n")
}

test "what isn't a known form of definition is decorated only if its line is unchanged" {
  base = "struct A \{\n  k: u8,\n+  n: u8,\n}\n"
  for fields in ["+  n: u8,\n  k: u8,\n", "  k: u8,\n  j: u8,\n  n: u64,\n"] {
    expect_decorated(base, "struct A \{\n{fields}}\n", "  #[serde(default)]\n")
  }
}

test "a decorator goes above the candidate's own, unless the stage has one of those above it" {
  expect_decorated("+def f():\n", "# Mine.\n+@mine\ndef f(x):\n")
  expect_decorated("@route(1)\n+def f():\n", "@mine\n@route(2)\n+@more\ndef f(x):\n")
}

test "a decorator takes its definition's margin and line ending, even with no clear step" {
  base = "class A:\n    def f():\n        x\n"
  mine = "class A:\r\n  def f():\r\n         y\r\n"
  expect merged(base, base.replace("    def", "    @a(\n        1,\n    )\n    def"), mine)
    == (mine.replace("  def", "  @a(\r\n      1,\r\n  )\r\n  def"), [])
}

test "what the stage adds or removes just above a decorator doesn't keep it from its definition" {
  (given, own) = ("def f():\n  x\n", "def helper():\n  y\n\ndef f(a):\n  z\n")
  decorated = own.replace("def f", "@re.cache\ndef f")
  expect merged(given, "import re\n\n@re.cache\n{given}", own) == ("import re\n\n{decorated}", [])
  expect merged("old = 1\n{given}", "@re.cache\n{given}", "old = 1\n{own}")
    == ("old = 1\n{decorated}", [:rewrites])
}

test "a decorator that replaces another, or moves to another function, clashes" {
  next = each("@b\ndef f():\n  x\n", "@a\ndef g():\n  y\n\ndef f():\n  x\n")
  mine = "@a\ndef f():\n  mine\n"
  expect merged("@a\ndef f():\n  x\n", next, mine) == (mine, [:rewrites])
}

test "it's no clash if the candidate has renamed a decorated function as the stage does" {
  mine = "@a\ndef g():\n  mine\n"
  expect merged("@a\ndef f():\n  x\n", "@a\ndef g():\n  x\n", mine) == (mine, [])
}

test "a line that starts with @ and isn't a decorator is merged like any other" {
  (base, mine) = ("all:\n\tcc a.c\n", "all:\n\tcc -O2 a.c\n")
  expect merged(base, base.replace(":\n", ":\n\t@echo making\n"), mine)
    == (mine.replace(":\n", ":\n\t@echo making\n"), [])
}

test "blank lines that are added just above a decorator come with it" {
  (start, method) = ("class A:\n  x = 1\n", "\n  def m():\n    y\n")
  (given, own) = ("def f():\n  x\n", "def f(a):\n  z\n")
  expect merged("{start}\n\n{given}", "{start}{method}\n\n@cache\n{given}", "{start}\n\n{own}")
    == ("{start}{method}\n\n@cache\n{own}", [])
}

test "a struct with no fields is a definition, so it's found once they've been filled in" {
  (given, own, other) = ("struct Cart;\n", "pub struct Cart \{\n  n: u8,\n}\n", "use a;\nuse b;\n")
  expect_decorated("+{given}", "struct Line;\n+{own}", "#[derive(Debug)]\n")
  expect merged("{given}{other}", "{other}{given}", "{own}{other}") == ("{own}{other}", [:moved])
}

const price_stub = "import functools\n\n\ndef price(name):\n    raise NotImplementedError\n"
const cached_price = price_stub.replace("def", "@functools.cache\ndef")
const load = "def load(names):\n    return \{}\n"

test "a decorator goes on the candidate's definition, though they've changed its first line" {
  above = each("import functools\n\n\n{load}\n\n", "import functools\nimport os\n\n\n")
  price = "def price(name: str) -> int:\n    return 1\n"
  story = passed_with(price_stub, cached_price, "{above}{price}")
  expect story.text() == "{above}@functools.cache\n{price}" and story.asides.is_empty()
}

test "a decorator goes alongside if the candidate has no definition for it" {
  mine = "import functools\nfrom prices import price\n\n\n{load}"
  story = passed_with(price_stub, cached_price, mine)
  expect story.text() == mine and story.alongside() == [cached_price]
}

test "a method's decorator goes on that method, and again after an old buffer" {
  above = "class Cart:\n    def add(self, n):\n        self.n = n\n\n"
  total = "    def total(self) -> int:\n        return 0\n"
  second = cart.in_class.replace("    def", "    @property\n    def")
  var story = passed_with(cart.in_class, second, "{above}{total}")
  expect story.text() == "{above}    @property\n{total}" and story.asides.is_empty()

  typed = "\n    def count(self):\n        return 1\n\n{total.replace("int", "float")}"
  story.save("{above}{typed}")
  expect story.text() == "{above}{typed.replace("    def total", "    @property\n    def total")}"
  expect story.asides.is_empty()
}

test "an attribute goes on the candidate's struct of that name" {
  (top, struct) = ("use std::fmt;\n\n", "struct Cart \{\n    n: u32,\n}\n")
  above = "{top}struct Line \{\n    k: u8,\n}\n\n"
  story = passed_with("{top}{struct}", "{top}#[derive(Debug)]\n{struct}", "{above}pub {struct}")
  expect story.text() == "{above}#[derive(Debug)]\npub {struct}" and story.asides.is_empty()
}

const cached_total = "@cache\n{cart.raises}"

test "a decorator that the candidate has written already isn't added or noted" {
  mine = "@cache\n{cart.solved}"
  story = passed_with(cart.raises, cached_total, mine)
  expect story.text() == mine and story.asides.is_empty()
}

test "a decorator goes alongside the same one with a comment, or a byte order mark in its place" {
  mine = "{each("@cache  # quick\n", "\u{feff}")}{cart.solved}"
  story = passed_with(cart.raises, cached_total, mine)
  expect story.text() == mine and story.alongside() == [cached_total]
}
