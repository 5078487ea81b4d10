import ./merge
import ./merging { merged }
import ./cart
import ./story { passed_with }

// How a language writes a block, with `>` for its margin.
table Style   | open: Str | close: Str {
  indented    | ":\n"     | ""
  braced      | " \{\n"   | ">}\n"
  brace_below | "\n>\{\n" | ">}\n"
  ended       | "\n"      | ">end\n"
}

fn Style.block(self, depth: Int, header: Str, body: Str) -> Text {
  margin = "  ".repeat(depth)
  "{margin}{header}{@open.replace(">", margin)}{body}{@close.replace(">", margin)}"
}

fn Style.function(self, depth: Int, name: Str, rows: [Text]) -> Text {
  @block(depth, "def {name}()", rows.map(row => "{"  ".repeat(depth + 1)}{row}\n").join(""))
}

// What a stage adds at the end of a class, from the inside out.
type Addition = statement | method | function | class | constant | decorated | commented

// What the candidate has done there.
data Work { fills_in: Bool, adds_method: Bool, adds_helper: Bool }

data Class { additions: List<Addition>, work: Work }

fn Style.class(self, number: Int, additions: [Addition], work: Work, gap: Str) -> Text {
  var rows: List<Text> = [if work.fills_in { "mine({number})" } else { "todo" }]
  if additions.has(:statement) { rows.push("log({number})") }
  var members: List<Text> = [@function(1, "total", ["start({number})"] + rows)]
  if work.adds_method { members.push(@function(1, "own{number}", ["mine"])) }
  if additions.has(:method) { members.push(@function(1, "tax{number}", ["todo"])) }

  var blocks: List<Text> = [@block(0, "class C{number}", members.join("\n"))]
  if work.adds_helper { blocks.push(@function(0, "helper{number}", ["mine"])) }
  receipt = @function(0, "receipt{number}", ["todo"])
  match additions.first_where(each => each is not :statement | :method) {
    some(:class) => blocks.push(@block(0, "class D{number}", @function(1, "run", ["todo"])))
    some(:constant) => blocks.push("FEE{number} = 0\n")
    some(:decorated) => blocks.push("@cache\n{receipt}")
    some(:commented) => blocks.push("# Prints it.\n{receipt}")
    some(_) => blocks.push(receipt)
    none => {}
  }

  blocks.join(gap)
}

test "additions that are together in a stage each go where they'd go if added one at a time" (
  style: Style,
  has_wide_gaps: Bool,
  classes: List<Class>,
) {
  gap = if has_wide_gaps { "\n\n" } else { "\n" }
  untouched = Work { fills_in: false, adds_method: false, adds_helper: false }
  var base = List<Text>(), next = List<Text>(), mine = List<Text>(), wanted = List<Text>()
  for number, class in classes.first_items(3) {
    base.push(style.class(number, [], untouched, gap))
    next.push(style.class(number, class.additions, untouched, gap))
    mine.push(style.class(number, [], class.work, gap))
    wanted.push(style.class(number, class.additions, class.work, gap))
  }

  // Each depth is a stage of its own here, and those are known to merge.
  var one_by_one = mine.join(gap), earlier = base.join(gap), is_clean = true
  for depth in reverse 0..=2 {
    var later = List<Text>()
    for number, class in classes.first_items(3) {
      additions = class.additions.filter(each => depth_of(each) >= depth)
      later.push(style.class(number, additions, untouched, gap))
    }

    step = merge.merge(earlier, later.join(gap), one_by_one)
    (one_by_one, earlier) = (step.text.utf8_lossy(), later.join(gap))
    if not step.clashes.is_empty() { is_clean = false }
  }

  together = merge.merge(base.join(gap), next.join(gap), mine.join(gap))
  if classes.first_items(3).all(class => not class.additions.has(:statement)) {
    expect is_clean and one_by_one == wanted.join(gap)
  }

  if is_clean {
    expect together.text.utf8_lossy() == one_by_one and together.clashes.is_empty()
  }
}

fn depth_of(addition: Addition) -> Int {
  match addition {
    :statement => 2
    :method => 1
    else => 0
  }
}

const given_class = "class Cart:\n  def total():\n    todo\n"
const solved = given_class.replace("todo", "mine")
const method = "\n  def tax():\n    todo\n"
const function = "\n\ndef receipt():\n  todo\n"

test "one of the two is merged though the other clashes" {
  own = "\n\ndef receipt(x):\n  mine\n"
  expect merged(given_class, "{given_class}{method}{function}", "{solved}{own}")
    == ("{solved}{method}{own}", [:already_defined])
}

test "both are merged, whatever blank lines the files end with" {
  (given, own) = (each("", "\n", "\n\n"), each("", "\n", "\n\n"))
  (text, clashes) =
    merged("{given_class}{given}", "{given_class}{method}{function}", "{solved}{own}")
  expect text.words().list() == "{solved}{method}{function}".words().list() and clashes.is_empty()
}

test "an addition that carries on a statement, or takes over the rows below it, stays in one piece" {
  (base, next) = each(
    ("if a:\n  x\n", "if a:\n  x\n  y\nelse:\n  z\n"),
    ("def a():\n  x\n  y\n", "def a():\n  x\n  z\ndef b():\n  y\n"),
  )

  expect between(Source(lines.split(base)), Source(lines.split(next))).size == 1
}

// A class of stubs, or with `body` in each method.
fn class_of(name: Str, methods: [Text], body: Str = "todo") -> Text {
  "class {name}:\n{methods.map(each => "  def {each}():\n    {body}\n").join("\n")}"
}

test "a method isn't doubled or taken away because a new class has one like it" {
  (given, staged, other): (List<Text>, List<Text>, List<Text>) = each(
    (["tax", "run"], ["run", "more", "tax"], ["run", "tax"]),
    (["tax", "run"], ["more", "tax", "run"], ["tax", "run"]),
  )

  mine = class_of("A", given, "mine")
  (text, _) =
    merged(class_of("A", given), "{class_of("A", staged)}\n\n{class_of("B", other)}", mine)
  own = text.cut_text("class B").0
  for name in given {
    expect own.count("def {name}(") == 1 and own.contains("{name}():\n    mine")
  }
}

// With so few names, classes often have methods that are line for line the same.
table Name | text: Str {
  add      | "add"
  run      | "run"
  tax      | "tax"
}

data Method { name: Name, is_new: Bool, is_decorated: Bool, moves_to_top: Bool }
data Group { methods: List<Method>, is_new: Bool }

test "each method stays in its class, once and with its own decorator, however alike others are" (
  groups: List<Group>,
) {
  var base = List<Text>(), next = List<Text>(), mine = List<Text>(), wanted = List<(Text, Text)>()
  for number, group in groups.first_items(3) {
    header = "class C{number}:\n"
    var given = List<Text>(), staged = List<Text>(), own = List<Text>(), seen = Set<Name>()
    for each in group.methods.first_items(4) {
      if seen.has(each.name) { continue }
      seen.add(each.name)
      (stub, mark) =
        ("  def {each.name.text}():\n    todo\n", if each.is_decorated { "  @a\n" } else { "" })
      staged.insert(if each.moves_to_top { 0 } else { staged.size }, "{mark}{stub}")
      if group.is_new or each.is_new { continue }
      given.push(stub)
      own.push(stub.replace("todo", "mine{number}"))
      is_placed = each.is_decorated and not group.methods.any(other => other.moves_to_top)
      wanted.push((header, "{if is_placed { mark } else { "" }}{own[own.size - 1]}"))
    }

    next.push(header + staged.join("\n"))
    if group.is_new { continue }
    base.push(header + given.join("\n"))
    mine.push(header + own.join("\n"))
  }

  (text, _) = merged(base.join("\n\n"), next.join("\n\n"), mine.join("\n\n"))
  for (header, block) in wanted {
    class = (text.cut_text(header).1 else "").cut_text("class").0
    expect class.contains(block) and class.count(block.replace("  @a\n", "").cut('(').0) == 1
  }
}

test "a method and a function below its class each go where they would go alone" {
  tax = "\n    def tax(self):\n        raise NotImplementedError\n"
  receipt = "\n\ndef receipt(cart):\n    raise NotImplementedError\n"
  mine = "class Cart:\n    def total(self):\n        return 0\n"
  helper = each("", "\n\ndef helper():\n    return 1\n")
  var story = passed_with(cart.in_class, "{cart.in_class}{tax}{receipt}", "{mine}{helper}")
  expect story.text() == "{mine}{tax}{helper}{receipt}" and story.asides.is_empty()

  typed = mine.replace("0", "5")
  story.save("{typed}{helper}")
  expect story.text() == "{typed}{tax}{helper}{receipt}" and story.asides.is_empty()
}
