import ./cart
import ./forms { Form, Import, Mention, file_of }

// One file through an exercise, with each step carried out at once.
data Story {
  files: List<File> = [],
  track: Track = Track { source: "a.py", path: "a.py" },
  found: Found = :missing,
  asides: List<Aside> = [],
  happenings: List<Happening> = [],
  can_write: Bool = true,
}

fn Story.unlock(edit self, contents: Str) {
  @files.push(File { contents: copy contents.bytes })
  @catch_up()
}

fn Story.save(edit self, contents: Str) {
  @found = :file(copy contents.bytes)
  @catch_up()
}

fn Story.delete(edit self) {
  @found = :missing
  @catch_up()
}

fn Story.catch_up(edit self) {
  files = copy @files
  var versions = List<Version>()
  for stage, file in files { versions.push(Version { stage, file }) }
  @track.observe(versions, @found)
  while @track.next_step(versions, @found, @can_write) is some(step) {
    @track = step.track
    if step.aside is some(aside) { @asides.push(aside) }
    if step.happening is some(happening) { @happenings.push(happening) }
    match step.write {
      :nothing => {}
      :create(file) => @found = :file(file.contents)
      :rewrite(_, after) => @found = :file(after)
    }
  }
}

fn Story.text(self) -> Text? {
  :file(contents) = @found else return none
  contents.utf8_lossy()
}

fn begun_with(contents: Str) -> Story {
  var story = Story {}
  story.unlock(contents)
  story
}

test "a file that the candidate hasn't changed becomes the stage's version" {
  var story = begun_with("stage one\n")
  story.unlock("stage two\n")
  expect story.text() == "stage two\n" and story.asides.is_empty()
}

test "a changed file gets the additions, and the rest goes alongside" {
  var story = begun_with("V = 1\na\n")
  story.save("V = 1\na\nmine\n")
  story.unlock("V = 2\na\nb\n")
  expect story.text() == "V = 1\na\nb\nmine\n"
  expect story.asides.map(aside => aside.contents) == ["V = 2\na\nb\n".bytes]
  expect story.asides[0].note.ends_with("  - V = 1\n  + V = 2\n")
}

test "a new file doesn't replace anything of the candidate's" {
  found = each(Found.other, Found.file(copy "mine\n".bytes))
  var story = Story { found }
  story.unlock("new\n")
  expect story.found == found and story.asides.map(aside => aside.note) == [notes.name_taken]
}

test "a deleted file stays deleted, and only a change to it is offered" {
  var story = begun_with("a\n")
  story.found = :missing
  story.unlock("a\n")
  story.unlock("a\nb\n")
  expect story.found is :missing and story.asides.map(aside => aside.stage) == [2]
}

test "a file that can't be written gets everything alongside" {
  var story = begun_with("a\n")
  story.can_write = false
  story.unlock("a\nb\n")
  expect story.text() == "a\n" and story.asides.map(aside => aside.note) == [notes.not_writable]
}

// The candidate has added a line, and stage 2 has been merged.
fn merged_once() -> Story {
  var story = begun_with("a\n")
  story.save("mine\na\n")
  story.unlock("a\ndef b():\n")
  story
}

test "additions are merged again into an old buffer, with what was typed in it" {
  var story = merged_once()
  story.save("mine\nmore\na\n")
  expect story.text() == "mine\nmore\na\ndef b():\n" and story.asides.is_empty()
}

test "a buffer from two stages ago gets both back" {
  var story = merged_once()
  story.unlock("a\ndef b():\ndef c():\n")
  story.save("more\na\n")
  expect story.text() == "more\na\ndef b():\ndef c():\n" and story.asides.is_empty()
}

test "after three old buffers the additions go alongside, once" {
  var story = merged_once()
  for count in 1..=5 {
    story.save("mine\na\n")
    expect (story.text() == "mine\na\n") == (count > 3)
    expect story.asides.size == if count > 3 { 1 } else { 0 }
  }

  expect story.asides[0].note.ends_with("  + def b():\n")
}

test "additions that the candidate has worked on, and that then go missing, go alongside" {
  var story = merged_once()
  story.save("mine\na\ndef b():\n  done\n")
  story.save("mine\na\n")
  expect story.text() == "mine\na\n" and story.asides.map(aside => aside.is_repeat) == [true]
}

test "an old buffer of an unchanged file stays, and what replaced it goes alongside" {
  var story = begun_with("one\n")
  for text in ["two\n", "three\n"] { story.unlock(text) }
  mine = each("one\n", "two\n")
  story.save(mine)
  expect story.text() == mine and story.asides.map(aside => aside.stage) == [2]
}

// What the candidate, their editor or the exercise does next.
type Move = type_line(place: u8) | save_buffer | reload | pass_stage

test "whatever the editor does, no typed line is removed and no addition is left out" (
  moves: List<Move>,
) {
  var exercise_text = "def f0():\n  todo\n", story = begun_with(exercise_text)
  var buffer = exercise_text.lines().map(line => "{line}\n")
  for count, move in moves.first_items(30) {
    match move {
      :type_line(place) => buffer.insert(Int(place) % (buffer.size + 1), "  mine{count};\n")
      :reload => buffer = (story.text() else "").lines().map(line => "{line}\n")
      :pass_stage => {
        exercise_text += "\ndef f{story.files.size}():\n  todo\n"
        story.unlock(exercise_text)
      }
      :save_buffer => {
        story.save(buffer.join(""))
        for line in buffer { expect (story.text() else "").contains(line) }
      }
    }

    for stage in 0..story.files.size {
      times = (story.text() else "").count("def f{stage}(")
      expect times == 1 or (times == 0 and story.asides.any(aside => aside.stage == stage))
    }
  }
}

// Stage 1 gives `first`, the candidate passes it with `mine`, and stage 2 gives `second`.
fn passed_with(first: Str, second: Str, mine: Str) -> Story {
  var story = begun_with(first)
  story.save(mine)
  story.unlock(second)
  story
}

const cart_start = "class Cart \{\n  total() \{\n    return 0;\n  }\n"
const method_stub = "\n  discount(percent) \{\n    return 0;\n  }\n"
const solved_start = "class Cart \{\n  total() \{\n    return 5;\n  }\n"
const own_method = "{solved_start}\n  discount(p) \{\n    return 5 * p;\n  }\n}\n"

fn passed_cart_with(mine: Str) -> Story {
  passed_with("{cart_start}}\n", "{cart_start}{method_stub}}\n", mine)
}

test "a stub goes alongside the candidate's own method of that name" {
  story = passed_cart_with(own_method)
  expect story.text() == own_method
  expect story.asides.map(aside => aside.contents) == ["{cart_start}{method_stub}}\n".bytes]
}

test "a stub is merged though the candidate calls it" {
  start = "class Cart \{\n  total() \{\n    discount(10);\n    return 5;\n  }\n"
  story = passed_cart_with("{start}}\n")
  expect story.text() == "{start}{method_stub}}\n" and story.asides.is_empty()
}

test "a stub isn't merged again over a method that was written in an old buffer" {
  var story = passed_cart_with("{solved_start}}\n")
  expect story.text() == "{solved_start}{method_stub}}\n"
  story.save(own_method)
  expect story.text() == own_method
}

test "a stub goes alongside the candidate's own method with a receiver" {
  first = "func (c *Cart) Total() int \{\n\treturn 0\n}\n"
  second = "{first}\nfunc (c *Cart) Discount(percent int) int \{\n\treturn 0\n}\n"
  mine = "func (c *Cart) Total() int \{\n\treturn 5\n}\n"
    + "\nfunc (c *Cart) Discount(p int) int \{\n\treturn 5 * p\n}\n"
  story = passed_with(first, second, mine)
  expect story.text() == mine and story.asides.map(aside => aside.contents) == [second.bytes]
}

const total_stub = "function total(items) \{\n  return 0;\n}\n"
const discount_stub = "\nfunction discount(items, percent) \{\n  return 0;\n}\n"
const solved = "function total(items) \{\n  return sum(items);\n}\n"

fn given_discount() -> Story {
  passed_with(total_stub, "{total_stub}{discount_stub}", solved)
}

test "a stub is merged again into an old buffer that has lines like its own" {
  var story = given_discount()
  guarded =
    "function total(items) \{\n  if (!items) \{\n    return 0;\n  }\n  return sum(items);\n}\n"
  story.save(guarded)
  expect story.text() == "{guarded}{discount_stub}" and story.asides.is_empty()
  expect story.happenings.last() == :merged_again("a.py")
}

test "a stub that may have been renamed is merged again" {
  var story = given_discount()
  mine = "{solved}\nfunction tax(items) \{\n  return 0;\n}\n"
  story.save(mine)
  expect story.text() == "{mine}{discount_stub}" and story.asides.is_empty()
}

test "a stub isn't offered again once the candidate has defined its name" {
  var story = given_discount()
  mine = "{solved}\nfunction discount(items, p) \{\n  return total(items) * p;\n}\n"
  story.save(mine)
  expect story.text() == mine and story.asides.is_empty()
}

// What the candidate types into an old buffer. Most of it looks like the stubs.
type Typing = mention(Mention) | local_variable | other_function(Form) | own_version(Form)

test "each unseen stub comes back or goes alongside, whatever else is typed" (
  form: Form,
  is_in_class: Bool,
  has_two_stubs: Bool,
  typings: List<Typing>,
) {
  names: List<Str> = if has_two_stubs { ["discount", "receipt"] } else { ["discount"] }
  stubs = names.map(name => form.define(name, "stub_{name}", "return 0;"))
  total = form.define("total", "items", "return 0;")
  var story = passed_with(
    file_of([total], is_in_class),
    file_of([total] + stubs, is_in_class),
    file_of([form.define("total", "items", "return 5;")], is_in_class),
  )

  var body = "", others = List<Text>(), has_own = false
  for index, typing in typings.first_items(4) {
    match typing {
      :mention(mention) => body += mention.of("discount")
      :local_variable => body += "  const discount = 0;\n"
      :other_function(own) => others.push(own.define("other{index}", "x", "return 0;"))
      :own_version(own) => {
        others.push(own.define("discount", "p", "return p;"))

        // At the top level, a method with a receiver and a plain function are different things.
        if is_in_class or (own is :receiver) == (form is :receiver) { has_own = true }
      }
    }
  }

  mine = file_of([form.define("total", "items", "\n{body}  return 5;")] + others, is_in_class)
  story.save(mine)
  for name in names {
    times = (story.text() else "").count("stub_{name}")
    notes = story.asides.count(aside => aside.note.contains("stub_{name}"))
    if has_own and name == "discount" { expect times == 0 } else { expect times + notes == 1 }
  }

  if has_own and not has_two_stubs { expect story.text() == mine and story.asides.is_empty() }
}

test "any kind of definition is missed, though the old buffer has the rest of its lines" {
  added = each(
    "\nclass Coupon:\n  def apply(self):\n    return 0\n",
    "\nconst RATES = \{\n  tea: 0,\n};\n",
    "\ndef total(tax):\n  x = 1\n  return 0\n",
    "\nclass Coupon:\n  def a():\n    pass\n  def b():\n    pass\n",
  )

  first = "def total():\n  pass\n"
  var story = passed_with(first, "{first}{added}", "def total():\n  mine\n")
  story.save(
    "def total():\n  mine\n{added.replace("Coupon", "Mine").replace("RATES", "MINE").replace("total", "mine")}"
  )
  expect (story.text() else "").ends_with(added) or story.asides.size == 1
}

test "a stub that has been seen may be renamed or removed, at the cost of a note" {
  both = "{discount_stub}{discount_stub.replace("discount", "receipt")}"
  var story = passed_with(total_stub, "{total_stub}{both}", solved)
  story.save("// typed\n{solved}{both}")
  mine = "{solved}{each(both.replace("discount", "rebate"), Text(discount_stub))}"
  story.save(mine)
  expect story.text() == mine and story.asides.map(aside => aside.stage) == [1]
}

test "a stub that a later stage renames doesn't come back" {
  var story = begun_with(total_stub)
  story.unlock("{total_stub}{discount_stub}")
  renamed = "{total_stub}{discount_stub.replace("discount", "rebate")}"
  story.unlock(renamed)
  story.save("// typed\n{renamed}")
  expect story.text() == "// typed\n{renamed}" and story.asides.is_empty()
}

test "a stub is still merged again after a later stage has taken away another" {
  var story = begun_with(total_stub)
  story.unlock("function old() \{\n  gone;\n}\n\n{total_stub}{discount_stub}")
  story.unlock("{total_stub}{discount_stub}")
  story.save(solved)
  expect (story.text() else "").ends_with("{solved}{discount_stub}")
}

test "a stub is still missed after a later stage has taken away some lines that came with it" {
  kept = "use(prices);\n\n{total_stub}{discount_stub}"
  var story = begun_with(total_stub)
  story.unlock("use(prices);\nuse(rates);\nuse(coupons);\n\n{total_stub}{discount_stub}")
  story.unlock(kept)
  expect story.text() == kept and story.asides.is_empty()

  story.save(solved)
  expect (story.text() else "").ends_with("{solved}{discount_stub}")
}

test "a stub is missed though a later stage has changed its parameters" {
  second = "{total_stub}{discount_stub}"
  var story = begun_with(total_stub)
  story.unlock(second)
  story.unlock(second.replace("percent", "percent, limit"))
  story.save("{solved}\n// function discount(items, percent, limit) \{\n")
  expect story.offers_definition("function discount(")
}

test "a stub that a stage brought out of a comment is missed" {
  hidden = "{total_stub}/*{discount_stub}*/\n"
  var story = begun_with(hidden)
  story.unlock("{total_stub}{discount_stub}")
  story.save("// typed\n{hidden}")
  expect story.asides.map(aside => aside.contents) == ["{total_stub}{discount_stub}".bytes]
}

test "a stub that the old buffer has only in a comment is missed, though the rest is merged again" {
  var story = passed_with(total_stub, "use(prices);\n\n{total_stub}{discount_stub}", solved)
  mine = "{solved}/*{discount_stub}*/\n"
  story.save(mine)
  expect story.text() == "use(prices);\n\n{mine}"
  expect story.asides.map(aside => aside.stage) == [1]
}

// Whether a line starts like this in the file, or in a version that went alongside.
fn Story.offers_definition(self, start: Str) -> Bool {
  texts = @asides.map(aside => aside.contents.utf8_lossy()) + [@text() else ""]
  texts.any(text => text.lines().any(line => line.starts_with(start)))
}

// What a stage does to a file that the candidate hasn't touched.
type Revision =
  | add_stub
  | add_calls
  | drop_call(which: u8)
  | drop_stub(which: u8)
  | widen(which: u8)

test "a buffer from any stage back gets every stub that the exercise still has" (
  stages: List<List<Revision>>,
  buffer_stage: u8,
) {
  var calls = List<Text>(), stubs = List<Text>(), count = 0
  var texts: List<Text> = [total_stub], story = begun_with(total_stub)
  for revisions in stages.first_items(5) {
    for revision in revisions.first_items(4) {
      count += 1
      match revision {
        :add_stub => stubs.push(discount_stub.replace("discount", "f{count}"))
        :add_calls => for name in ["a", "b", "c"] { calls.push("use({name}{count});\n") }
        :drop_call(at) => if calls.size > 0 { _ = calls.remove(Int(at) % calls.size) }
        :drop_stub(at) => if stubs.size > 0 { _ = stubs.remove(Int(at) % stubs.size) }
        :widen(at) => if stubs.size > 0 {
          edit stub = stubs[Int(at) % stubs.size]
          stub = stub.replace(")", ", p{count})")
        }
      }
    }

    texts.push("{calls.join("")}{total_stub}{stubs.join("")}")
    story.unlock(texts[texts.size - 1])
    expect story.text() == texts.last() and story.asides.is_empty()
  }

  story.save(texts[Int(buffer_stage) % texts.size].replace(total_stub, solved))
  for stub in stubs { expect story.offers_definition("{stub.trim().cut('(').0}(") }
}

test "what came with a missing stub isn't doubled" {
  added = "\nuse(prices);\nuse(rates);\n{discount_stub}"
  var story = passed_with(total_stub, "{total_stub}{added}", solved)
  mine = "{solved}{added.replace("discount", "rebate")}"
  story.save(mine)
  expect story.text() == mine and story.asides.map(aside => aside.is_repeat) == [true]
}

test "a placeholder may be filled in with a function" {
  var story = passed_with("a\n", "a\ndiscount = None\n", "mine\na\n")
  story.save("mine\na\ndef discount(p):\n  return p\n")
  expect story.text() == "mine\na\ndef discount(p):\n  return p\n" and story.asides.is_empty()
}

test "a method takes the step of a class that the candidate re-indented" {
  step = each("  ", "\t")
  first = "class Cart:\n    def add(self, item):\n        raise NotImplementedError\n"
  second = "{first}\n    def remove(self, item):\n        raise NotImplementedError\n"
  mine = "class Cart:\n{step}def add(self, item):\n{step}{step}self.items.append(item)\n"
  added = "\n{step}def remove(self, item):\n{step}{step}raise NotImplementedError\n"
  story = passed_with(first, second, mine)
  expect story.text() == "{mine}{added}" and story.asides.is_empty()
}

test "a method takes a wider step too" {
  start = "class Cart \{\n    total() \{\n        return 5;\n    }\n"
  story = passed_cart_with("{start}}\n")
  expect story.text() == "{start}\n    discount(percent) \{\n        return 0;\n    }\n}\n"
  expect story.asides.is_empty()
}

test "additions that are merged again take the step that the old buffer was saved with" {
  var story = passed_cart_with("{solved_start}}\n")
  story.save("{solved_start}}\n".replace("  ", "\t"))
  expect story.text() == "{solved_start}{method_stub}}\n".replace("  ", "\t")
  expect story.asides.is_empty()
}

test "a method is missed though the old buffer has another class with one of that name" {
  var story = passed_cart_with("{solved_start}}\n")
  mine = "{solved_start}}\n\nclass Item \{\n  discount(p) \{\n    return p;\n  }\n}\n"
  story.save(mine)
  expect story.text() == mine and story.asides.map(aside => aside.stage) == [1]
}

table Scope | opener: Str {
  cart      | "class Cart \{\n"
  item      | "class Item \{\n"
  function  | "function helper() \{\n"
  top_level | ""
}

// A file that defines `discount` in some of the scopes, with each of these parameters.
fn scoped_file(form: Form, discounts: [(Scope, Str)]) -> Text {
  Scope.all
    .map(scope => {
      members = [Form.keyword.define("in_{scope.name}", "", "work();")]
        + discounts.filter_map(((at, parameter)) => {
          if at == scope { form.define("discount", parameter, "return 0;") } else { none }
        })

      text = members.join("\n")
      if scope is :top_level { text } else { "{scope.opener}{forms.indented(text, "  ")}}\n" }
    })
    .join("\n")
}

test "only a definition in the stub's own scope stands in for it" {
  form = each(Form.all.filter(each => each is not :receiver))
  (added, own) = (each(Scope.cart, Scope.top_level), each(Scope.all))
  given: List<(Scope, Str)> = if each(false, true) { [(:item, "given")] } else { [] }
  first = scoped_file(form, given)
  var story = passed_with(first, scoped_file(form, given + [(added, "stub")]), "// mine\n{first}")
  expect (story.text() else "").contains("stub") and story.asides.is_empty()

  story.save("// mine\n{scoped_file(form, given + [(own, "own")])}")
  times = (story.text() else "").count("stub") + story.asides.size
  expect times == if own == added { 0 } else { 1 }
}

test "a method isn't missed once a later stage has moved it to another class" {
  var story = begun_with(scoped_file(:bare, []))
  for scope in [Scope.cart, Scope.item] { story.unlock(scoped_file(:bare, [(scope, "p")])) }
  story.save("// typed\n{story.text() else ""}")
  expect story.asides.is_empty()
}

test "a class may be renamed once its new method has been seen, at the cost of a note" {
  var story = passed_cart_with("{solved_start}}\n")
  story.save("// typed\n{solved_start}{method_stub}}\n")
  mine = own_method.replace("Cart", "Basket")
  story.save(mine)
  expect story.text() == mine and story.asides.map(aside => aside.stage) == [1]
}

test "an added statement is missed though the old buffer has one that's like it" {
  (added, typed) = each(
    ("  assert coupon([], 5) == 0\n", "  assert coupon(items, 10) == 809\n"),
    ("  if (percent < 0) \{\n    return 0;\n  }\n", "  if (!items) \{\n    return 0;\n  }\n"),
  )

  var story = passed_with("a:\n  x\n", "a:\n  x\n{added}", "mine\na:\n  x\n")
  mine = "mine\na:\n  x\n{typed}"
  story.save(mine)
  expect story.text() == mine and story.asides.map(aside => aside.stage) == [1]
}

test "an unseen statement comes back or goes alongside, whatever others are typed" (
  added: Mention,
  typings: List<Mention>,
) {
  (start, end) = ("function total() \{\n  start();\n", "  finish();\n}\n")
  statement = added.of("log", "stage")
  var story = passed_with("{start}{end}", "{start}{statement}{end}", "// mine\n{start}{end}")
  typed = typings.first_items(3).map(mention => mention.of("log", "own")).join("")
  story.save("// mine\n{start}{typed}{end}")
  times = (story.text() else "").count(statement)
  expect times + story.asides.count(aside => aside.note.contains("log(stage")) == 1
}

test "a first save may edit some of what was added" {
  added = "Write total.\nWrite discount.\n  limit = 0\n"
  var story = passed_with("a\n", "a\n{added}", "mine\na\n")
  mine = "mine\na\n{each(added.replace("Write total", "Done"), added.replace("0", "5"))}"
  story.save(mine)
  expect story.text() == mine and story.asides.is_empty()
}

const good_tax = "def tax(c):\n    return c // 10\n"
const bad_tax = "def tax(c):\n    return c // 100\n"
const fee = "\n\ndef fee(c):\n    return 0\n"

test "a fix that restores an earlier version stays, through the next stage too" {
  var story = passed_with(good_tax, bad_tax, good_tax)
  expect story.text() == bad_tax
  for _ in 0..2 {
    story.save(good_tax)
    expect story.text() == good_tax
    expect story.asides.map(aside => aside.contents) == [bad_tax.bytes]
  }

  story.unlock("{bad_tax}{fee}")
  expect story.text() == "{good_tax}{fee}" and story.asides.size == 1
}

test "a file that's been brought back to the stage's version is replaced by the next" {
  var story = passed_with(cart.first, cart.second, cart.first)
  story.save(cart.first)
  expect story.text() == cart.second
  story.unlock(cart.merged)
  expect story.text() == cart.merged and story.asides.is_empty()
}

// What a stage does to the exercise's lines, or which version the candidate saves.
type Turn =
  | add_line
  | change_line(which: u8)
  | remove_line(which: u8)
  | restore(stage: u8)
  | type_into(stage: u8)

fn has_lines_of(text: Str, earlier: Str) -> Bool {
  earlier.lines().all(line => text.lines().has(line))
}

test "a save loses no line, and a stage takes lines only from the newest version" (
  turns: List<Turn>,
) {
  var rows: List<Text> = ["a = 0\n", "b = 0\n"], story = begun_with(rows.join(""))
  for count, turn in turns.first_items(12) {
    if turn is :restore(stage) | :type_into(stage) {
      version = story.files[Int(stage) % story.files.size].contents.utf8_lossy()
      mine = if turn is :restore(_) { version } else { "mine{count}\n{version}" }
      story.save(mine)
      expect has_lines_of(story.text() else "", mine)
      continue
    }

    (newest, mine) = (rows.join(""), story.text() else "")
    match turn {
      :change_line(at) => rows[Int(at) % rows.size] = "changed{count} = 1\n"
      :remove_line(at) if rows.size > 1 => _ = rows.remove(Int(at) % rows.size)
      else => rows.push("added{count} = 0\n")
    }

    story.unlock(rows.join(""))
    if mine != newest { expect has_lines_of(story.text() else "", mine) }
  }
}

test "a change or a removal that's undone goes alongside once, and what was added comes back" {
  (changed, added) = (each("V = 2\na\n", "a\n"), each("", "def b():\n"))
  var story = passed_with("V = 1\na\n", "{changed}{added}", "V = 1\na\n")
  for _ in 0..max_repeats {
    story.save("V = 1\na\n")
    expect story.text() == "V = 1\na\n{added}"
    expect story.asides.map(aside => aside.contents) == ["{changed}{added}".bytes]
  }
}

test "a version that the candidate wrote before its stage gave it is their own" {
  var story = passed_with(bad_tax, good_tax, good_tax)
  story.unlock(bad_tax)
  expect story.text() == good_tax and story.asides.map(aside => aside.stage) == [2]
}

test "a file that missed a stage is replaced, as it stands or once the stage's version is taken" {
  var story = begun_with("one\n")
  story.can_write = false
  story.unlock("two\n")
  story.can_write = true
  story.save(each("one\n", "two\n"))
  story.unlock("three\n")
  expect story.text() == "three\n" and story.asides.size == 1
}

test "an old buffer becomes just the stage's version, if that only adds lines" {
  second = each("a\n\nb\n", "a\nb\nc", "\0\na\nb\n")
  var story = passed_with("a\nb\n", second, "a\nb\n")
  story.save("a\nb\n")
  expect story.text() == second and story.asides.is_empty()
}

test "in a session from an older build, only the newest version is replaced" {
  var story = passed_with(good_tax, bad_tax, good_tax)
  mine = each(good_tax, bad_tax)
  story.save(mine)
  story.track.is_given = none
  story.unlock(fee)
  expect story.text() == if mine == bad_tax { fee } else { mine }
}

test "a stub that's lost after a formatter's save goes alongside, once" {
  var story = given_discount()
  story.save("'use strict';\n{solved}{discount_stub}")
  guarded =
    "function total(items) \{\n  if (!items) \{\n    return 0;\n  }\n  return sum(items);\n}\n"
  for mine in [guarded, "// typed\n{guarded}", solved] {
    story.save(mine)
    expect story.text() == mine
    expect story.asides.map(aside => aside.contents) == ["{total_stub}{discount_stub}".bytes]
  }

  expect story.asides[0].note.contains("+ function discount(items, percent) \{\n")
}

// What a save has in place of the stub.
type Outcome = as_given | filled_in | renamed | elsewhere | removed | no_file

test "a stub that's gone brings just one note, however it goes and whatever came before" (
  form: Form,
  is_in_class: Bool,
  saves: List<Outcome>,
) {
  total = form.define("total", "items", "return 0;")
  stub = form.define("discount", "staged", "return 0;")
  (first, second) = (file_of([total], is_in_class), file_of([total, stub], is_in_class))
  var story = passed_with(first, second, "// mine\n{first}"), has_gone = false
  for count, outcome in saves.first_items(8) {
    members: List<Text> = match outcome {
      :as_given => [total, stub]
      :filled_in => [total, form.define("discount", "staged, limit", "return limit;")]
      :renamed => [total, form.define("rebate", "own", "return 0;")]
      :elsewhere | :removed | :no_file => [total]
    }

    var mine = "// {count}\n{file_of(members, is_in_class)}"
    if outcome is :elsewhere { mine += "\nclass Item \{\n  discount(own) \{\n  }\n}\n" }
    if outcome is :no_file { story.delete() } else { story.save(mine) }
    if not (story.text() else "").contains("staged") { has_gone = true }
    expect story.asides.map(aside => aside.contents.utf8_lossy())
      == if has_gone { [second] } else { List<Text>() }
  }
}

test "a stub that has been seen may be renamed with no note once a later stage changes the file" {
  var story = given_discount()
  story.save("// typed\n{solved}{discount_stub}")
  story.unlock("{total_stub}{discount_stub}\nfunction receipt() \{\n}\n")
  story.save((story.text() else "").replace("discount", "rebate"))
  expect story.asides.is_empty()
}

test "a file that's deleted and comes back gets its unseen stub again, after one note" {
  var story = given_discount()
  for _ in 0..2 {
    story.delete()
    story.save(solved)
    expect story.text() == "{solved}{discount_stub}" and story.asides.size == 1
  }
}

test "a note about something else doesn't stand for one about a stub" {
  var story =
    passed_with("V = 1\n{total_stub}", "V = 2\n{total_stub}{discount_stub}", "V = 1\n{solved}")
  story.save("// typed\nV = 1\n{solved}{discount_stub}")
  story.delete()
  expect story.asides.map(aside => aside.is_repeat) == [false, true]
}

const imported = "from coupons import discount\n\n\n{cart.solved}"

test "a stub isn't merged again below the candidate's import of its name" {
  var story = passed_with(cart.first, cart.second, cart.solved)
  story.save(imported)
  expect story.text() == imported and story.asides.is_empty()
}

test "a stub goes alongside the candidate's import of its name" {
  story = passed_with(cart.first, cart.second, imported)
  expect story.text() == imported
  expect story.asides.map(aside => aside.contents) == [cart.second.bytes]
}

test "a stub is merged if its name is imported as another" {
  mine = imported.replace("discount", "discount as cut")
  story = passed_with(cart.first, cart.second, mine)
  expect story.text() == "{mine}{cart.stub}" and story.asides.is_empty()
}

// When the candidate imports a name that a stage defines.
type Timing = before_stage | unseen | seen

test "an import stands in for a stub just if it gives the file that name" {
  (form, timing) = (each(Import.all), each(Timing.all))
  stub = each(Text(cart.stub), "\n\nclass discount:\n    pass\n", "\n\ndiscount = None\n")
  mine = "{form.of("discount")}\n\n{cart.solved}"
  passing = if timing is :before_stage { mine } else { Text(cart.solved) }
  var story = passed_with(cart.first, "{cart.first}{stub}", passing)
  if timing is :seen { story.save("# typed\n{cart.solved}{stub}") }
  if timing is not :before_stage { story.save(mine) }

  is_merged = not form.binds and timing is not :seen
  expect story.text() == if is_merged { "{mine}{stub}" } else { mine }
  is_alongside = if form.binds { timing is :before_stage } else { timing is :seen }
  expect story.asides.size == if is_alongside { 1 } else { 0 }
}

test "an import doesn't stand in for a method" {
  mine = "import \{ discount } from 'm';\n{solved_start}"
  var story = passed_cart_with("{mine}}\n")
  story.save("// typed\n{mine}}\n")
  expect story.text() == "// typed\n{mine}{method_stub}}\n" and story.asides.is_empty()
}

test "the exercise's own import doesn't stand in for a stub, though the candidate's does" {
  given = "from library import discount\n\n\n"
  var story = passed_with("{given}{cart.first}", "{given}{cart.second}", "{given}{cart.solved}")
  story.save("# typed\n{given}{cart.solved}")
  expect story.text() == "# typed\n{given}{cart.merged}"
  story.save(imported)
  expect story.text() == imported and story.asides.is_empty()
}

test "an import that a stage adds isn't a definition" {
  added = "from library import total\n"
  var story = passed_with(cart.first, "{added}{cart.first}", cart.solved)
  expect story.text() == "{added}{cart.solved}"
  story.save("# typed\n{added}{cart.solved}")
  story.delete()
  expect story.asides.is_empty()
}

fn Story.alongside(self) -> List<Text> { @asides.map(aside => aside.contents.utf8_lossy()) }

fn example_function(name: Str, body: Str = "raise NotImplementedError") -> Text {
  "\n\ndef {name}(cart):\n    '''Return the {name}.'''\n    {body}\n"
}

test "a function that a stage moves doesn't override the finished one" {
  top = "'''A shopping cart.'''\n"
  (total, coupon) = (example_function("total"), example_function("total_with_coupon"))
  own_total = example_function("total", "return sum(cart)")
  var story = passed_with("{top}{total}", "{top}{total}{coupon}", "{top}{own_total}")
  mine = "{top}{own_total}{example_function("total_with_coupon", "return 0")}"
  story.save(mine)

  third = "{top}{coupon}{example_function("receipt")}{total}"
  story.unlock(third)
  expect story.text() == mine and story.alongside() == [third]
  story.save("# typed\n{mine}")
  expect story.text() == "# typed\n{mine}" and story.alongside() == [third]
}

test "a constant that a stage moves goes alongside, unless the file is untouched" {
  (first, second) = ("TAX = None\n\n\n{cart.raises}", "{cart.raises}\n\nTAX = None\n")
  mine = "TAX = 20\n\n\n{cart.solved}"
  changed = passed_with(first, second, mine)
  expect changed.text() == mine and changed.alongside() == [second]

  untouched = passed_with(first, second, first)
  expect untouched.text() == second and untouched.asides.is_empty()
}

test "a moved definition isn't doubled when an old buffer gets the stage's additions again" {
  first = "TAX = None\n\n\n{cart.raises}"
  second = "import re\n\n\n{cart.raises}\n\nTAX = None\n{cart.stub}"
  var story = passed_with(first, second, first)
  story.save(each(Text(first), "TAX = 20\n\n\n{cart.solved}"))
  expect (story.text() else "").count("TAX =") == 1 and story.alongside() == [second]
}

const price_stub = "import functools\n\n\ndef price(name):\n    raise NotImplementedError\n"
const cached_price = price_stub.replace("def", "@functools.cache\ndef")
const load = "def load(names):\n    return \{}\n"

test "a decorator goes on the candidate's definition, though they've changed its first line" {
  above = each("import functools\n\n\n{load}\n\n", "import functools\nimport os\n\n\n")
  price = "def price(name: str) -> int:\n    return 1\n"
  story = passed_with(price_stub, cached_price, "{above}{price}")
  expect story.text() == "{above}@functools.cache\n{price}" and story.asides.is_empty()
}

test "a decorator goes alongside if the candidate has no definition for it" {
  mine = "import functools\nfrom prices import price\n\n\n{load}"
  story = passed_with(price_stub, cached_price, mine)
  expect story.text() == mine and story.alongside() == [cached_price]
}

const cart_class = "class Cart:\n    def total(self):\n        raise NotImplementedError\n"

test "a method's decorator goes on that method, and again after an old buffer" {
  above = "class Cart:\n    def add(self, n):\n        self.n = n\n\n"
  total = "    def total(self) -> int:\n        return 0\n"
  second = cart_class.replace("    def", "    @property\n    def")
  var story = passed_with(cart_class, second, "{above}{total}")
  expect story.text() == "{above}    @property\n{total}" and story.asides.is_empty()

  typed = "\n    def count(self):\n        return 1\n\n{total.replace("int", "float")}"
  story.save("{above}{typed}")
  expect story.text() == "{above}{typed.replace("    def total", "    @property\n    def total")}"
  expect story.asides.is_empty()
}

test "an attribute goes on the candidate's struct of that name" {
  (top, struct) = ("use std::fmt;\n\n", "struct Cart \{\n    n: u32,\n}\n")
  above = "{top}struct Line \{\n    k: u8,\n}\n\n"
  story = passed_with("{top}{struct}", "{top}#[derive(Debug)]\n{struct}", "{above}pub {struct}")
  expect story.text() == "{above}#[derive(Debug)]\npub {struct}" and story.asides.is_empty()
}

// There are so few lines, in one order, that the candidate's file often becomes a stage's version.
type Row = Int where 0 <= it <= 3
type Act = stage(toggles: List<Row>) | write(Row) | save_again | save_old_buffer(age: Row)

fn text_with(rows: Set<Int>) -> Text {
  rows.keys().sorted().map(row => "import m{row}\n").join("") + "main()\n"
}

test "a line that the candidate wrote stays, until they change the file into the newest version" (
  acts: List<Act>,
) {
  var staged = Set<Int>(), story = begun_with(text_with(staged)), written = Set<Text>()
  var buffers: List<(Text, Set<Text>)> = [(text_with(staged), Set())]
  for act in acts.first_items(12) {
    before = story.text() else ""
    var saved = copy before
    match act {
      :save_again => {}
      :stage(toggles) => for row in toggles.first_items(2) {
        if staged.has(row) { _ = staged.swap_remove(row) } else { staged.add(row) }
      }
      :write(row) => if not before.contains("m{row}") {
        saved = text_with(Set.of([0, 1, 2, 3].filter(n => n == row or before.contains("m{n}"))))
        written.add("import m{row}\n")
      }
      :save_old_buffer(age) => (saved, written) = buffers[max(buffers.size - 1 - age, 0)]
    }

    if saved != before and saved == text_with(staged) {
      (written, buffers) = (Set(), buffers.map(buffer => (buffer.0, Set<Text>())))
    }

    buffers.push((saved, written))
    if act is :stage(_) { story.unlock(text_with(staged)) } else { story.save(saved) }
    for line in written { expect (story.text() else "").contains(line) }
  }
}

test "an untouched buffer from any stage back leaves the file the exercise's" {
  texts = ["a\n", "a\nb\n", "a\nb\nc\n"]
  var story = begun_with(texts[0])
  for text in texts[1..] { story.unlock(text) }
  buffer = texts[each(0, 1)]
  for _ in 0..2 { story.save(buffer) }
  expect story.text() == texts[2]
  story.unlock("d\n")
  expect story.text() == "d\n" and story.asides.is_empty()
}

test "changing the file into the newest version hands it back" {
  var story = passed_with("a\n", "mine\na\nb\n", "mine\na\n")
  for text in ["mine\na\nb\ntyped\n", "mine\na\nb\n"] { story.save(text) }
  story.unlock("a\nb\n")
  expect story.text() == "a\nb\n" and story.asides.is_empty()
}

test "a fix that restores an earlier version stays, though a merge then gives a stage's version" {
  var story = passed_with(good_tax, bad_tax, good_tax)
  story.save(good_tax)
  for text in [good_tax, bad_tax] { story.unlock("import re\n{text}") }
  expect story.text() == "import re\n{good_tax}"
}

test "a method and a function below its class each go where they would go alone" {
  method = "\n    def tax(self):\n        raise NotImplementedError\n"
  receipt = "\n\ndef receipt(cart):\n    raise NotImplementedError\n"
  mine = "class Cart:\n    def total(self):\n        return 0\n"
  helper = each("", "\n\ndef helper():\n    return 1\n")
  var story = passed_with(cart_class, "{cart_class}{method}{receipt}", "{mine}{helper}")
  expect story.text() == "{mine}{method}{helper}{receipt}" and story.asides.is_empty()

  typed = mine.replace("0", "5")
  story.save("{typed}{helper}")
  expect story.text() == "{typed}{method}{helper}{receipt}" and story.asides.is_empty()
}
