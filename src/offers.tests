// These tests are about what happens when a save lacks a stage's additions.
import ./cart
import ./cart_js { method_stub, own_method, passed_cart_with, solved_start }
import ./forms { Form, Mention, file_of }
import ./story { Story, begun_with, passed_with }

// Old buffers.

// The candidate has added a line, and stage 2 has been merged.
fn merged_once() -> Story {
  var story = begun_with("a\n")
  story.save("mine\na\n")
  story.unlock("a\ndef b():\n")
  story
}

test "additions are merged again into an old buffer, with what was typed in it" {
  var story = merged_once()
  story.save("mine\nmore\na\n")
  expect story.text() == "mine\nmore\na\ndef b():\n" and story.asides.is_empty()
}

test "a buffer from two stages ago gets both back" {
  var story = merged_once()
  story.unlock("a\ndef b():\ndef c():\n")
  story.save("more\na\n")
  expect story.text() == "more\na\ndef b():\ndef c():\n" and story.asides.is_empty()
}

test "after three old buffers the additions go alongside, once" {
  var story = merged_once()
  for count in 1..=5 {
    story.save("mine\na\n")
    expect (story.text() == "mine\na\n") == (count > 3)
    expect story.asides.size == if count > 3 { 1 } else { 0 }
  }

  expect story.asides[0].note.ends_with("  + def b():\n")
}

test "additions that the candidate has worked on, and that then go missing, go alongside" {
  var story = merged_once()
  story.save("mine\na\ndef b():\n  done\n")
  story.save("mine\na\n")
  expect story.text() == "mine\na\n" and story.asides.map(aside => aside.is_repeat) == [true]
}

const own_class = "class Cart:\n    def total(self):\n        return 0\n"
const tax = "\n    def tax(self):\n        raise NotImplementedError\n"
const receipt = "\n\ndef receipt(cart):\n    raise NotImplementedError\n"

fn given_tax_and_receipt() -> Story {
  story = passed_with(cart.in_class, "{cart.in_class}{tax}{receipt}", own_class)
  expect story.text() == "{own_class}{tax}{receipt}"
  story
}

test "additions that were merged as two parts are both merged again" {
  var story = given_tax_and_receipt()
  story.save("# mine\n{own_class}")
  expect story.text() == "# mine\n{own_class}{tax}{receipt}" and story.asides.is_empty()
}

test "a first save that has just one of two parts stays as it is, with one note" {
  var story = given_tax_and_receipt()
  for mine in ["{own_class}{tax}", "# mine\n{own_class}{tax}"] {
    story.save(mine)
    expect story.text() == mine and story.asides.size == 1
  }
}

test "a first save may edit some of what was added" {
  added = "Write total.\nWrite discount.\n  limit = 0\n"
  var story = passed_with("a\n", "a\n{added}", "mine\na\n")
  mine = "mine\na\n{each(added.replace("Write total", "Done"), added.replace("0", "5"))}"
  story.save(mine)
  expect story.text() == mine and story.asides.is_empty()
}

test "an added statement is missed though the old buffer has one that's like it" {
  (added, typed) = each(
    ("  assert coupon([], 5) == 0\n", "  assert coupon(items, 10) == 809\n"),
    ("  if (percent < 0) \{\n    return 0;\n  }\n", "  if (!items) \{\n    return 0;\n  }\n"),
  )

  var story = passed_with("a:\n  x\n", "a:\n  x\n{added}", "mine\na:\n  x\n")
  mine = "mine\na:\n  x\n{typed}"
  story.save(mine)
  expect story.text() == mine and story.asides.map(aside => aside.stage) == [1]
}

test "an unseen statement comes back or goes alongside, whatever others are typed" (
  added: Mention,
  typings: List<Mention>,
) {
  (start, end) = ("function total() \{\n  start();\n", "  finish();\n}\n")
  statement = added.of("log", "stage")
  var story = passed_with("{start}{end}", "{start}{statement}{end}", "// mine\n{start}{end}")
  typed = typings.first_items(3).map(mention => mention.of("log", "own")).join("")
  story.save("// mine\n{start}{typed}{end}")
  times = (story.text() else "").count(statement)
  expect times + story.asides.count(aside => aside.note.contains("log(stage")) == 1
}

// Definitions that haven't been seen.

const total_stub = "function total(items) \{\n  return 0;\n}\n"
const discount_stub = "\nfunction discount(items, percent) \{\n  return 0;\n}\n"
const solved = "function total(items) \{\n  return sum(items);\n}\n"

fn given_discount() -> Story {
  passed_with(total_stub, "{total_stub}{discount_stub}", solved)
}

test "a stub is merged again into an old buffer that has lines like its own" {
  var story = given_discount()
  guarded =
    "function total(items) \{\n  if (!items) \{\n    return 0;\n  }\n  return sum(items);\n}\n"
  story.save(guarded)
  expect story.text() == "{guarded}{discount_stub}" and story.asides.is_empty()
  expect story.happenings.last() == :merged_again("a.py")
}

test "a stub that may have been renamed is merged again" {
  var story = given_discount()
  mine = "{solved}\nfunction tax(items) \{\n  return 0;\n}\n"
  story.save(mine)
  expect story.text() == "{mine}{discount_stub}" and story.asides.is_empty()
}

test "a stub isn't offered again once the candidate has defined its name" {
  var story = given_discount()
  mine = "{solved}\nfunction discount(items, p) \{\n  return total(items) * p;\n}\n"
  story.save(mine)
  expect story.text() == mine and story.asides.is_empty()
}

test "a stub isn't merged again over a method that was written in an old buffer" {
  var story = passed_cart_with("{solved_start}}\n")
  expect story.text() == "{solved_start}{method_stub}}\n"
  story.save(own_method)
  expect story.text() == own_method
}

test "a placeholder may be filled in with a function" {
  var story = passed_with("a\n", "a\ndiscount = None\n", "mine\na\n")
  story.save("mine\na\ndef discount(p):\n  return p\n")
  expect story.text() == "mine\na\ndef discount(p):\n  return p\n" and story.asides.is_empty()
}

test "what came with a missing stub isn't doubled" {
  added = "\nuse(prices);\nuse(rates);\n{discount_stub}"
  var story = passed_with(total_stub, "{total_stub}{added}", solved)
  mine = "{solved}{added.replace("discount", "rebate")}"
  story.save(mine)
  expect story.text() == mine and story.asides.map(aside => aside.is_repeat) == [true]
}

test "any kind of definition is missed, though the old buffer has the rest of its lines" {
  added = each(
    "\nclass Coupon:\n  def apply(self):\n    return 0\n",
    "\nconst RATES = \{\n  tea: 0,\n};\n",
    "\ndef total(tax):\n  x = 1\n  return 0\n",
    "\nclass Coupon:\n  def a():\n    pass\n  def b():\n    pass\n",
  )

  first = "def total():\n  pass\n"
  var story = passed_with(first, "{first}{added}", "def total():\n  mine\n")
  story.save(
    "def total():\n  mine\n{added.replace("Coupon", "Mine").replace("RATES", "MINE").replace("total", "mine")}"
  )
  expect (story.text() else "").ends_with(added) or story.asides.size == 1
}

test "a stub that a stage brought out of a comment is missed" {
  hidden = "{total_stub}/*{discount_stub}*/\n"
  var story = begun_with(hidden)
  story.unlock("{total_stub}{discount_stub}")
  story.save("// typed\n{hidden}")
  expect story.asides.map(aside => aside.contents) == ["{total_stub}{discount_stub}".bytes]
}

test "a stub that the old buffer has only in a comment is missed, though the rest is merged again" {
  var story = passed_with(total_stub, "use(prices);\n\n{total_stub}{discount_stub}", solved)
  mine = "{solved}/*{discount_stub}*/\n"
  story.save(mine)
  expect story.text() == "use(prices);\n\n{mine}"
  expect story.asides.map(aside => aside.stage) == [1]
}

test "a method is missed though the old buffer has another class with one of that name" {
  var story = passed_cart_with("{solved_start}}\n")
  mine = "{solved_start}}\n\nclass Item \{\n  discount(p) \{\n    return p;\n  }\n}\n"
  story.save(mine)
  expect story.text() == mine and story.asides.map(aside => aside.stage) == [1]
}

// What the candidate types into an old buffer. Most of it looks like the stubs.
type Typing = mention(Mention) | local_variable | other_function(Form) | own_version(Form)

test "each unseen stub comes back or goes alongside, whatever else is typed" (
  form: Form,
  is_in_class: Bool,
  has_two_stubs: Bool,
  typings: List<Typing>,
) {
  names: List<Str> = if has_two_stubs { ["discount", "receipt"] } else { ["discount"] }
  stubs = names.map(name => form.define(name, "stub_{name}", "return 0;"))
  total = form.define("total", "items", "return 0;")
  var story = passed_with(
    file_of([total], is_in_class),
    file_of([total] + stubs, is_in_class),
    file_of([form.define("total", "items", "return 5;")], is_in_class),
  )

  var body = "", others = List<Text>(), has_own = false
  for index, typing in typings.first_items(4) {
    match typing {
      :mention(mention) => body += mention.of("discount")
      :local_variable => body += "  const discount = 0;\n"
      :other_function(own) => others.push(own.define("other{index}", "x", "return 0;"))
      :own_version(own) => {
        others.push(own.define("discount", "p", "return p;"))

        // At the top level, a method with a receiver and a plain function are different things.
        if is_in_class or (own is :receiver) == (form is :receiver) { has_own = true }
      }
    }
  }

  mine = file_of([form.define("total", "items", "\n{body}  return 5;")] + others, is_in_class)
  story.save(mine)
  for name in names {
    times = (story.text() else "").count("stub_{name}")
    notes = story.asides.count(aside => aside.note.contains("stub_{name}"))
    if has_own and name == "discount" { expect times == 0 } else { expect times + notes == 1 }
  }

  if has_own and not has_two_stubs { expect story.text() == mine and story.asides.is_empty() }
}

table Scope | opener: Str {
  cart      | "class Cart \{\n"
  item      | "class Item \{\n"
  function  | "function helper() \{\n"
  top_level | ""
}

// A file that defines `discount` in some of the scopes, with each of these parameters.
fn scoped_file(form: Form, discounts: [(Scope, Str)]) -> Text {
  Scope.all
    .map(scope => {
      members = [Form.keyword.define("in_{scope.name}", "", "work();")]
        + discounts.filter_map(((at, parameter)) => {
          if at == scope { form.define("discount", parameter, "return 0;") } else { none }
        })

      text = members.join("\n")
      if scope is :top_level { text } else { "{scope.opener}{forms.indented(text, "  ")}}\n" }
    })
    .join("\n")
}

test "only a definition in the stub's own scope stands in for it" {
  form = each(Form.all.filter(each => each is not :receiver))
  (added, own) = (each(Scope.cart, Scope.top_level), each(Scope.all))
  given: List<(Scope, Str)> = if each(false, true) { [(:item, "given")] } else { [] }
  first = scoped_file(form, given)
  var story = passed_with(first, scoped_file(form, given + [(added, "stub")]), "// mine\n{first}")
  expect (story.text() else "").contains("stub") and story.asides.is_empty()

  story.save("// mine\n{scoped_file(form, given + [(own, "own")])}")
  times = (story.text() else "").count("stub") + story.asides.size
  expect times == if own == added { 0 } else { 1 }
}

// Additions that a later stage changes or takes away.

// Whether a line starts like this in the file, or in a version that went alongside.
fn Story.offers_definition(self, start: Str) -> Bool {
  texts = @asides.map(aside => aside.contents.utf8_lossy()) + [@text() else ""]
  texts.any(text => text.lines().any(line => line.starts_with(start)))
}

test "a stub that a later stage renames doesn't come back" {
  var story = begun_with(total_stub)
  story.unlock("{total_stub}{discount_stub}")
  renamed = "{total_stub}{discount_stub.replace("discount", "rebate")}"
  story.unlock(renamed)
  story.save("// typed\n{renamed}")
  expect story.text() == "// typed\n{renamed}" and story.asides.is_empty()
}

test "a stub is still merged again after a later stage has taken away another" {
  var story = begun_with(total_stub)
  story.unlock("function old() \{\n  gone;\n}\n\n{total_stub}{discount_stub}")
  story.unlock("{total_stub}{discount_stub}")
  story.save(solved)
  expect (story.text() else "").ends_with("{solved}{discount_stub}")
}

test "a stub is still missed after a later stage has taken away some lines that came with it" {
  kept = "use(prices);\n\n{total_stub}{discount_stub}"
  var story = begun_with(total_stub)
  story.unlock("use(prices);\nuse(rates);\nuse(coupons);\n\n{total_stub}{discount_stub}")
  story.unlock(kept)
  expect story.text() == kept and story.asides.is_empty()

  story.save(solved)
  expect (story.text() else "").ends_with("{solved}{discount_stub}")
}

test "a stub is missed though a later stage has changed its parameters" {
  second = "{total_stub}{discount_stub}"
  var story = begun_with(total_stub)
  story.unlock(second)
  story.unlock(second.replace("percent", "percent, limit"))
  story.save("{solved}\n// function discount(items, percent, limit) \{\n")
  expect story.offers_definition("function discount(")
}

test "a method isn't missed once a later stage has moved it to another class" {
  var story = begun_with(scoped_file(:bare, []))
  for scope in [Scope.cart, Scope.item] { story.unlock(scoped_file(:bare, [(scope, "p")])) }
  story.save("// typed\n{story.text() else ""}")
  expect story.asides.is_empty()
}

// What a stage does to a file that the candidate hasn't touched.
type Revision =
  | add_stub
  | add_calls
  | drop_call(which: u8)
  | drop_stub(which: u8)
  | widen(which: u8)

test "a buffer from any stage back gets every stub that the exercise still has" (
  stages: List<List<Revision>>,
  buffer_stage: u8,
) {
  var calls = List<Text>(), stubs = List<Text>(), count = 0
  var texts: List<Text> = [total_stub], story = begun_with(total_stub)
  for revisions in stages.first_items(5) {
    for revision in revisions.first_items(4) {
      count += 1
      match revision {
        :add_stub => stubs.push(discount_stub.replace("discount", "f{count}"))
        :add_calls => for name in ["a", "b", "c"] { calls.push("use({name}{count});\n") }
        :drop_call(at) => if calls.size > 0 { _ = calls.remove(Int(at) % calls.size) }
        :drop_stub(at) => if stubs.size > 0 { _ = stubs.remove(Int(at) % stubs.size) }
        :widen(at) => if stubs.size > 0 {
          edit stub = stubs[Int(at) % stubs.size]
          stub = stub.replace(")", ", p{count})")
        }
      }
    }

    texts.push("{calls.join("")}{total_stub}{stubs.join("")}")
    story.unlock(texts[texts.size - 1])
    expect story.text() == texts.last() and story.asides.is_empty()
  }

  story.save(texts[Int(buffer_stage) % texts.size].replace(total_stub, solved))
  for stub in stubs { expect story.offers_definition("{stub.trim().cut('(').0}(") }
}

// The one note for the latest stage's definitions.

test "a stub that has been seen may be renamed or removed, at the cost of a note" {
  both = "{discount_stub}{discount_stub.replace("discount", "receipt")}"
  var story = passed_with(total_stub, "{total_stub}{both}", solved)
  story.save("// typed\n{solved}{both}")
  mine = "{solved}{each(both.replace("discount", "rebate"), Text(discount_stub))}"
  story.save(mine)
  expect story.text() == mine and story.asides.map(aside => aside.stage) == [1]
}

test "a class may be renamed once its new method has been seen, at the cost of a note" {
  var story = passed_cart_with("{solved_start}}\n")
  story.save("// typed\n{solved_start}{method_stub}}\n")
  mine = own_method.replace("Cart", "Basket")
  story.save(mine)
  expect story.text() == mine and story.asides.map(aside => aside.stage) == [1]
}

test "a stub that's lost after a formatter's save goes alongside, once" {
  var story = given_discount()
  story.save("'use strict';\n{solved}{discount_stub}")
  guarded =
    "function total(items) \{\n  if (!items) \{\n    return 0;\n  }\n  return sum(items);\n}\n"
  for mine in [guarded, "// typed\n{guarded}", solved] {
    story.save(mine)
    expect story.text() == mine
    expect story.asides.map(aside => aside.contents) == ["{total_stub}{discount_stub}".bytes]
  }

  expect story.asides[0].note.contains("+ function discount(items, percent) \{\n")
}

test "a stub that has been seen may be renamed with no note once a later stage changes the file" {
  var story = given_discount()
  story.save("// typed\n{solved}{discount_stub}")
  story.unlock("{total_stub}{discount_stub}\nfunction receipt() \{\n}\n")
  story.save((story.text() else "").replace("discount", "rebate"))
  expect story.asides.is_empty()
}

test "a file that's deleted and comes back gets its unseen stub again, after one note" {
  var story = given_discount()
  for _ in 0..2 {
    story.delete()
    story.save(solved)
    expect story.text() == "{solved}{discount_stub}" and story.asides.size == 1
  }
}

test "a note about something else doesn't stand for one about a stub" {
  var story =
    passed_with("V = 1\n{total_stub}", "V = 2\n{total_stub}{discount_stub}", "V = 1\n{solved}")
  story.save("// typed\nV = 1\n{solved}{discount_stub}")
  story.delete()
  expect story.asides.map(aside => aside.is_repeat) == [false, true]
}

// What a save has in place of the stub.
type Outcome = as_given | filled_in | renamed | elsewhere | removed | no_file

test "a stub that's gone brings just one note, however it goes and whatever came before" (
  form: Form,
  is_in_class: Bool,
  saves: List<Outcome>,
) {
  total = form.define("total", "items", "return 0;")
  stub = form.define("discount", "staged", "return 0;")
  (first, second) = (file_of([total], is_in_class), file_of([total, stub], is_in_class))
  var story = passed_with(first, second, "// mine\n{first}"), has_gone = false
  for count, outcome in saves.first_items(8) {
    members: List<Text> = match outcome {
      :as_given => [total, stub]
      :filled_in => [total, form.define("discount", "staged, limit", "return limit;")]
      :renamed => [total, form.define("rebate", "own", "return 0;")]
      :elsewhere | :removed | :no_file => [total]
    }

    var mine = "// {count}\n{file_of(members, is_in_class)}"
    if outcome is :elsewhere { mine += "\nclass Item \{\n  discount(own) \{\n  }\n}\n" }
    if outcome is :no_file { story.delete() } else { story.save(mine) }
    if not (story.text() else "").contains("staged") { has_gone = true }
    expect story.asides.map(aside => aside.contents.utf8_lossy())
      == if has_gone { [second] } else { List<Text>() }
  }
}

// Offers that an older build saved. A record's version is written only inside a type that's saved.

data SavedOffer { offer: Offer }
data SavedOfferV1 { offer: OfferV1 }

SavedOffer is Bytes { is_saved = true }
SavedOfferV1 is Bytes { is_saved = true }

test "an older build's standing and flag are read as one standing" {
  (standing, is_noted, wanted) = each(
    (StandingV1.unseen, false, Standing.unseen),
    (StandingV1.unseen, true, Standing.unseen_but_noted),
    (StandingV1.seen, false, Standing.known),
    (StandingV1.seen, true, Standing.closed),
    (StandingV1.alongside, false, Standing.alongside),
    (StandingV1.alongside, true, Standing.closed),
  )

  older = OfferV1 { stage: 1, before: "a", after: "b", standing, repeats: 2, is_noted }
  expect bytes.try_decode<SavedOffer>(bytes.encode(SavedOfferV1 { offer: older }))?.offer
    == Offer { stage: 1, before: "a", after: "b", standing: wanted, repeats: 2 }
}
