// These tests are about when a stage may change or remove a file's lines.
import ./cart
import ./story { begun_with, passed_with }

test "an old buffer of an unchanged file stays, and what replaced it goes alongside" {
  var story = begun_with("one\n")
  for text in ["two\n", "three\n"] { story.unlock(text) }
  mine = each("one\n", "two\n")
  story.save(mine)
  expect story.text() == mine and story.asides.map(aside => aside.stage) == [2]
}

test "an old buffer becomes just the stage's version, if that only adds lines" {
  second = each("a\n\nb\n", "a\nb\nc", "\0\na\nb\n")
  var story = passed_with("a\nb\n", second, "a\nb\n")
  story.save("a\nb\n")
  expect story.text() == second and story.asides.is_empty()
}

test "an untouched buffer from any stage back leaves the file the exercise's" {
  texts = ["a\n", "a\nb\n", "a\nb\nc\n"]
  var story = begun_with(texts[0])
  for text in texts[1..] { story.unlock(text) }
  buffer = texts[each(0, 1)]
  for _ in 0..2 { story.save(buffer) }
  expect story.text() == texts[2]
  story.unlock("d\n")
  expect story.text() == "d\n" and story.asides.is_empty()
}

test "a file that's been brought back to the stage's version is replaced by the next" {
  var story = passed_with(cart.first, cart.second, cart.first)
  story.save(cart.first)
  expect story.text() == cart.second
  story.unlock(cart.merged)
  expect story.text() == cart.merged and story.asides.is_empty()
}

test "changing the file into the newest version hands it back" {
  var story = passed_with("a\n", "mine\na\nb\n", "mine\na\n")
  for text in ["mine\na\nb\ntyped\n", "mine\na\nb\n"] { story.save(text) }
  story.unlock("a\nb\n")
  expect story.text() == "a\nb\n" and story.asides.is_empty()
}

test "a file that missed a stage is replaced, as it stands or once the stage's version is taken" {
  var story = begun_with("one\n")
  story.can_write = false
  story.unlock("two\n")
  story.can_write = true
  story.save(each("one\n", "two\n"))
  story.unlock("three\n")
  expect story.text() == "three\n" and story.asides.size == 1
}

const good_tax = "def tax(c):\n    return c // 10\n"
const bad_tax = "def tax(c):\n    return c // 100\n"
const fee = "\n\ndef fee(c):\n    return 0\n"

test "a fix that restores an earlier version stays, through the next stage too" {
  var story = passed_with(good_tax, bad_tax, good_tax)
  expect story.text() == bad_tax
  for _ in 0..2 {
    story.save(good_tax)
    expect story.text() == good_tax
    expect story.asides.map(aside => aside.contents) == [bad_tax.bytes]
  }

  story.unlock("{bad_tax}{fee}")
  expect story.text() == "{good_tax}{fee}" and story.asides.size == 1
}

test "a fix that restores an earlier version stays, though a merge then gives a stage's version" {
  var story = passed_with(good_tax, bad_tax, good_tax)
  story.save(good_tax)
  for text in [good_tax, bad_tax] { story.unlock("import re\n{text}") }
  expect story.text() == "import re\n{good_tax}"
}

test "a version that the candidate wrote before its stage gave it is their own" {
  var story = passed_with(bad_tax, good_tax, good_tax)
  story.unlock(bad_tax)
  expect story.text() == good_tax and story.asides.map(aside => aside.stage) == [2]
}

// What a stage does to the exercise's lines, or which version the candidate saves.
type Turn =
  | add_line
  | change_line(which: u8)
  | remove_line(which: u8)
  | restore(stage: u8)
  | type_into(stage: u8)

fn has_lines_of(text: Str, earlier: Str) -> Bool {
  earlier.lines().all(line => text.lines().has(line))
}

test "a save loses no line, and a stage takes lines only from the newest version" (
  turns: List<Turn>,
) {
  var rows: List<Text> = ["a = 0\n", "b = 0\n"], story = begun_with(rows.join(""))
  for count, turn in turns.first_items(12) {
    if turn is :restore(stage) | :type_into(stage) {
      version = story.files[Int(stage) % story.files.size].contents.utf8_lossy()
      mine = if turn is :restore(_) { version } else { "mine{count}\n{version}" }
      story.save(mine)
      expect has_lines_of(story.text() else "", mine)
      continue
    }

    (newest, mine) = (rows.join(""), story.text() else "")
    match turn {
      :change_line(at) => rows[Int(at) % rows.size] = "changed{count} = 1\n"
      :remove_line(at) if rows.size > 1 => _ = rows.remove(Int(at) % rows.size)
      else => rows.push("added{count} = 0\n")
    }

    story.unlock(rows.join(""))
    if mine != newest { expect has_lines_of(story.text() else "", mine) }
  }
}

// There are so few lines, in one order, that the candidate's file often becomes a stage's version.
type Row = Int where 0 <= it <= 3

type Act = stage(toggles: List<Row>) | write(Row) | save_again | save_old_buffer(age: Row)

fn text_with(rows: Set<Int>) -> Text {
  rows.keys().sorted().map(row => "import m{row}\n").join("") + "main()\n"
}

test "a line that the candidate wrote stays, until they change the file into the newest version" (
  acts: List<Act>,
) {
  var staged = Set<Int>(), story = begun_with(text_with(staged)), written = Set<Text>()
  var buffers: List<(Text, Set<Text>)> = [(text_with(staged), Set())]
  for act in acts.first_items(12) {
    before = story.text() else ""
    var saved = copy before
    match act {
      :save_again => {}
      :stage(toggles) => for row in toggles.first_items(2) {
        if staged.has(row) { _ = staged.swap_remove(row) } else { staged.add(row) }
      }
      :write(row) => if not before.contains("m{row}") {
        saved = text_with(Set.of([0, 1, 2, 3].filter(n => n == row or before.contains("m{n}"))))
        written.add("import m{row}\n")
      }
      :save_old_buffer(age) => (saved, written) = buffers[max(buffers.size - 1 - age, 0)]
    }

    if saved != before and saved == text_with(staged) {
      (written, buffers) = (Set(), buffers.map(buffer => (buffer.0, Set<Text>())))
    }

    buffers.push((saved, written))
    if act is :stage(_) { story.unlock(text_with(staged)) } else { story.save(saved) }
    for line in written { expect (story.text() else "").contains(line) }
  }
}
