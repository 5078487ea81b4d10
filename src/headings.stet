// Finds what a line or a run of lines can be recognized by once it's been edited. A *heading* is
// the start of a line, which `def total(cart)` still has once it's `def total(cart, tax)`. It suits
// any text, and so says only that two lines start alike. definitions.stet says what they define.
import ./definitions
import ./lines
import ./words { Word }

const openers = ascii_set("(=")

// Returns the line's heading, such as `def total` or `TAX`, if it has one.
pub fn of_line(line: [u8]) -> [u8]? {
  at = try line.find_in(openers)
  name = line[..at].trim()

  // One word before a parenthesis is a call.
  words_needed = if line[at] == '=' { 1 } else { 2 }
  if word_count(name) >= words_needed { name } else { none }
}

// One of the rows that identify a run of added lines. `start` is its heading, or else all of it.
pub type Mark { pub readonly start: [u8], row: [u8] }

// What has to match for a line to be this one, and not just like it. A definition is the same one
// with other parameters, but a call or a statement isn't.
pub fn Mark.exact(self) -> [u8] {
  if is_call(@start, @row) { @row } else { @start }
}

// Returns what identifies a run of added lines: its outermost rows with headings, or if it has
// none, those of several words. Those that are `known` already identify nothing.
pub fn marks_of(block: [[u8]], known: Set<List<u8>>) -> List<Mark> {
  rows = outermost(block).map(row => row.trim())
  headed = rows.filter_map(row => {
    start = try of_line(row)
    if known.has(start) { none } else { Mark { start, row } }
  })

  if not headed.is_empty() { return headed }
  rows
    .filter(row => word_count(row) >= 2 and not known.has(row))
    .map(row => Mark { start: row, row })
}

// Returns the rows that are indented least.
pub fn outermost(block: [[u8]]) -> List<[u8]> {
  rows = block.filter(line => not lines.is_blank(line))
  indent = rows.map(row => lines.indent(row)).min() else return []
  rows.filter(row => lines.indent(row) == indent)
}

// Returns everything that `marks_of` could find in these lines.
pub fn all_in(text_lines: [[u8]]) -> Set<List<u8>> {
  var found = Set<List<u8>>()
  for line in text_lines {
    found.add(line.trim())
    if of_line(line) is some(name) { found.add(name) }
  }

  found
}

fn is_call(heading: [u8], row: [u8]) -> Bool {
  if heading.cut_last(' ') is (start, some(_)) { return definitions.is_mention(start) }
  row[heading.size..].starts_with("(")
}

pub fn word_count(text: [u8]) -> Int {
  var count = 0
  for at, byte in text {
    if Word.plain.has(byte) and (at == 0 or not Word.plain.has(text[at - 1])) { count += 1 }
  }

  count
}

expect of_line("  def total(cart):\n") == "def total".bytes
expect of_line("TAX = f(1)") == "TAX".bytes
expect of_line("print(x)") is none

test "a block is known by its outermost headings, and a call exactly by its whole row" {
  (block, start, exact) = each(
    ("# Sums up\ndef total():\n  x = 1\n", "def total", "def total"),
    ("import re\n}\n", "import re", "import re"),
    ("  return total(1)\n", "return total", "return total(1)"),
  )

  expect marks_of(lines.split(block), Set()) is [mark]
    and mark.start == start
    and mark.exact() == exact
}
