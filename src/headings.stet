// Finds what a line or a run of lines can be recognized by once it's been edited. A *heading* is
// the start of a line, which `def total(cart)` still has once it's `def total(cart, tax)`. It suits
// any text, and so says only that two lines start alike. definitions.stet says what they define.
import ./definitions
import ./lines

const word_bytes = ascii_set_where(c => c is 'a'..='z' | 'A'..='Z' | '0'..='9' | '_')
const openers = ascii_set("(=")

// Returns the line's heading, such as `def total` or `TAX`, if it has one.
pub fn of_line(line: [u8]) -> [u8]? {
  at = try line.find_in(openers)
  name = line[..at].trim()

  // One word before a parenthesis is a call.
  words_needed = if line[at] == '=' { 1 } else { 2 }
  if word_count(name) >= words_needed { name } else { none }
}

// Returns what identifies a run of added lines: its outermost headings, or if it has none, its
// outermost lines of several words. Those that are `known` already identify nothing. With
// `keeps_calls_whole`, a call or a statement is identified by its whole line, and not by its start.
pub fn of_block(
  block: [[u8]],
  known: Set<List<u8>>,
  keeps_calls_whole: Bool = false,
) -> List<[u8]> {
  rows = outermost(block)
  defined = rows.filter_map(row => {
    name = try of_line(row)
    if known.has(name) { return none }
    if keeps_calls_whole and is_call(name, row) { row.trim() } else { name }
  })

  if not defined.is_empty() { return defined }
  rows.map(row => row.trim()).filter(row => word_count(row) >= 2 and not known.has(row))
}

// Returns the rows that are indented least.
pub fn outermost(block: [[u8]]) -> List<[u8]> {
  rows = block.filter(line => not lines.is_blank(line))
  indent = rows.map(row => lines.indent(row)).min() else return []
  rows.filter(row => lines.indent(row) == indent)
}

// Returns everything that `of_block` could find in these lines.
pub fn all_in(text_lines: [[u8]]) -> Set<List<u8>> {
  var found = Set<List<u8>>()
  for line in text_lines {
    found.add(line.trim())
    if of_line(line) is some(name) { found.add(name) }
  }

  found
}

fn is_call(heading: [u8], row: [u8]) -> Bool {
  if heading.cut_last(' ') is (start, some(_)) { return definitions.is_mention(start) }
  row.trim_start()[heading.size..].starts_with("(")
}

pub fn word_count(text: [u8]) -> Int {
  var count = 0
  for at, byte in text {
    if word_bytes.has(byte) and (at == 0 or not word_bytes.has(text[at - 1])) { count += 1 }
  }

  count
}

expect of_line("  def total(cart):\n") == "def total".bytes
expect of_line("TAX = f(1)") == "TAX".bytes
expect of_line("print(x)") is none
expect of_block(lines.split("# Sums up\ndef total():\n  x = 1\n"), Set()) == ["def total".bytes]
expect of_block(lines.split("import re\n}\n"), Set()) == ["import re".bytes]
