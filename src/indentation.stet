// Finds a file's step of indentation, and converts between the exercise's and the candidate's.
import ./comments { Comment }
import ./lines
import ./quoting
import ./rows

// What the candidate has done to the exercise's step. It's `unclear` unless each file has just one.
pub type Change = unchanged | changed(given: Margin, mine: Margin) | unclear

pub type Margin = List<u8> where it.all(byte => byte is ' ' | '\t')

const ends_mid_statement = ascii_set(",.\\+-*/&|=?")
const starts_mid_statement = ascii_set(",.+&|?:)]}")

pub fn compare(base_lines: [[u8]], my_lines: [[u8]]) -> Change {
  (given, mine) = (steps_of(base_lines), steps_of(my_lines))
  if given.size != 1 or mine.size != 1 { return :unclear }
  if given == mine { :unchanged } else { :changed(given[0], mine[0]) }
}

// Returns the candidate's file as it would be in the exercise's step, line for line.
pub fn Change.undo(self, my_lines: [[u8]], base_lines: [[u8]]) -> List<List<u8>> {
  claim result.map(line => line.trim()) == my_lines.map(line => line.trim())

  :changed(given, mine) = self else return my_lines.map(line => copy line)
  aligned = aligned_margins(base_lines)
  var undone = List<List<u8>>(), above = List<u8>()
  for number, line in my_lines {
    margin = aligned.get(above)?.get(line.trim()) else convert(lines.margin(line), mine, given)
    undone.push(with_margin(line, margin))
    if not lines.is_blank(line) { above = lines.key(undone[number]) }
  }

  undone
}

// Returns a version of the exercise's in the candidate's step, line for line. The inside of a
// string is left as it is, since its spaces are part of its value.
pub fn Change.apply(self, next_lines: [[u8]]) -> List<List<u8>> {
  claim result.size == next_lines.size
  claim every number, line in next_lines { is_same_row(result[number], line) }

  :changed(given, mine) = self else return next_lines.map(line => copy line)
  contexts = quoting.contexts(next_lines)
  List.filled_by(next_lines.size, number => {
    line = next_lines[number]
    if contexts[number] is :string { return copy line }
    with_margin(line, convert(lines.margin(line), given, mine))
  })
}

// Returns the lines with `to` in place of `from` at the start of their margins.
pub fn shift(some_lines: [List<u8>], from: [u8], to: [u8]) -> List<List<u8>> {
  claim result.size == some_lines.size
  claim every number, line in some_lines { is_same_row(result[number], line) }

  List.filled_by(some_lines.size, number => {
    line = some_lines[number]
    rest = lines.margin(line).strip_prefix(from) else return copy line
    if lines.is_blank(line) { copy line } else { with_margin(line, concat([to, rest])) }
  })
}

fn with_margin(line: [u8], margin: Margin) -> List<u8> {
  claim is_same_row(result, line)

  rest = line[lines.margin(line).size..]
  concat([margin, rest])
}

// Only the indentation differs.
pub spec fn is_same_row(converted: [u8], line: [u8]) -> Bool {
  converted.trim() == line.trim() and (rows.is_one_line(converted) or not rows.is_one_line(line))
}

// What's left over after the whole steps is kept, such as the space before a comment's `*`.
fn convert(margin: [u8], from: [u8], to: [u8]) -> Margin {
  require not from.is_empty()

  var rest = margin, converted = List<u8>()
  while rest.strip_prefix(from) is some(shorter) {
    converted.extend(to)
    rest = shorter
  }

  converted + rest
}

// Returns the different amounts by which a block is indented further than the one around it.
fn steps_of(all_lines: [[u8]]) -> List<List<u8>> {
  var steps = Set<List<u8>>(), levels = List<[u8]>(), above = "".bytes
  for number, context in quoting.contexts(all_lines) {
    (margin, text) = (lines.margin(all_lines[number]), all_lines[number].trim())
    is_comment = quoting.starts_comment(text)
    if context is not :code or text.is_empty() or (is_comment and margin.is_empty()) { continue }

    while levels.last() is some(level) and not margin.starts_with(level) { _ = levels.pop() }
    step = margin[(levels.last()?.size else 0)..]
    if not step.is_empty() {
      levels.push(margin)
      if not continues(above, text) { steps.add(step) }
    }

    if not is_comment { above = text }
  }

  steps.keys()
}

// A row that's inside a statement or a string may be lined up by hand, so its margin can't be
// converted back by steps. This returns each one's, by the row above it and its own text.
fn aligned_margins(all_lines: [[u8]]) -> Map<List<u8>, Map<List<u8>, Margin>> {
  var margins = Map<List<u8>, Map<List<u8>, Margin>>(), above = "".bytes
  for number, context in quoting.contexts(all_lines) {
    line = all_lines[number]
    if lines.is_blank(line) { continue }
    if context is not :code or continues(above, line.trim()) {
      // allow(slow-guard): a margin is only a few bytes long.
      margins.get_or_insert(above, Map())[line.trim()] = lines.margin(line)
    }

    above = lines.key(line)
  }

  margins
}

// Whether `text` carries on the statement in the row above it.
fn continues(above: [u8], text: [u8]) -> Bool {
  code = Comment.on_statement.cut_from(above)
  last = code.last() else return false
  if last is '{' | '[' | ':' { return false }
  ends_mid_statement.has(last)
    or starts_mid_statement.has(text[0])
    or code.count(byte => byte is '(' | '[' | '{') > code.count(byte => byte is ')' | ']' | '}')
}
