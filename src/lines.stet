// Lines of a file, and the one operation by which a merge changes them: putting whole lines in
// between. Files are bytes, since a candidate's editor may use any encoding.
import ./rows

pub const byte_order_mark = "\u{feff}"

// Whether more lines can follow `text` without running into its last one.
pub fn is_whole(text: [u8]) -> Bool {
  claim result == ends_line(text)

  text.is_empty() or text[text.size - 1] == '\n'
}

// Splits a text into lines, each with its line ending.
pub fn split(text: [u8]) -> List<[u8]> {
  claim result == lines_of(text)
  claim every line in result { rows.is_one_line(line) }

  var lines = List<[u8]>(), start = 0
  for at, byte in text {
    invariant 0 <= start <= at and lines == lines_of(text[..start])
    invariant if at < text.size { ends_line(text[..start]) } else { start == at }

    if byte == '\n' or at == text.size - 1 {
      proof rows.of_one_line(text[start..at + 1])
      proof lines_of_joined(text[..start], text[start..at + 1])
      lines.push(text[start..at + 1])
      start = at + 1
    }
  }

  lines
}

// A line ends with LF or CR LF, unless it's the last.
pub fn without_ending(line: [u8]) -> [u8] {
  line.strip_suffix("\r\n") else line.strip_suffix("\n") else line
}

// What lines are compared by. Editors change line endings and trailing spaces unasked.
pub fn key(line: [u8]) -> [u8] {
  claim result.trim() == line.trim() and result.is_empty() == line.trim().is_empty()

  line.trim_end()
}

pub fn is_blank(line: [u8]) -> Bool { key(line).is_empty() }

pub fn indent(line: [u8]) -> Int { line.size - line.trim_start().size }

const margin_bytes = ascii_set(" \t")

// The spaces and tabs that a line starts with.
pub fn margin(line: [u8]) -> [u8] {
  claim line.starts_with(result) and rows.is_spacing(result)

  line[..line.skip(0, margin_bytes)]
}

// Whole lines, to be put at the byte offset `at`.
pub data Insertion { at: Size, text: List<u8> }

// Each insertion has to be at the start of a line, and they have to be in order.
pub fn insert(text: [u8], insertions: [Insertion]) -> List<u8> {
  require is_whole(text)
  claim keeps_lines(text, result)
  claim result.size == text.size + insertions.sum(insertion => insertion.text.size)
  claim has_insertions(result, insertions)

  var merged = List<u8>(), copied = 0
  for done, insertion in insertions {
    // What's merged so far has every line that was copied so far.
    invariant 0 <= copied <= text.size and keeps_lines(text[..copied], merged)

    at = insertion.at
    if not (copied <= at <= text.size and is_whole(text[..at]) and is_whole(insertion.text)) {
      panic("an insertion is out of order, or would break a line")
    }

    proof copying_keeps_lines(text[..copied], merged, text[copied..at])
    merged.extend(text[copied..at])
    proof adding_keeps_lines(text[..at], merged, insertion.text)
    proof insertions_stay(merged, insertions[..done], insertion.text)
    merged.extend(insertion.text)
    copied = at
  }

  proof copying_keeps_lines(text[..copied], merged, text[copied..])
  proof insertions_stay(merged, insertions, text[copied..])
  merged.extend(text[copied..])
  merged
}

// Returns the text with an ending on its last line.
pub fn finish(text: [u8], uses_crlf: Bool) -> List<u8> {
  claim is_finished_as(text, result) and ends_line(result)
  claim rows.of_text(result) == rows.of_text(text)

  if is_whole(text) { copy text } else if uses_crlf { text + ['\r', '\n'] } else { text + ['\n'] }
}

// Whether `after` is just `before` with more lines.
pub fn is_extended(before: [u8], after: [u8]) -> Bool {
  claim if result { loses_no_line(before, after) }

  whole = finish(before, after.contains("\r\n"))
  (wanted, all_lines) = (split(whole), split(after))
  var found = 0
  for done, line in all_lines {
    invariant 0 <= found <= wanted.size and is_subsequence(wanted[..found], all_lines[..done])

    if found < wanted.size and line == wanted[found] { found += 1 }
  }

  found == wanted.size
}

// `after` has every line of `before`. A last line with no ending may have been given one.
pub spec fn loses_no_line(before: [u8], after: [u8]) -> Bool {
  if ends_line(before) { return after == before or keeps_lines(before, after) }
  after == before
    or keeps_lines(before + ['\n'], after)
    or keeps_lines(before + ['\r', '\n'], after)
}

// The rows of each insertion are rows of `text`, together and in order.
pub spec fn has_insertions(text: [u8], insertions: [Insertion]) -> Bool {
  every insertion in insertions {
    rows.has_run(rows.of_text(text), rows.of_text(insertion.text))
  }
}

spec fn is_finished_as(text: [u8], finished: [u8]) -> Bool {
  if ends_line(text) { return finished == text }
  finished == text + ['\n'] or finished == text + ['\r', '\n']
}

// Every line of `before` is a line of `after`, byte for byte and in the same order.
spec fn keeps_lines(before: [u8], after: [u8]) -> Bool {
  is_subsequence(lines_of(before), lines_of(after))
}

pub spec fn ends_line(text: [u8]) -> Bool { text.size == 0 or text[text.size - 1] == '\n' }

pub spec fn lines_of(text: [u8]) -> [[u8]] {
  claim (result.size == 0) == (text.size == 0)

  byte = text.last() else return []
  start = text[..text.size - 1]
  lines = lines_of(start)
  if ends_line(start) { return lines + [[byte]] }
  lines[..lines.size - 1] + [lines[lines.size - 1] + [byte]]
}

spec fn is_subsequence(some_lines: [[u8]], all_lines: [[u8]]) -> Bool {
  wanted = some_lines.last() else return true
  line = all_lines.last() else return false
  earlier = all_lines[..all_lines.size - 1]
  is_subsequence(some_lines, earlier)
    or (line == wanted and is_subsequence(some_lines[..some_lines.size - 1], earlier))
}

pub proof fn lines_of_joined(first: [u8], second: [u8]) {
  require ends_line(first)
  claim lines_of(first + second) == lines_of(first) + lines_of(second)

  if second.size > 0 {
    start = second[..second.size - 1]
    lines_of_joined(first, start)
  }
}

proof fn subsequence_grows(some_lines: [[u8]], all_lines: [[u8]], more: [[u8]]) {
  require is_subsequence(some_lines, all_lines)
  claim is_subsequence(some_lines, all_lines + more)
  claim is_subsequence(some_lines + more, all_lines + more)

  if more.size > 0 {
    start = more[..more.size - 1]
    subsequence_grows(some_lines, all_lines, start)
  }
}

proof fn copying_keeps_lines(before: [u8], after: [u8], more: [u8]) {
  require ends_line(before), ends_line(after), keeps_lines(before, after)
  claim keeps_lines(before + more, after + more)

  lines_of_joined(before, more)
  subsequence_grows(lines_of(before), lines_of(after), lines_of(more))
}

proof fn adding_keeps_lines(before: [u8], after: [u8], more: [u8]) {
  require ends_line(after), keeps_lines(before, after)
  claim keeps_lines(before, after + more)

  lines_of_joined(after, more)
  subsequence_grows(lines_of(before), lines_of(after), lines_of(more))
}

proof fn insertions_stay(text: [u8], insertions: [Insertion], more: [u8]) {
  require ends_line(text), has_insertions(text, insertions)
  claim has_insertions(text + more, insertions)
  claim rows.has_run(rows.of_text(text + more), rows.of_text(more))

  rows.of_joined(text, more)
}
