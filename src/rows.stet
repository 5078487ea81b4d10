// The terms in which claims say that a text has some lines. Nothing here runs.
//
// A *row* is a line that isn't blank, without the whitespace at its ends, since an addition takes
// the candidate's indentation and line endings.
import ./lines

pub spec fn of_lines(all_lines: [[u8]]) -> [[u8]] {
  all_lines.map(line => line.trim()).filter(row => row.size > 0)
}

pub spec fn of_text(text: [u8]) -> [[u8]] { of_lines(lines.lines_of(text)) }

// `all` has the rows of `run`, in order and with none in between.
pub spec fn has_run(all: [[u8]], run: [[u8]]) -> Bool {
  any at in 0..=all.size - run.size { all[at..at + run.size] == run }
}

pub spec fn is_spacing(text: [u8]) -> Bool {
  every byte in text { byte is ' ' | '\t' | '\r' | '\n' | 12 }
}

// Only its last byte may be a line ending.
pub spec fn is_one_line(line: [u8]) -> Bool {
  every at in 0..line.size - 1 { line[at] != '\n' }
}

pub proof fn ignores_spacing_after(line: [u8], spacing: [u8]) {
  require is_spacing(spacing)
  claim (line + spacing).trim() == line.trim()
}

pub proof fn of_one_line(line: [u8]) {
  require is_one_line(line), line.size > 0
  claim lines.lines_of(line) == [line]

  if line.size > 1 { of_one_line(line[..line.size - 1]) }
}

pub proof fn of_joined(first: [u8], second: [u8]) {
  require lines.ends_line(first)
  claim of_text(first + second) == of_text(first) + of_text(second)

  lines.lines_of_joined(first, second)
}

pub proof fn of_line_added(text: [u8], bare: [u8], ending: [u8]) {
  require lines.ends_line(text), not bare.has('\n'), ending == ['\n'] or ending == ['\r', '\n']
  claim of_text(text + bare + ending) == of_text(text) + of_lines([bare])

  ignores_spacing_after(bare, ending)
  of_one_line(bare + ending)
  of_joined(text, bare + ending)
}
