// Finds the places that are in the middle of a statement, though the indentation doesn't show it.
// It's a guess that has to suit any language, so it's only used to rule places out.
import ./lines
import ./quoting
import ./words { Word }

const later_clauses: List<Text> = [
  "catch", "done", "elif", "else", "elsif", "end", "ensure", "esac", "except", "fi", "finally",
  "rescue",
]

// These only work at the top of a file.
const preambles: List<Text> = ["#!", "from __future__ ", `"use strict"`, "'use strict'"]

// For the place above each line, and the one below the last, returns the greatest indent of any
// statement that it's in the middle of. Only what's indented further can go there.
pub fn unfinished(all_lines: [[u8]]) -> List<Int?> {
  var code = List<Int>()
  for number, context in quoting.contexts(all_lines) {
    text = all_lines[number].trim()
    if context is :code and not text.is_empty() and not quoting.is_comment(text) {
      code.push(number)
    }
  }

  var indents = in_brackets(all_lines, code)
  for index in 1..code.size {
    (above, below) = (code[index - 1], code[index])
    if joined_at(all_lines[above], all_lines[below]) is some(indent) {
      raise(edit indents[above + 1..below + 1], indent)
    }
  }

  if all_lines.find_last_where(line => preambles.any(each => line.starts_with(each)))
      is some(last) {
    raise(edit indents[..last + 1], 0)
  }

  indents
}

fn raise(edit indents: [Int?], least: Int) {
  for edit indent in indents { indent = max(indent else 0, least) }
}

// If two rows of code belong to one statement, returns its indent.
fn joined_at(above: [u8], below: [u8]) -> Int? {
  if lines.key(above).ends_with("\\") { return Int.max_value() }
  if is_later_clause(below.trim()) or is_brace_of(above, below) {
    lines.indent(below)
  } else {
    none
  }
}

fn is_later_clause(text: [u8]) -> Bool {
  end = Word.keyword.size_at_start(text)
  later_clauses.any(word => word.bytes == text[..end])
    and not text[end..].trim_start().starts_with("=")
}

// Whether `below` opens the block that `above` is the header of.
fn is_brace_of(above: [u8], below: [u8]) -> Bool {
  below.trim() == "\{" and above.trim().last() is some(last) and not ",;[\{}".has(last)
}

// `start` is the first line of the statement that it's in.
data Bracket { closer: u8, line: Int, start: Int }

// Only brackets that pair up count, since one that doesn't was probably misread.
fn in_brackets(all_lines: [[u8]], code: [Int]) -> List<Int?> {
  var indents = List<Int?>.filled(all_lines.size + 1, none), open = List<Bracket>()
  for line in code {
    var start = line
    for mark in quoting.code_in(all_lines[line]).filter(byte => "()[]\{}".has(byte)) {
      if "([\{".find(mark) is some(kind) {
        open.push(Bracket { closer: ")]}"[kind], line, start })
      } else if open.pop() is some(pair) and pair.closer == mark {
        start = pair.start
        raise(edit indents[pair.line + 1..line + 1], lines.indent(all_lines[start]))
      } else {
        open.clear()
      }
    }
  }

  indents
}
