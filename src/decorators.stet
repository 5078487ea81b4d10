// Finds a file's decorators and attributes, which start with `@` or `#[`, and what each is on.
import ./lines
import ./quoting { Context }
import ./words { Word }

// Its lines are those in `start..end`. Any comment directly above it begins at `lead`.
pub data Decorator { lead: Int, start: Int, end: Int }

// The decorators that are on the line `subject`, from the top down.
pub data Stack { decorators: List<Decorator>, subject: Int }

// The lines after its first, as far as the subject.
pub fn Stack.later_lines(self) -> List<Int> {
  first = @decorators[0].start
  List.filled_by(@subject - first, offset => first + 1 + offset)
}

pub fn stacks(all_lines: [[u8]]) -> List<Stack> {
  contexts = quoting.contexts(all_lines)
  var found = List<Stack>(), open = List<Decorator>(), lead: Int? = none
  for number, line in all_lines {
    if contexts[number] is not :code or number < (open.last()?.end else 0) { continue }
    text = line.trim()
    if text.is_empty() {
      lead = none
    } else if quoting.is_comment(text) and not text.starts_with("#[") {
      lead = lead else number
    } else {
      if open.last() is some(last) and lines.indent(all_lines[last.start]) != lines.indent(line) {
        open.clear()
      }

      if size_of(all_lines[number..], contexts[number..]) is some(size) {
        open.push(Decorator { lead: lead else number, start: number, end: number + size })
      } else if not open.is_empty() {
        found.push(Stack { decorators: replace(edit open, []), subject: number })
      }

      lead = none
    }
  }

  found
}

// Returns how many lines the decorator at the start of `source` has, or none if there isn't one.
fn size_of(source: [[u8]], contexts: [Context]) -> Int? {
  first = source[0].trim()
  if not first.starts_with("@") and not first.starts_with("#[") { return none }
  if (try brackets_left_open(first)) == 0 { return 1 }

  // Its arguments are indented further, and the bracket that closes them needn't be.
  var last = 0
  for number in 1..source.size {
    text = source[number].trim()
    if text.is_empty() or (contexts[number] is :code and quoting.is_comment(text)) { continue }
    is_deeper =
      contexts[number] is not :code or lines.indent(source[number]) > lines.indent(source[0])
    if not is_deeper and text[0] is not ')' | ']' | '}' { break }
    last = number
  }

  // A `//` that divides is taken for a comment, so the line's very end counts too.
  endings = [quoting.code_in(source[last]).trim().last(), source[last].trim().last()]
  if endings.any(ending => ending is some(')' | ']')) { last + 1 } else { none }
}

// Returns none if the line has more than decorators, as `@count = 0` and `@Inject Cart cart;` do.
fn brackets_left_open(text: [u8]) -> Int? {
  var depth = 0, is_in_name = false
  code = quoting.code_in(text)
  for at, byte in code {
    if byte is '(' | '[' or (byte == '{' and depth > 0) {
      depth += 1
    } else if depth > 0 {
      if byte is ')' | ']' | '}' { depth -= 1 }
    } else if quoting.starts_comment(code[at..]) and not code[at..].starts_with("#[") {
      break
    } else if byte is '@' | '#' or byte.is_space() {
      is_in_name = byte == '@'
    } else if not (is_in_name and Word.decorator.has(byte)) {
      return none
    }
  }

  depth
}
