// Finds the comments and strings that run over several lines, whose text isn't the file's code.
import ./comments { Comment }

// What a line starts inside. A string that begins its line, as a docstring does, is a `comment`.
pub type Context = code | comment | string

const quotes: List<Text> = [`"""`, "'''", "`"]

// A comment or a string that never ends is taken for code, since its mark was probably misread.
pub fn contexts(all_lines: [[u8]]) -> List<Context> {
  var found = List.filled(all_lines.size, Context.code), open: (Int, Str, Context)? = none
  for number, line in all_lines {
    if open is some((start, closer, context)) {
      if not has_unpaired(line, closer) { continue }
      found[start + 1..number + 1].fill(context)
      open = none
    } else if opened_by(line.trim()) is some((closer, context)) {
      open = (number, closer, context)
    }
  }

  found
}

pub fn starts_comment(text: [u8]) -> Bool {
  text.starts_with("//") or text.starts_with("/*") or text.starts_with("#")
}

// `#hide() {` is a private method, and `#main {` a rule of a style sheet.
pub fn is_comment(text: [u8]) -> Bool {
  is_header =
    text.strip_prefix("#")?.first() is some(first) and first.is_letter() and text.ends_with("\{")
  starts_comment(text) and not is_header
}

// Returns a line without its strings and its comment.
pub fn code_in(line: [u8]) -> List<u8> {
  var code = List<u8>(), quote: u8? = none, is_escaped = false
  for at, byte in line {
    if is_escaped or byte == '\\' {
      is_escaped = not is_escaped
    } else if quote is some(closer) {
      if byte == closer { quote = none }
    } else if Comment.outside_strings.starts(line[at..]) {
      break
    } else if byte is '"' | '\'' | '`' {
      if line[at + 1..].has(byte) { quote = byte }
    } else {
      code.push(byte)
    }
  }

  code
}

// Returns the mark that will close what this line leaves open.
fn opened_by(text: [u8]) -> (Str, Context)? {
  if text.starts_with("/*") and not text.contains("*/") { return ("*/", :comment) }
  if starts_comment(text) { return none }
  quote = try quotes.first_where(each => has_unpaired(text, each))
  (quote, if quote != "`" and text.starts_with(quote) { :comment } else { :string })
}

fn has_unpaired(line: [u8], mark: Str) -> Bool {
  line.contains(mark) and line.split_bytes(mark).size % 2 == 0
}

expect contexts(["/* a", "b */", "c"]) == [:code, :comment, :code]
expect contexts(["'''Doc", "'''", "x = '''", "'''"]) == [:code, :comment, :code, :string]
expect contexts(["a = `b`", "// `", "c = `", "d"]).all(context => context is :code)
