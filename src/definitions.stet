// Finds the names that a source file defines, in the forms that NOTES.md lists. Where a heading
// only says that two lines start alike, this tells a definition from a use of the same name.
import ./comments { Comment }
import ./lines
import ./quoting
import ./words { Word }

// A `value` is a variable, or a function that's declared with no body.
pub type Kind = function | class | value

pub data Name { text: List<u8>, kind: Kind }

// `parent` is the line that opens the block which it's in, and `owner` is its class or receiver.
pub data Definition { name: Name, parent: Int?, owner: List<u8> }

const function_words = word_set("def fn fun func function function* proc sub")
const class_words = word_set("class enum interface struct trait type")
const after_class_name = word_set("extends implements interface struct")

// `if (…) {` has the shape of a method. Some other such words may name one, as in `match(text) {`.
const never_names =
  word_set("catch elseif for foreach func function if return switch synchronized while")

const statement_words = word_set("""
    and assert await case defer do echo elif else except for go guard if in lock match new not or
    print raise return throw try unless until using when while with yield
    """)

const type_marks = ascii_set(" \t_$.:*&<>[],?@|")

// Returns what each line defines. A variable counts only at the top level or directly in a class.
pub fn of_lines(all_lines: [[u8]]) -> List<Definition?> {
  contexts = quoting.contexts(all_lines)
  var found = List<Definition?>.filled(all_lines.size, none), open = List<Int>()
  for number, line in all_lines {
    text = (line.strip_prefix(lines.byte_order_mark) else line).trim()
    if contexts[number] is not :code or not starts_construct(text) { continue }
    indent = lines.indent(line)
    while open.last() is some(top) and lines.indent(all_lines[top]) >= indent { _ = open.pop() }
    parent: Int? = open.last()
    open.push(number)

    outer = parent.map(at => found[at]?.name else Name { text: all_lines[at].trim(), kind: :value })
    is_in_literal = parent is some(at) and lines.key(all_lines[at]).ends_with("(\{")
    around = if is_in_literal { Kind.value } else { outer?.kind }
    if with_receiver(text, all_lines[number..]) is some((receiver, name)) {
      found[number] = Definition { name, parent, owner: receiver }
    } else if name_on(text, all_lines[number..], around) is some(name) {
      found[number] = Definition { name, parent, owner: outer?.text else [] }
    }
  }

  found
}

// What tells the definition at the start of `source` from its overloads: its first line, and any
// more that its parameters run over.
pub fn signature(source: [[u8]]) -> List<u8> {
  var text = List<u8>(), depth = 0
  for number, line in source {
    text.extend(line.trim())
    depth += line.count(byte => byte == '(') - line.count(byte => byte == ')')
    if depth <= 0 or (number > 0 and ends_block(line, source[0])) { break }
  }

  text
}

// Whether a definition's first line gives a name a value, as `total = lambda: 0` does.
pub fn is_assignment(line: [u8]) -> Bool {
  after_keyword(line.trim()) is none and assigned(line.trim()) is not none
}

fn ends_block(line: [u8], header: [u8]) -> Bool {
  not lines.is_blank(line) and lines.indent(line) <= lines.indent(header)
}

// Whether a line that starts like this is a call, a statement or a comment, whatever follows.
pub fn is_mention(start: [u8]) -> Bool {
  start.starts_with("//") or start.words().any(word => word == "#" or statement_words.has(word))
}

// Comments, and the brackets that a header leaves for later lines, don't end the block above them.
fn starts_construct(text: [u8]) -> Bool {
  first = text.first() else return false
  first is not '{' | ')'
    and (not quoting.starts_comment(text) or first == '#' and text.ends_with("\{"))
}

// `text` is the first line of `source`, and `around` is the kind of the block that it's in.
fn name_on(text: [u8], source: [[u8]], around: Kind?) -> Name? {
  if after_keyword(text) is some(name) { return name }
  can_be_variable = around is none or around == :class
  if can_be_variable and assigned(text) is some(name) { return name }

  (prefix, name) = try before_parameters(text)
  tail = try after_parameters(source, text)
  if opens_block(tail) {
    // Directly in a function, `repeat(3) {` is a call that takes a block.
    return if prefix.is_empty() and around == :function {
      none
    } else {
      Name { text: name, kind: :function }
    }
  }

  is_declared = not prefix.is_empty() and (tail.starts_with(";") or tail.starts_with("=>"))
  if is_declared and can_be_variable { Name { text: name, kind: :value } } else { none }
}

// Reads `async def total(`, `pub(crate) fn total<T>(` or `export class Cart {`.
fn after_keyword(text: [u8]) -> Name? {
  var rest = text
  loop {
    (word, after) = rest.cut(' ')
    rest = (try after).trim_start()
    is_function = function_words.has(word)
    if is_function or class_words.has(word) {
      (name, tail) = split_name(rest)
      is_header =
        tail.is_empty() or "(\{[<:;=?!#/".has(tail[0]) or after_class_name.has(tail.cut(' ').0)
      if is_header and not name.is_empty() {
        return Name { text: name, kind: if is_function { :function } else { :class } }
      }
    }

    is_modifier = word.all(byte => byte.is_letter()) or word.starts_with("pub(")
    if not is_modifier or statement_words.has(word) { return none }
  }
}

// Reads `func (c *Cart) Total() int {`, and returns the receiver's type too.
fn with_receiver(text: [u8], source: [[u8]]) -> ([u8], Name)? {
  (receiver, after) = (try (try text.strip_prefix("func")).trim_start().strip_prefix("(")).cut(')')
  method = (try after).trim_start()
  (name, tail) = split_name(method)
  if name.is_empty() or never_names.has(name) or not tail.starts_with("(") { return none }
  if not opens_block(try after_parameters(source, method)) { return none }
  (split_last_name(receiver.cut('[').0.trim()).1, Name { text: name, kind: :function })
}

// Reads `TAX = 5`, `let tax: Rate = 5` or `const total = (items) => {`.
fn assigned(text: [u8]) -> Name? {
  (target, after) = text.cut('=')
  value = try after
  (prefix, name) = split_last_name(target.cut_bytes(": ").0.trim())
  if name.is_empty() or not is_type(target) or is_mention(prefix) { return none }
  if value.starts_with("=") or value.starts_with(">") { return none }

  (first, rest) = split_name(value.trim())
  is_arrow =
    rest.starts_with("=>") or (first.is_empty() and rest.starts_with("(") and rest.contains("=>"))
  is_function = is_arrow or first == "function" or first == "async" or first == "lambda"
  Name { text: name, kind: if is_function { :function } else { :value } }
}

// Returns the name before the first parenthesis, and any modifiers and types before that.
fn before_parameters(text: [u8]) -> ([u8], [u8])? {
  head = text[..try text.find('(')]
  named = if head.ends_with(">") { head.cut_last('<').0 } else { head.trim_end() }
  (prefix, name) = split_last_name(named)
  if name.is_empty() or not is_type(prefix) or is_mention(prefix) or prefix.ends_with("@") {
    return none
  }

  is_statement = never_names.has(name) or (head.ends_with(" ") and statement_words.has(name))
  if is_statement or (prefix.is_empty() and name.has('.')) { none } else { (prefix, name) }
}

// Returns what follows the parentheses that open in `text`, which ends the first line of `source`.
// They may close on a later line, and a brace that starts the line after that is included.
fn after_parameters(source: [[u8]], text: [u8]) -> List<u8>? {
  var depth = 0
  for number, line in source {
    row = if number == 0 { text } else { line }
    for at, byte in row {
      if byte == '(' { depth += 1 }
      if byte != ')' { continue }
      depth -= 1
      if depth > 0 { continue }
      tail = Comment.after_parameters.cut_from(row[at + 1..])
      has_brace_below = source.get(number + 1) is some(next) and next.trim_start().starts_with("\{")
      return concat([tail, if has_brace_below { "\{" } else { "" }])
    }

    if number > 0 and ends_block(line, source[0]) { break }
  }

  none
}

// Whether a brace comes next, after at most a result's type.
fn opens_block(tail: [u8]) -> Bool {
  (result, some(_)) = tail.cut('{') else return false
  first = result.first() else return true
  (Word.defined.has(first) or "(*[-".has(first))
    and first != '.'
    and result.all(byte => Word.defined.has(byte) or type_marks.has(byte) or "()-'\"".has(byte))
}

fn is_type(text: [u8]) -> Bool {
  text.all(byte => type_marks.has(byte) or (Word.defined.has(byte) and byte != '#'))
}

fn split_name(text: [u8]) -> ([u8], [u8]) {
  name = text[..Word.defined.size_at_start(text)].trim_end_chars(":")
  (name, text[name.size..].trim_start())
}

fn split_last_name(text: [u8]) -> ([u8], [u8]) {
  start = text.find_last_where(byte => not Word.defined.has(byte)).map(at => at + 1) else 0
  (text[..start], text[start..])
}

fn word_set(words: Str) -> Set<List<u8>> { Set.of(words.words().map(word => copy word.bytes)) }
