// Finds the names that the candidate has imported at the top level, by `from m import a, b as c` or
// `import { a, b as c } from 'm'`. Such a name counts as defined there, as any kind of thing.
import ./lines
import ./quoting
import ./words { Word }

data Import { module: List<u8>, name: List<u8> }

// Returns the names that `mine` imports, apart from the imports that `before` or `after` has too,
// where those are the file on either side of a stage's change.
pub fn own(mine: [u8], before: [u8], after: [u8]) -> Set<List<u8>> {
  found = all_in(mine)
  if found.is_empty() { return Set() }
  given = Set.of(all_in(before) + all_in(after))
  Set.of(found.filter_map(each => if given.has(each) { none } else { each.name }))
}

fn all_in(text: [u8]) -> List<Import> {
  var found = List<Import>(), rest = text.strip_prefix(lines.byte_order_mark) else text
  all_lines = lines.split(rest)
  for number, context in quoting.contexts(all_lines) {
    if context is :code and (rest.starts_with("from") or rest.starts_with("import")) {
      var tokens = Tokens { rest }
      if tokens.statement() is some(imports) { found.append(imports) }
    }

    rest = rest[all_lines[number].size..]
  }

  found
}

// Words and single marks, without comments. A line's end is a mark too, unless `spans_lines`.
type Tokens { rest: [u8], spans_lines: Bool = false }

fn Tokens.statement(edit self) -> List<Import>? {
  if @eat("from") { @after_from() } else if @eat("import") { @after_import() } else { none }
}

// Reads `m import a, b as c`, whose names may be in parentheses.
fn Tokens.after_from(edit self) -> List<Import>? {
  var module = List<u8>()
  while not @eat("import") {
    module.extend(if @eat(".") { "." } else { try @word() })
  }

  @spans_lines = @eat("(")
  names = @names()
  if @spans_lines and not @eat(")") { return none }
  names.map(name => Import { module, name })
}

// Reads `{ a, b as c } from 'm'`, which may follow `type` or a default import.
fn Tokens.after_import(edit self) -> List<Import>? {
  @spans_lines = true
  _ = @word()
  _ = @eat(",")
  if not @eat("\{") { return none }
  names = @names()
  if not (@eat("}") and @eat("from") and (@eat("'") or @eat("\""))) { return none }
  module = @rest[..try @rest.find_in(quotes)]
  names.map(name => Import { module, name })
}

// Each item's last word is the name that it defines.
fn Tokens.names(edit self) -> List<List<u8>> {
  var names = List<List<u8>>()
  while @word() is some(first) {
    var name = first
    while @word() is some(later) { name = later }
    names.push(name)
    if not @eat(",") { break }
  }

  names
}

const quotes = ascii_set("'\"")

fn Tokens.word(edit self) -> List<u8>? {
  @skip_spacing()
  end = @word_end()
  if end == 0 { return none }
  word = copy @rest[..end]
  @rest = @rest[end..]
  word
}

// Passes over the next token, if it's this one.
fn Tokens.eat(edit self, token: Str) -> Bool {
  @skip_spacing()
  if not @rest.starts_with(token) or @word_end() > token.size { return false }
  @rest = @rest[token.size..]
  true
}

fn Tokens.word_end(self) -> Int { Word.imported.size_at_start(@rest) }

fn Tokens.skip_spacing(edit self) {
  while @rest.first() is some(byte) {
    if byte.is_space() and (byte != '\n' or @spans_lines) {
      @rest = @rest[1..]
    } else if byte == '#' or @rest.starts_with("//") {
      @rest = @rest[@rest.find_or_end('\n')..]
    } else if byte == '\\' {
      @rest = @rest.cut('\n').1 else return
    } else if @rest.starts_with("/*") {
      @rest = @rest.cut_bytes("*/").1 else return
    } else {
      return
    }
  }
}
