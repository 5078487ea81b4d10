// Where a comment starts at the end of a line. `#` and `//` are code in some languages, so each
// use asks for the spaces around them that it needs to be sure.

// - `outside_strings`: strings have been passed over, so a URL's `//` can't be met.
// - `on_decorator`: its arguments may have a URL, or a color such as `#fff`.
// - `on_statement`: only how the code ends matters, so a `#` needs no space after it.
// - `after_parameters`: only a brace or a `;` is looked for, so a `#` comment can stay.
pub table Comment  | hash: Str? | slashes: Str {
  outside_strings  | " # "      | "//"
  on_decorator     | " # "      | " //"
  on_statement     | " #"       | " //"
  after_parameters | none       | "//"
}

pub inline fn Comment.starts(self, text: [u8]) -> Bool {
  text.starts_with(@slashes) or (@hash is some(mark) and text.starts_with(mark))
}

// Returns the code before the comment, without the whitespace at its ends.
pub inline fn Comment.cut_from(self, line: [u8]) -> [u8] {
  code = if @hash is some(mark) { line.cut_bytes(mark).0 } else { line }
  code.cut_bytes(@slashes).0.trim()
}

expect Comment.all.map(each => each.cut_from("a #b//c")) == ["a #b".bytes, "a #b//c", "a", "a #b"]
expect Comment.all.map(each => each.cut_from("a # // b")) == ["a".bytes, "a", "a", "a #"]
