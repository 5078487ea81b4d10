// Which bytes make a word. Any word may have ASCII letters and digits, and what else it may have
// depends on what it's read for.

// - `plain`: the words that are counted to see whether a line says enough to be recognized by.
// - `keyword`: a row's first word, in which `end.x` mustn't pass for `end`.
// - `imported`: a name by itself, such as `$tax` or `größe`.
// - `defined`: a name with what qualifies it, such as `Cart::total` or `#hide`.
// - `decorator`: a qualified name with any type arguments, such as `a.b<C>`.
pub table Word | marks: AsciiSet     | allows_non_ascii: Bool {
  plain        | ascii_set("_")      | false
  keyword      | ascii_set("_.")     | false
  imported     | ascii_set("_$")     | true
  defined      | ascii_set("_$.:#")  | true
  decorator    | ascii_set("_$.:<>") | true
}

pub inline fn Word.has(self, byte: u8) -> Bool {
  byte.is_letter() or byte.is_digit() or @marks.has(byte) or (@allows_non_ascii and byte >= 0x80)
}

// Returns the size of the word that `text` starts with, which is 0 if there's none.
pub inline fn Word.size_at_start(self, text: [u8]) -> Size {
  text.find_where(byte => not @has(byte)) else text.size
}

expect Word.all.map(word => word.size_at_start("a_1.b")) == [3, 5, 3, 5, 5]
expect Word.all.map(word => word.size_at_start("$é::a#")) == [0, 0, 3, 7, 6]
expect Word.all.map(word => word.size_at_start("a<B> c")) == [1, 1, 1, 1, 4]
