expect split("").is_empty()
expect split("a\r\n\nb") == ["a\r\n".bytes, "\n".bytes, "b".bytes]
expect split("a\r\n\nb \r").map(line => without_ending(line)) == ["a".bytes, "", "b \r"]

expect is_extended("a\nb", "x\na\n\nb\nc") and is_extended("", "")
expect not is_extended("a\nb\n", "b\na\n") and not is_extended("a\n", "a \n")

test "the lines of a text add up to it" (text: List<u8>) { expect concat(split(text)) == text }

test "lines go in at the start, in the middle and at the end" {
  insertions = [(0, "1\n"), (2, "2\n"), (2, "3\n"), (4, "4\n")].map(((at, text)) => Insertion {
    at,
    text: copy text.bytes,
  })

  expect insert("a\nb\n", insertions) == "1\na\n2\n3\nb\n4\n"
}
