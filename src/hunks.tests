// Returns the text that each hunk adds.
fn added(before: Str, after: Str) -> List<Text> {
  new_lines = lines.split(after)
  between(lines.split(before), new_lines)
    .map(hunk => concat(new_lines[hunk.new_start..hunk.new_end]).utf8_lossy())
}

expect added("a\nb\n", "a\r\nb  ").is_empty()
expect added("a\nb\nc\n", "1\na\nB\nc\n2\n") == ["1\n", "B\n", "2\n"]

test "a new function doesn't take the body of the one above" {
  expect added("def a():\n  pass\n", "def a():\n  pass\n\ndef b():\n  pass\n")
    == ["\ndef b():\n  pass\n"]
}

test "a new function doesn't take the closing brace of the one above" {
  expect added("a() \{\n  x\n}\n", "#1\na() \{\n  x\n}\n\nb() \{\n  x\n}\n")
    == ["#1\n", "\nb() \{\n  x\n}\n"]
}

test "a new function stays whole, though another is added just below" {
  (first, second) = ("a(\n  w\n) \{\n  x\n}\n", "b(\n  y\n) \{\n  x\n}\n")
  (new, overload) = ("c(\n  v\n) \{\n  x\n}\n", "b(\n  z\n) \{\n  u\n  x\n}\n")
  expect added("{first}\n{second}", [first, new, overload, second].join("\n"))
    .all(text => text.trim().ends_with("}"))
}

test "a new function keeps its annotation" {
  expect added("@Test\na()\n\n@Test\nc()\n", "@Test\na()\n\n@Test\nb()\n\n@Test\nc()\n")
    == ["@Test\nb()\n\n"]
}

table Sample | text: Str {
  blank      | "\n"
  open       | "f \{\n"
  body       | "  x\n"
  close      | "}\n"
}

test "the hunks turn the old lines into the new" (before: List<Sample>, after: List<Sample>) {
  old_lines = before.map(line => line.text.bytes)
  new_lines = after.map(line => line.text.bytes)
  var rebuilt = List<[u8]>(), copied = 0
  for index, hunk in between(old_lines, new_lines) {
    expect index == 0 or hunk.old_start > copied
    rebuilt.extend(old_lines[copied..hunk.old_start])
    rebuilt.extend(new_lines[hunk.new_start..hunk.new_end])
    copied = hunk.old_end
  }

  rebuilt.extend(old_lines[copied..])
  expect rebuilt == new_lines
}

test "hunks that miss a line, or are out of order, aren't the whole change" {
  (before, after) = (lines.split("a\nb\n"), lines.split("1\na\nb\n2\n"))
  top = Hunk { old_start: 0, old_end: 0, new_start: 0, new_end: 1 }
  bottom = Hunk { old_start: 2, old_end: 2, new_start: 3, new_end: 4 }
  expect is_whole_change([top, bottom], before, after)
  expect not is_whole_change([top], before, after) and not is_whole_change([bottom], before, after)
  expect not is_whole_change([bottom, top], before, after)
}
