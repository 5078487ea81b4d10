// Returns a character for each place: its statement's indent, or a dot.
fn places(text: Str) -> Text {
  unfinished(lines.split(text))
    .map(place => if place is some(indent) { "{min(indent, 9)}" } else { "." })
    .join("")
}

test places {
  "a(\n  b[\nc],\n)\nd\n"              => ".020.."
  "f(a,\n    b) \{\n  c\n}\n"          => ".000."
  "a(')', \"\\\")\",  # )\n  b)\n"     => ".0."
  "a(\nb]\nc)\nd(\ne\n"                => "......"
  "  if a:\n    b\n\n# c\n  else:\n"   => "..222."
  "a\nend = 1\nelsewhere()\n"          => "...."
  "d = 1\ne \\\nf\n"                   => "..9."
  "# a\nfrom __future__ import b\nc\n" => "00.."
}

test "any bytes can be read" (text: List<u8>) {
  expect unfinished(lines.split(text)).size == lines.split(text).size + 1
}
