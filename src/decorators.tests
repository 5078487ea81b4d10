// Returns a character for each line: `@` if it's in a decorator, `!` if one is on it, or a dot.
fn roles(text: Str) -> Text {
  all_lines = lines.split(text)
  var found = List<Text>.filled(all_lines.size, ".")
  for stack in stacks(all_lines) {
    for decorator in stack.decorators { found[decorator.start..decorator.end].fill("@") }
    found[stack.subject] = "!"
  }

  found.join("")
}

test roles {
  "@a.b(1)\nc\n@d = 1\ne\n"                   => "@!.."
  "#[a]\n\n// b\n@c @d  # e f\ng\n"           => "@..@!"
  "@a(\n  ')',\n# b\n)  # c\nd\n"             => "@@@@!"
  "@a #b c\n@d<E>() /* f */\n@g(4 // 2)\nh\n" => "@@@!"
  "@a(1,\n   2)\n@b(\{\n  c: 1,\n})\nd\n"     => "@@@@@!"
  "@a('''\nb\n''')\nc\n"                      => "@@@!"
  "@Inject Cart cart;\n@A(\n  1\n) int b;\nc" => "....."
  "#[a] struct B;\n#![c]\nd\n"                => "..."
  "'''\n@a\nb\n'''\n  @total\nend\n@last\n"   => "......."
}

test "any bytes can be read" (text: List<u8>) {
  for stack in stacks(lines.split(text)) { expect stack.subject < lines.split(text).size }
}
