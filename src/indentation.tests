fn steps(text: Str) -> List<Text> { steps_of(lines.split(text)).map(step => step.utf8_lossy()) }

test steps {
  "a\nb\n"                                         => []
  "a:\r\n\tb:\r\n\r\n\t\tc\r\n"                    => ["\t"]
  "a:\n    b\n  c\nd:\n\te\n"                      => ["    ", "  ", "\t"]
  "f() \{\n  // To do.\n}\n"                       => ["  "]
  "a:\n  b:\n# c\n    d\n"                         => ["  "]
  "def f(a,\n      b):  # Sums up.\n  x = g(\n      1)\n  y = (1\n       if a else 2)\n" => ["  "]
  "f() \{\n  /**\n   * a\n   */\n  b = c +\n      d\n  e\n      .g(() => \{\n        h\n" => ["  "]
  "f() \{\n  a(1\n    && b) \{\n}\n"               => ["  "]
  "a:\n  '''\n     b\n  '''\n  c = '''\n d\n'''\n" => ["  "]
  "a \{\n  .b \{\n    c: 1;\n"                     => ["  "]
}
