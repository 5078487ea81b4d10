import ./cart_js { method_stub, passed_cart_with, solved_start }
import ./story { passed_with }

fn steps(text: Str) -> List<Text> { steps_of(lines.split(text)).map(step => step.utf8_lossy()) }

test steps {
  "a\nb\n"                                         => []
  "a:\r\n\tb:\r\n\r\n\t\tc\r\n"                    => ["\t"]
  "a:\n    b\n  c\nd:\n\te\n"                      => ["    ", "  ", "\t"]
  "f() \{\n  // To do.\n}\n"                       => ["  "]
  "a:\n  b:\n# c\n    d\n"                         => ["  "]
  "def f(a,\n      b):  # Sums up.\n  x = g(\n      1)\n  y = (1\n       if a else 2)\n" => ["  "]
  "f() \{\n  /**\n   * a\n   */\n  b = c +\n      d\n  e\n      .g(() => \{\n        h\n" => ["  "]
  "f() \{\n  a(1\n    && b) \{\n}\n"               => ["  "]
  "a:\n  '''\n     b\n  '''\n  c = '''\n d\n'''\n" => ["  "]
  "a \{\n  .b \{\n    c: 1;\n"                     => ["  "]
}

test "a method takes the step of a class that the candidate re-indented" {
  step = each("  ", "\t")
  first = "class Cart:\n    def add(self, item):\n        raise NotImplementedError\n"
  second = "{first}\n    def remove(self, item):\n        raise NotImplementedError\n"
  mine = "class Cart:\n{step}def add(self, item):\n{step}{step}self.items.append(item)\n"
  added = "\n{step}def remove(self, item):\n{step}{step}raise NotImplementedError\n"
  story = passed_with(first, second, mine)
  expect story.text() == "{mine}{added}" and story.asides.is_empty()
}

test "a method takes a wider step too" {
  start = "class Cart \{\n    total() \{\n        return 5;\n    }\n"
  story = passed_cart_with("{start}}\n")
  expect story.text() == "{start}\n    discount(percent) \{\n        return 0;\n    }\n}\n"
  expect story.asides.is_empty()
}

test "additions that are merged again take the step that the old buffer was saved with" {
  var story = passed_cart_with("{solved_start}}\n")
  story.save("{solved_start}}\n".replace("  ", "\t"))
  expect story.text() == "{solved_start}{method_stub}}\n".replace("  ", "\t")
  expect story.asides.is_empty()
}

test "a decorator, a method and a class all take the candidate's tabs and line endings" {
  name = "    String name() \{\n        return \"\";\n    }\n"
  added = "\n    int tax() \{\n        return 0;\n    }\n}\n\nclass Coupon \{\n    int off;\n}\n"
  own = "\tpublic String name() \{\n\t\treturn \"c\";\n\t}\n"
  story = passed_with(
    "class Cart \{\n{name}}\n",
    "class Cart \{\n    @Override\n{name}{added}",
    "class Cart \{\n{own}}\n".replace("\n", "\r\n"),
  )

  wanted = "class Cart \{\n\t@Override\n{own}{added.replace("    ", "\t")}"
  expect story.text() == wanted.replace("\n", "\r\n") and story.asides.is_empty()
}
