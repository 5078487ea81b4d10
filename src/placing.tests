// The `+` in `base` marks where the stage puts `added`. Returns `mine` with a `+` where it goes.
fn placed(base: Str, added: Str, mine: Str) -> Text? {
  (above, some(below)) = base.cut('+') else panic("the base has no mark")
  whole = "{above}{below}"
  my_lines = lines.split(mine)
  base_lines = lines.split(whole)
  (base_source, my_source) = (Source(base_lines), Source(my_lines))
  at = try Alignment(base_source, my_source).place(above.count("\n"), lines.split(added))
  "{concat(my_lines[..at]).utf8_lossy()}+{concat(my_lines[at..]).utf8_lossy()}"
}

test "a function goes after the stub that the candidate filled in" {
  expect placed("def a():\n  pass\n+", "\ndef b():\n", "def a():\n  x\n\n  y\n")
    == "def a():\n  x\n\n  y\n+"
}

test "a method stays in its class, above the candidate's own function" {
  expect placed(
    "class C:\n  def a():\n    pass\n+",
    "\n  def b():\n",
    "class C:\n  def a():\n    x\n\ndef h():\n  y\n",
  ) == "class C:\n  def a():\n    x\n+\ndef h():\n  y\n"
}

test "a method stays in a class whose first line was changed" {
  expect placed("class C:\n  x\n+", "\n  def b():\n", "class C(D):\n  x\n") == "class C(D):\n  x\n+"
}

test "a method has no place once its class is gone" {
  expect placed("class C:\n  x\n+", "\n  def b():\n", "def f():\n  y\n") is none
}

test "an import stays with the imports" {
  expect placed("import a\n+\nmain()\n", "import b\n", "import a\n\nhelp()\n\nmain()\n")
    == "import a\n+\nhelp()\n\nmain()\n"
}

test "a function doesn't come between the candidate's decorator and its function" {
  expect placed("a()\n\n+def c():\n", "def b():\n\n", "a()\n\n@cache\ndef c():\n")
    == "a()\n\n+@cache\ndef c():\n"
}

test "a statement doesn't come between the candidate's if and else" {
  expect placed("if a:\n  x\n+z\n", "y\n", "if a:\n  x\nelse:\n  w\nz\n")
    == "if a:\n  x\nelse:\n  w\n+z\n"
}

test "there's no place between two lines that were both changed" {
  expect placed("a\nb\n+c\nd\n", "new\n", "a\nB\nC\nd\n") is none
}

test "part of a block goes only where nothing has changed" {
  expect placed("def a():\n+  pass\n", "  x\ndef b():\n", "def a():\n  mine\n") is none
  expect placed("def a():\n+  pass\n", "  x\ndef b():\n", "top\ndef a():\n  pass\n")
    == "top\ndef a():\n+  pass\n"
}
