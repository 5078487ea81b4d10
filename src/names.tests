const first = "def a():\n  pass\n"
const second = "{first}\nTAX = 0\n\ndef b(x):\n  def inner():\n    pass\n"

fn missing_from(mine: Str, wanted: Str = second) -> List<Text> {
  missing(first, second, wanted, mine).values().map(line => line.utf8_lossy())
}

expect missing_from("") == ["TAX = 0\n", "def b(x):\n"]
expect missing_from("b = 1\n# TAX = 0\n") == ["TAX = 0\n", "def b(x):\n"]
expect missing_from("def TAX():\n  pass\nclass C:\n  def b(y):\n").is_empty()
expect missing_from("", wanted: "def b(x, y):\n") == ["def b(x):\n"]
