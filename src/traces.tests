const before = "import os\n\ndef a():\n  return 0\n"
const after = "import os\nimport re\n\ndef a():\n  return 0\n\ndef b(x):\n  # To do\n  return 0\n"

fn fate(now: Str) -> Fate { find(before, after, now).fate }

test "an old buffer is noticed, even with new typing in it" {
  expect fate(before) == :lost
  expect fate("import os\n\ndef a():\n  return 1\n\ndef helper(x):\n  return 0\n") == :lost
  expect fate("") == :lost
}

test "filling in, renaming or reformatting an addition keeps it" {
  expect fate(after.replace("b(x):\n  # To do\n  return 0", "b(x, y):\n  return x + y")) == :kept
  expect fate(after.replace("b(x)", "better(x)")) == :kept
  expect fate(after.replace("  ", "\t").replace("\n", "\r\n")) == :kept
  expect find("a\n", "a\nTAX = 0\n", "a\nTAX = 1 + rate()\n").fate == :kept
}

test "it's doubtful if only some of the additions are there" {
  found = find(before, after, "import re\n{before}")
  expect found.fate == :doubtful
  expect found.missing == ["\ndef b(x):\n  # To do\n  return 0\n".bytes]
}

test "it's doubtful if a single line may have been edited" {
  expect find("a\n", "a\nlog(\"started\")\n", "a\nlog(\"starting\")\n").fate == :doubtful
}

test "a line that was only moved isn't an addition" {
  expect find("a\nb\nc\n", "b\nc\na\n", "b\nc\na\nmine\n").fate == :kept
}

test "typing anywhere in a buffer doesn't change which buffer it was" (places: List<u8>) {
  for (buffer, expected) in [(before, Fate.lost), (after, Fate.kept)] {
    var typed = buffer.lines().map(line => "{line}\n")
    for index, place in places {
      typed.insert(Int(place) % (typed.size + 1), "  mine{index}\n")
    }

    expect fate(typed.join("")) == expected
  }
}
