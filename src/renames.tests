fn moves(gone: [(Str, Str)], others: [(Str, Str)]) -> List<Text> {
  found = find(
    gone.map(((path, text)) => Named { path, contents: text.bytes }),
    others.map(((path, text)) => Named { path, contents: text.bytes }),
  )
  found.map(rename => "{gone[rename.gone].0} {others[rename.other].0}")
}

const cart = "def total(cart):\n  pass\n"

test "a file is found though it was edited as it was renamed" {
  grown = "import math\n\ndef total(cart):\n  sum = 0\n  return math.floor(sum)\n"
  expect moves([("a", cart)], [("b", "def other():\n  pass\n"), ("c", grown)]) == ["a c"]
}

test "a deleted file isn't mistaken for another" {
  expect moves([("a", cart)], [("b", "def other():\n  pass\n")]).is_empty()
  expect moves([("a", "")], [("b", "")]).is_empty()
}

test "of two copies, only one with the same name is chosen" {
  expect moves([("a", cart)], [("b", cart), ("c", cart)]).is_empty()
  expect moves([("a", cart)], [("b", cart), ("src/a", cart)]) == ["a src/a"]
}

test "a file that two could have become goes to the closer one" {
  expect moves([("a", "{cart}x\n"), ("b", cart)], [("c", cart)]) == ["b c"]
}
