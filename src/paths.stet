// The parts of a path inside a folder, such as src/cart.py.

pub fn file_name(path: Str) -> Str {
  (start, name) = path.cut_last('/')
  name else start
}

// Returns them from the outermost in, without the folder that the path starts from.
pub fn folders_above(path: Str) -> List<Text> {
  var found = List<Text>()
  for at, byte in path.bytes {
    if byte == '/' { found.push(path[..at]) }
  }

  found
}

expect folders_above("a/b/c") == ["a", "a/b"] and folders_above("a").is_empty()
