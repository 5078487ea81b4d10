// Finds the names that a write brought into a file, and that a later save lacks. This goes by names
// alone, so it doesn't depend on how two texts line up, or on what else was typed.
import ./definitions { Definition, Name }
import ./lines

// Returns each name that `after` adds to `before`, and that `wanted` defines and `mine` doesn't,
// with the line that defines it.
pub fn missing(before: [u8], after: [u8], wanted: [u8], mine: [u8]) -> Map<Name, List<u8>> {
  var found = Map<Name, List<u8>>()
  (in_before, in_wanted, in_mine) = (defined_in(before), defined_in(wanted), defined_in(mine))
  (after_lines, given) = (lines.split(after), definitions_in(after))
  for number, line in given {
    definition = line else continue
    name = definition.name
    if in_before.has(name) or not in_wanted.has(name) or in_mine.has(name) { continue }

    // What's inside a stub goes when its body is filled in.
    is_local = definition.parent is some(at) and given[at]?.name.kind == :function
    if not is_local { found[name] = after_lines[number] }
  }

  found
}

fn definitions_in(text: [u8]) -> List<Definition?> { definitions.of_lines(lines.split(text)) }

// A placeholder such as `total = None` may become a function, but a variable isn't a function.
fn defined_in(text: [u8]) -> Set<Name> {
  var found = Set<Name>()
  for line in definitions_in(text) {
    definition = line else continue
    found.add(definition.name)
    found.add(Name { text: definition.name.text, kind: :value })
  }

  found
}
