// Finds the names that a write brought into a file, and that a later save lacks. This goes by names
// alone, so it doesn't depend on how two texts line up, or on what else was typed.
import ./definitions { Definition, Name }
import ./imports
import ./lines

// A placeholder such as `total = None` may become a function, but a variable isn't a function.
pub spec fn defines(text: [u8], name: Name) -> Bool {
  any line in definitions_in(text) { stands_for(line, name) }
}

// `mine` defines the name, or has an import of it that isn't from `before` or `after`.
pub spec fn supplies(mine: [u8], name: Name, before: [u8], after: [u8]) -> Bool {
  defines(mine, name) or imports.own(mine, before, after).has(name.text)
}

spec fn stands_for(line: Definition?, name: Name) -> Bool {
  found = line else return false
  found.name.text == name.text and (found.name.kind == name.kind or name.kind is :value)
}

// `after` defines the name, other than directly inside a function, and `before` doesn't define it.
pub spec fn is_new(name: Name, before: [u8], after: [u8]) -> Bool {
  given = definitions_in(after)
  not defines(before, name) and any line in given { declares(line, name, given) }
}

spec fn declares(line: Definition?, name: Name, all: [Definition?]) -> Bool {
  found = line else return false
  found.name == name
    and not (found.parent is some(at)
      and all.get(at) is some(some(outer))
      and outer.name.kind is :function)
}

// Returns each name that `after` adds to `before`, and that `wanted` defines and `mine` doesn't
// supply, with the line that defines it.
pub fn missing(before: [u8], after: [u8], wanted: [u8], mine: [u8]) -> Map<Name, List<u8>> {
  claim every name: Name {
    result.has(name)
      == (is_new(name, before, after)
        and defines(wanted, name)
        and not supplies(mine, name, before, after))
  }

  var found = Map<Name, List<u8>>()
  (in_before, in_wanted, in_mine) = (defined_in(before), defined_in(wanted), defined_in(mine))
  imported = imports.own(mine, before, after)
  (after_lines, given) = (lines.split(after), definitions_in(after))
  for number, line in given {
    invariant every name: Name {
      found.has(name)
        == (not in_before.has(name)
          and in_wanted.has(name)
          and not in_mine.has(name)
          and not imported.has(name.text)
          and any earlier in given[..number] { declares(earlier, name, given) })
    }

    definition = line else continue
    name = definition.name
    if in_before.has(name) or not in_wanted.has(name) or in_mine.has(name) { continue }
    if imported.has(name.text) { continue }

    // What's inside a stub goes when its body is filled in.
    is_local = definition.parent is some(at) and given[at]?.name.kind == :function
    if not is_local { found[name] = after_lines[number] }
  }

  found
}

fn definitions_in(text: [u8]) -> List<Definition?> { definitions.of_lines(lines.split(text)) }

fn defined_in(text: [u8]) -> Set<Name> {
  claim every name: Name { result.has(name) == defines(text, name) }

  var found = Set<Name>()
  given = definitions_in(text)
  for number, line in given {
    invariant every name: Name {
      found.has(name) == any earlier in given[..number] { stands_for(earlier, name) }
    }

    definition = line else continue
    found.add(definition.name)
    found.add(Name { text: definition.name.text, kind: :value })
  }

  found
}
