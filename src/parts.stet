// Divides what a stage changes into the parts that are merged one by one. Lines that are together
// in the stage's version may belong in different places in the candidate's.
import ./decorators { Stack }
import ./definitions { Definition }
import ./hunks { Hunk }
import ./lines

// Returns the parts in order. Two may have no unchanged line between them.
pub fn between(before: [[u8]], after: [[u8]]) -> List<Hunk> {
  claim hunks.are_complete(result, before, after)

  (given, staged) = (Version(before), Version(after))
  found = hunks.search(given.keys.map(key => key[..]), staged.keys.map(key => key[..]))
  hunks.checked(
    found.flat_map(hunk => cut_off_decorators(trimmed(hunk, before, after), given, staged)),
    before,
    after,
  )
}

// `stacks` has each definition's decorators, under every line from the first of them down to the
// definition.
type Version { keys: List<List<u8>>, stacks: Map<Int, Frozen<Stack>> }

// A decorator's key includes the name that it's on. Otherwise a new function could seem to begin
// below the decorator of an old one, and take that from the candidate's.
fn Version.new(all_lines: [[u8]]) -> Version {
  var version = Version { keys: all_lines.map(line => copy lines.key(line)), stacks: Map() }
  defined = definitions.of_lines(all_lines)
  for stack in decorators.stacks(all_lines) {
    subject = defined[stack.subject] else continue
    for decorator in stack.decorators {
      for edit key in version.keys[decorator.start..decorator.end] {
        if not key.is_empty() { key.extend(concat(["\n", subject.name.text])) }
      }
    }

    shared = Frozen.of(stack)
    for line in stack.decorators[0].start..stack.subject { version.stacks[line] = shared }
  }

  version
}

// Renaming a definition changes the keys of its decorators, though not their lines.
fn trimmed(found: Hunk, before: [[u8]], after: [[u8]]) -> Hunk {
  var hunk = found
  while hunk.old_start + 1 < hunk.old_end
      and hunk.new_start < hunk.new_end
      and lines.key(before[hunk.old_start]) == lines.key(after[hunk.new_start]) {
    (hunk.old_start, hunk.new_start) = (hunk.old_start + 1, hunk.new_start + 1)
  }

  hunk
}

// Makes a part of each decorator that the hunk adds to the definition below it, unless the hunk
// takes one away from there too.
fn cut_off_decorators(hunk: Hunk, given: Version, staged: Version) -> List<Hunk> {
  stack = staged.stacks.get(hunk.new_end - 1) else return [hunk]
  if not hunk.only_adds() and given.stacks.has(hunk.old_end - 1) { return [hunk] }

  var parts: List<Hunk> = [hunk]
  for decorator in stack.decorators {
    start = if decorator.lead >= hunk.new_start { decorator.lead } else { decorator.start }
    if start < hunk.new_start or decorator.end > hunk.new_end { continue }
    parts[parts.size - 1].new_end = start
    parts.push(Hunk { ..hunk, old_start: hunk.old_end, new_start: start })
  }

  parts.filter(part => part.new_start < part.new_end or not part.only_adds())
}
