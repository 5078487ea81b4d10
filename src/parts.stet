// Divides what a stage changes into the parts that are merged one by one. Lines that are together
// in the stage's version may belong in different places in the candidate's. So this cuts
// finer than `hunks.between`, which is for looking at what was written, and not for placing it.
import ./decorators { Stack }
import ./definitions { Definition }
import ./hunks { Hunk }
import ./lines
import ./outline { Outline }
import ./scopes { Scope, ScopedName }
import ./source { Source }

// Returns the parts in order. Two may have no unchanged line between them.
pub fn between(base: Source, next: Source) -> List<Hunk> {
  claim hunks.are_complete(result, base.lines, next.lines)

  kept = scopes.kept(base, next)
  (keyed_base, keyed_next) = (Keyed(base, kept), Keyed(next, kept))
  keys = keyed_next.keys.map(key => key[..])
  runs = hunks.search(keyed_base.keys.map(key => key[..]), keys).flat_map(hunk => {
    cut_off_decorators(trimmed(hunk, base.lines, next.lines), keyed_base, keyed_next)
  })

  var parts = List<Hunk>()
  for index, run in runs {
    (top, bottom) = (parts.last()?.new_end else 0, runs.get(index + 1)?.new_start else keys.size)
    parts.append(cut_into_blocks(run, top, bottom, keys, next.outline) else [run])
  }

  hunks.checked(parts, base.lines, next.lines)
}

// A file as the diff compares it, with a key for each line. `stacks` has each definition's
// decorators, under every line from the first of them down to the definition.
type Keyed { keys: List<List<u8>>, stacks: Map<Int, Frozen<Stack>> }

// A method's key includes its scope, and a decorator's what it's on. Otherwise an old method could
// seem to be a new class's, or an old decorator a new function's, and the candidate's would go
// there.
fn Keyed.new(source: Source, kept: Set<Scope>) -> Keyed {
  var keyed = Keyed { keys: source.lines.map(line => copy lines.key(line)), stacks: Map() }
  for number, line in source.definitions {
    keyed.keys[number].extend(scope_tag(line else continue, kept))
  }

  for stack in decorators.stacks(source.lines) {
    subject = source.definitions[stack.subject] else continue
    tag = concat(["\n", subject.name.text, scope_tag(subject, kept)])
    for decorator in stack.decorators {
      for edit key in keyed.keys[decorator.start..decorator.end] {
        if not key.is_empty() { key.extend(tag) }
      }
    }

    shared = Frozen.of(stack)
    for line in stack.decorators[0].start..stack.subject { keyed.stacks[line] = shared }
  }

  keyed
}

// A definition's scope, as bytes for the end of a key. No line has a line ending inside it.
fn scope_tag(definition: Definition, kept: Set<Scope>) -> List<u8> {
  match ScopedName(definition).across_stage(kept).scope {
    :top_level => []
    :inside(owner) => concat(["\n", owner])
    else => concat(["\n"])
  }
}

// Renaming a definition changes the keys of its decorators, though not their lines.
fn trimmed(found: Hunk, base: [[u8]], next: [[u8]]) -> Hunk {
  var hunk = found
  while hunk.old_start + 1 < hunk.old_end
      and hunk.new_start < hunk.new_end
      and lines.key(base[hunk.old_start]) == lines.key(next[hunk.new_start]) {
    (hunk.old_start, hunk.new_start) = (hunk.old_start + 1, hunk.new_start + 1)
  }

  hunk
}

// Makes a part of each decorator that the hunk adds to the definition below it, unless the hunk
// takes one away from there too.
fn cut_off_decorators(hunk: Hunk, base: Keyed, next: Keyed) -> List<Hunk> {
  stack = next.stacks.get(hunk.new_end - 1) else return [hunk]
  if not hunk.only_adds() and base.stacks.has(hunk.old_end - 1) { return [hunk] }

  var parts: List<Hunk> = [hunk]
  for decorator in stack.decorators {
    start = if decorator.lead >= hunk.new_start { decorator.lead } else { decorator.start }
    if start < hunk.new_start or decorator.end > hunk.new_end { continue }

    // Blank lines alone would never be merged, so they stay with the decorator.
    is_first = next.keys[hunk.new_start..start].all(key => key.is_empty())
    if is_first and hunk.only_adds() { continue }
    parts[parts.size - 1].new_end = start
    parts.push(Hunk { ..hunk, old_start: hunk.old_end, new_start: start })
  }

  parts
}

// Cuts an addition wherever it leaves the block that it began in, as a method does that has a
// function below it. Returns none unless that gives several parts, each of whole statements. They
// stay within the lines `top..bottom`.
fn cut_into_blocks(
  whole: Hunk,
  top: Int,
  bottom: Int,
  keys: [[u8]],
  shape: Outline,
) -> List<Hunk>? {
  if not whole.only_adds() or not shape.starts_statement(whole.new_start) { return none }

  // Each part is to bring the blank lines above it.
  var rest = whole, parts = List<Hunk>()
  while rest.new_start > top
      and keys[rest.new_start - 1].is_empty()
      and keys[rest.new_end - 1].is_empty() {
    rest = rest.moved(-1)
  }

  while shape.block_end(rest.new_start, rest.new_end) is some(end) {
    parts.push(Hunk { ..rest, new_end: end })
    rest.new_start = end

    // A line that closes the block is the exercise's own, which the diff paired with a later one.
    while not shape.starts_statement(rest.new_start) {
      if rest.new_end == bottom or keys[rest.new_start] != keys[rest.new_end] { return none }
      rest = rest.moved(1)
    }
  }

  indent = shape.indent(shape.slot_of(rest.new_start))
  if parts.is_empty() or not shape.is_between_statements(rest.new_end, indent) { return none }
  parts + [rest]
}
