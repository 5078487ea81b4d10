// Decides what becomes of each part of a stage's change: where it goes in the candidate's file, or
// why it doesn't.
import ./decorating { Finding, Spot }
import ./definitions { Kind }
import ./headings { Mark }
import ./hunks { Hunk }
import ./lines
import ./moves
import ./outline { Outline }
import ./placing { Alignment }
import ./rows
import ./scopes { ScopedName }
import ./source { Source, Sources }

pub type Verdict = not_needed | insert_above(line: Int) | decorate(Spot) | clash(Reason)

pub table Reason  | explanation: Str {
  no_place        | "You've changed or re-indented the lines around the place where this goes."
  rewrites        | "This changes or removes lines, and your file only ever gets additions."
  already_defined | "You seem to have your own version of this already."
  moved           | "The stage has moved a definition here, and yours was left where it is."
  no_definition   | "It isn't clear which of your definitions this goes on, if any."
  not_text        | "The file isn't plain text, so it can't be merged by lines."
}

// Returns a verdict for each of the parts, which are in the stage's order.
pub fn verdicts(
  sources: Sources,
  parts: [Hunk],
  take my_imports: Set<List<u8>>,
  is_step_unclear: Bool,
) -> List<Verdict> {
  claim result.size == parts.size
  claim every index, part in parts {
    if result[index] is :not_needed {
      has_rows(
        sources.mine.outline,
        rows.of_lines(sources.next.lines[part.new_start..part.new_end]),
      )
    }
  }

  judge = Judge(sources, parts, my_imports, is_step_unclear)
  my_lines = sources.mine.lines
  in_stage_order(parts.map(part => keeping_mark_first(judge.verdict(part), my_lines)), my_lines)
}

// A byte order mark is one only at the very start of a file, so nothing can go above its line.
// Nor can it be moved up to an added line, since that would alter the candidate's.
fn keeping_mark_first(verdict: Verdict, my_lines: [[u8]]) -> Verdict {
  has_mark = my_lines.first() is some(first) and first.starts_with(lines.byte_order_mark)
  goes_first = verdict is :insert_above(0) | :decorate(Spot { above: 0, .. })
  if has_mark and goes_first { :clash(:no_place) } else { verdict }
}

// An addition may rely on those above it, so it can't go higher than they went. If only blank lines
// are in between, it goes just below them. A decorator follows its definition, whatever the order.
fn in_stage_order(alone: [Verdict], my_lines: [[u8]]) -> List<Verdict> {
  claim result.size == alone.size
  claim every index, verdict in result { verdict is not :not_needed or alone[index] is :not_needed }

  var ordered = List<Verdict>(), lowest = 0
  for verdict in alone {
    if verdict is :insert_above(line) {
      is_reversed = line < lowest and not my_lines[line..lowest].all(lines.is_blank)
      lowest = max(lowest, line)
      ordered.push(if is_reversed { :clash(:no_place) } else { :insert_above(lowest) })
    } else {
      ordered.push(verdict)
    }
  }

  ordered
}

// What's known about the files that every part is judged against.
type Judge {
  next: read Source,
  alignment: Alignment,
  base_headings: Set<List<u8>>,
  my_headings: Set<List<u8>>,
  my_rows: Map<List<u8>, List<Int>>,  // where each of the candidate's rows occurs
  base_names: Set<ScopedName>,
  my_names: Set<ScopedName>,
  my_imports: Set<List<u8>>,
  moved: Set<Int>,  // as `moves.obstructed` gives it
  decorating: Map<Int, Finding>,
}

fn Judge.new(
  sources: Sources,
  parts: [Hunk],
  take my_imports: Set<List<u8>>,
  is_step_unclear: Bool,
) -> Judge {
  claim result.alignment.mine.keys == sources.mine.outline.keys
  claim result.next.lines == sources.next.lines

  Sources { base, next, mine } = sources
  alignment = Alignment(base, mine, is_step_unclear)
  var my_rows = Map<List<u8>, List<Int>>()
  for row, key in alignment.mine.keys { my_rows.get_or_insert(key, []).push(row) }

  Judge {
    next,
    alignment,
    base_headings: headings.all_in(base.lines),
    my_headings: headings.all_in(mine.lines),
    my_rows,
    base_names: names_in(base),
    my_names: names_in(mine),
    my_imports,
    moved: moves.obstructed(sources, parts),
    decorating: decorating.find(sources, parts),
  }
}

// Returns each name that the file defines, both in its own scope and as one that's somewhere.
fn names_in(source: Source) -> Set<ScopedName> {
  var found = Set<ScopedName>()
  for line in source.definitions {
    name = ScopedName(line else continue)
    found.add(name)
    found.add(name.in_any_scope())
  }

  found
}

// A part is one of four kinds, and each has rules of its own.
fn Judge.verdict(self, part: Hunk) -> Verdict {
  claim if result is :not_needed {
    has_rows(@alignment.mine, rows.of_lines(@next.lines[part.new_start..part.new_end]))
  }

  added = @next.lines[part.new_start..part.new_end]
  keys = added.map(line => lines.key(line)).filter(key => not key.is_empty())
  prove keys.map(key => key.trim()) == rows.of_lines(added)
  (start, end) = (@alignment.base.slot_of(part.old_start), @alignment.base.slot_of(part.old_end))
  if start < end {
    if @has_made_change(start, end, keys) { :not_needed } else { :clash(:rewrites) }
  } else if keys.is_empty() {
    :not_needed  // It changes only blank lines.
  } else if @decorating.get(part.new_start) is some(finding) {
    @on_decorator(finding, keys)
  } else {
    @on_addition(part, added, keys)
  }
}

// Whether the candidate has themselves put `keys` in place of the base's rows in `start..end`.
fn Judge.has_made_change(self, start: Int, end: Int, keys: [[u8]]) -> Bool {
  for row in start..end {
    if @alignment.survives(row) { return false }
  }

  keys.is_empty() or @has_written(keys, start, headings.marks_of(keys, @base_headings))
}

fn Judge.on_decorator(self, finding: Finding, keys: [[u8]]) -> Verdict {
  match finding {
    :goes(spot) => :decorate(spot)
    :is_there(line) if @has_rows_at(@alignment.mine.slot_of(line), keys) => :not_needed
    :is_there(_) => :clash(:already_defined)
    :has_no_subject => :clash(:no_definition)
  }
}

// What the candidate has written already isn't needed, even if it would otherwise clash.
fn Judge.on_addition(self, part: Hunk, added: [[u8]], keys: [[u8]]) -> Verdict {
  marks = headings.marks_of(keys, @base_headings)
  if @has_written(keys, @alignment.base.slot_of(part.old_start), marks) { return :not_needed }
  if @would_double(part, marks) is some(reason) { return :clash(reason) }
  :insert_above(@alignment.place(part.old_start, added) else return :clash(:no_place))
}

// A second definition could silently take the place of the candidate's. If it's there because the
// stage moved it, the note should say that, and not that it's their own version.
fn Judge.would_double(self, part: Hunk, marks: [Mark]) -> Reason? {
  if @moved.has(part.new_start) { return :moved }
  is_theirs = marks.any(mark => @my_headings.has(mark.exact())) or @redefines(part)
  if is_theirs { :already_defined } else { none }
}

// What's inside an added class or function can't take the place of anything outside it.
fn Judge.redefines(self, part: Hunk) -> Bool {
  @next.definitions[part.new_start..part.new_end].any(line => {
    added = line else return false
    is_nested = added.parent is some(parent) and parent >= part.new_start
    not is_nested and @has_own_version(ScopedName(added))
  })
}

// A name that the exercise has already is being overloaded, or is being given to another class.
// That, or a name of another kind, is only in the way if it's the candidate's and in this class.
fn Judge.has_own_version(self, added: ScopedName) -> Bool {
  if added.scope is :top_level and @my_imports.has(added.text) { return true }
  if @is_only_mine(added.in_any_scope()) { return true }
  not @base_names.has(added) and Kind.all.any(kind => @is_only_mine((copy added).as_kind(kind)))
}

fn Judge.is_only_mine(self, name: ScopedName) -> Bool {
  @my_names.has(name) and not @base_names.has(name)
}

// Whether the candidate has written these very rows. Ones that could be anything, such as
// `return 0`, only count in the place where the stage puts them.
fn Judge.has_written(self, keys: [[u8]], slot: Int, marks: [Mark]) -> Bool {
  claim if result { has_rows(@alignment.mine, keys.map(key => key.trim())) }

  counts_anywhere = not marks.is_empty() and lines.indent(keys[0]) == 0
  for start in @my_rows.get(keys[0]) else return false {
    end = start + keys.size
    if (counts_anywhere or @alignment.is_near(slot, start, end))
        and @has_rows_at(start, keys)
        and @alignment.has_own_row(start, end) {
      return true
    }
  }

  false
}

fn Judge.has_rows_at(self, start: Int, keys: [[u8]]) -> Bool {
  claim if result { has_rows(@alignment.mine, keys.map(key => key.trim())) }

  (mine, end) = (@alignment.mine.keys, start + keys.size)
  if end > mine.size or mine[start..end] != keys { return false }
  prove mine.map(key => key.trim())[start..end] == keys.map(key => key.trim())
  true
}

// The file has these rows, in order and with none in between.
pub spec fn has_rows(file: Outline, wanted: [[u8]]) -> Bool {
  rows.has_run(file.keys.map(key => key.trim()), wanted)
}
