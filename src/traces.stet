// Tells a save that builds on a merge from an old buffer that was saved over it. The candidate may
// have typed in either one, so this looks for traces of the additions, and not for exact text.
import ./definitions { Definition }
import ./headings
import ./hunks { Hunk }
import ./imports
import ./lines
import ./scopes { ScopedName }

// - `kept`: every addition is there, perhaps edited.
// - `doubtful`: some are missing, or only something like them is there.
// - `lost`: there's no sign of any.
pub type Fate = kept | doubtful | lost

pub data Finding { fate: Fate, missing: List<List<u8>> = [] }

// Says that the candidate may not have seen the additions. Then lines like a definition's are no
// sign of it, and only its name is, in the same class.
pub type Unseen {
  // What later stages take away again.
  withdrawn: Set<List<u8>> = Set(),
  withdrawn_names: Set<ScopedName> = Set(),
}

// `given` is the exercise's version that the additions came from, and `latest` is its newest.
pub fn Unseen.new(given: [u8], latest: [u8]) -> Unseen {
  var unseen = Unseen {}
  if given == latest { return unseen }
  (given_text, latest_text) = (Census(given, is_by_class: true), Census(latest, is_by_class: true))
  for line, _ in given_text.counts {
    if given_text.has_more_of(line, latest_text) { unseen.withdrawn.add(line) }
  }

  for name, _ in given_text.name_counts {
    if latest_text.times_defined(name) == 0 { unseen.withdrawn_names.add(name) }
  }

  unseen
}

fn Unseen.is_withdrawn(self, line: [u8]) -> Bool { @withdrawn.has(line.trim()) }

// Returns what has become, in `mine`, of the additions that turned `before` into `after`.
pub fn find(before: [u8], after: [u8], mine: [u8], unseen: Unseen? = none) -> Finding {
  // A buffer that's saved just as it was before the merge is always noticed.
  claim if mine == before and mine != after { result.fate == :lost }
  claim if mine == after { result.fate == :kept }

  if mine == after { return Finding { fate: :kept } }
  texts = Texts(before, after, mine, is_by_class: unseen is not none)
  var missing = List<List<u8>>(), has_trace = false
  for hunk in texts.runs() {
    added = texts.after.lines[hunk.new_start..hunk.new_end]
    if not added.any(line => texts.after.has_more_of(line, texts.before)) { continue }
    fate = texts.fate_of(hunk, unseen) else continue
    if fate is not :kept { missing.push(concat(added)) }
    if fate is not :lost { has_trace = true }
  }

  if mine == before { return Finding { fate: :lost, missing } }
  Finding {
    fate: if missing.is_empty() { :kept } else if has_trace { :doubtful } else { :lost },
    missing,
  }
}

// Returns the first line of each definition that `after` adds to `before`, and that `mine` doesn't
// have in the same class.
pub fn undefined(before: [u8], after: [u8], mine: [u8], rule: Unseen) -> List<List<u8>> {
  texts = Texts(before, after, mine, is_by_class: true)
  var missing = List<List<u8>>()
  for hunk in texts.runs() {
    for (name, header) in texts.wanted_definitions(hunk, rule) {
      if not texts.still_defines(name, header) { missing.push(header) }
    }
  }

  missing
}

// The candidate's file on either side of a write, and as they've saved it since.
type Texts { before: Census, after: Census, mine: Census, is_by_class: Bool }

fn Texts.new(before: [u8], after: [u8], mine: [u8], is_by_class: Bool) -> Texts {
  Texts {
    before: Census(before, is_by_class),
    after: Census(after, is_by_class),
    mine: Census(mine, is_by_class, imports.own(mine, before, after)),
    is_by_class,
  }
}

// These aren't the merge's parts, which are cut small so that each can find its own place. What was
// written together is judged together, by how much of it is left, and a note quotes it whole. Cut
// into parts, an edit to one of them could look like its loss.
fn Texts.runs(self) -> List<Hunk> { hunks.between(@before.lines, @after.lines) }

// The exercise's other definitions of a name, such as overloads, don't stand in for a new one.
fn Texts.still_defines(self, name: ScopedName, header: [u8]) -> Bool {
  @mine.times_defined(name) >= @after.times_defined(name)
    or (name.scope is :top_level | :anywhere and @mine.own_imports.has(name.text))
    or (@before.times_defined(name) > 0 and @mine.has_more_of(header, @before))
}

// Returns the definitions that the hunk adds, each with its first line. Those that are inside an
// added function are left out, since they go when its body is filled in.
fn Texts.added_definitions(self, hunk: Hunk) -> List<(ScopedName, [u8])> {
  var added = List<(ScopedName, [u8])>()
  for number in hunk.new_start..hunk.new_end {
    found = @after.definitions[number] else continue
    is_local = found.parent is some(parent)
      and parent >= hunk.new_start
      and @after.definitions[parent]?.name.kind == :function
    name = name_of(found, @is_by_class)
    if not is_local and @after.times_defined(name) > @before.times_defined(name) {
      added.push((name, @after.lines[number]))
    }
  }

  added
}

fn Texts.wanted_definitions(self, hunk: Hunk, unseen: Unseen?) -> List<(ScopedName, [u8])> {
  @added_definitions(hunk).filter(((name, header)) => {
    not (unseen is some(rule) and (rule.is_withdrawn(header) or rule.withdrawn_names.has(name)))
  })
}

// Returns none if the exercise has withdrawn this addition before it was seen.
fn Texts.fate_of(self, hunk: Hunk, unseen: Unseen?) -> Fate? {
  added = @after.lines[hunk.new_start..hunk.new_end]
  wanted = @wanted_definitions(hunk, unseen)
  if wanted.is_empty() {
    first = try added.first_where(line => not lines.is_blank(line))
    rule = unseen else return @likeness(added)
    if rule.is_withdrawn(first) { return none }
    remaining = added.filter(line => not rule.is_withdrawn(line))
    fate = @likeness(remaining)
    return if fate is :kept and not @has_marks(remaining) { :doubtful } else { fate }
  }

  defined = wanted.count(((name, header)) => @still_defines(name, header))
  if defined == wanted.size { return :kept }
  fate = @likeness(added)
  if unseen is none and fate is :kept { return :kept }
  if defined > 0 or fate is :doubtful { return :doubtful }

  // Merging again would double whatever came with the definitions, such as an import.
  has_company = fate is :kept and headings.outermost(added).any(row => {
    headings.word_count(row) >= 2
      and @mine.has_more_of(row, @before)
      and not wanted.any(((_, header)) => header == row)
  })

  if has_company { :doubtful } else { :lost }
}

// Whether `mine` has half of what identifies the addition. Its common lines are no sign of it, and
// nor is another call of the same function.
fn Texts.has_marks(self, added: [[u8]]) -> Bool {
  marks = headings.marks_of(added, @before.headings)
  marks.count(mark => @mine.headings.has(mark.exact())) * 2 >= marks.size
}

// Judges an addition by its text alone.
fn Texts.likeness(self, added: [[u8]]) -> Fate {
  rows = added.filter(line => not lines.is_blank(line))
  marks = headings.marks_of(added, @before.headings)
  marks_found = marks.count(mark => @mine.headings.has(mark.start))
  rows_found = rows.count(row => @mine.has_more_of(row, @before))
  if rows_found * 2 > rows.size or (marks_found > 0 and marks_found * 2 >= marks.size) {
    return :kept
  }

  // An edit leaves nothing of a single line. Merging it again would put it beside its new form.
  is_reworded = rows is [row]
    and @mine.lines.any(
      line => is_alike(line.trim(), row.trim()) and @mine.has_more_of(line, @before)
    )
  if marks_found > 0 or is_reworded { :doubtful } else { :lost }
}

// Whether two lines share two thirds of their length, at their starts and ends.
fn is_alike(a: [u8], b: [u8]) -> Bool {
  shortest = min(a.size, b.size)
  var start = 0, end = 0
  while start < shortest and a[start] == b[start] { start += 1 }
  while start + end < shortest and a[a.size - 1 - end] == b[b.size - 1 - end] { end += 1 }
  (start + end) * 3 >= max(a.size, b.size) * 2
}

// A text's lines, how often each occurs at any indentation, and how often each name is defined.
// It isn't built on a Source: no merge has made one of these texts, and their outlines, which it
// has no use for, would add over half to the work that each save costs.
type Census {
  lines: List<[u8]>,
  counts: Map<List<u8>, Int>,
  headings: Set<List<u8>>,
  definitions: List<Definition?>,
  name_counts: Map<ScopedName, Int>,
  own_imports: Set<List<u8>>,
}

fn Census.new(text: [u8], is_by_class: Bool, take own_imports: Set<List<u8>> = Set()) -> Census {
  text_lines = lines.split(text)
  found = definitions.of_lines(text_lines)
  Census {
    counts: count_lines(text_lines),
    headings: headings.all_in(text_lines),
    name_counts: count_names(found, is_by_class),
    lines: text_lines,
    definitions: found,
    own_imports,
  }
}

fn count_lines(text_lines: [[u8]]) -> Map<List<u8>, Int> {
  var counts = Map<List<u8>, Int>()
  for line in text_lines {
    if not lines.is_blank(line) { counts.increment(line.trim()) }
  }

  counts
}

fn count_names(found: [Definition?], is_by_class: Bool) -> Map<ScopedName, Int> {
  var counts = Map<ScopedName, Int>()
  for line in found {
    name = name_of(line else continue, is_by_class)
    counts.increment(name)

    // A placeholder such as `total = None` may become a function, but a variable isn't one.
    if name.kind != :value { counts.increment(name.as_kind(:value)) }
  }

  counts
}

// An unseen definition has to be in its own class. One that's been seen may be anywhere.
fn name_of(definition: Definition, is_by_class: Bool) -> ScopedName {
  if is_by_class { ScopedName(definition) } else { ScopedName(definition).in_any_scope() }
}

fn Census.times_defined(self, name: ScopedName) -> Int { @name_counts.get(name) else 0 }

fn Census.has_more_of(self, line: [u8], other: Census) -> Bool {
  (@counts.get(line.trim()) else 0) > (other.counts.get(line.trim()) else 0)
}
