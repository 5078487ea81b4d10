// Tells a save that builds on a merge from an old buffer that was saved over it. The candidate may
// have typed in either one, so this looks for traces of the additions, and not for exact text.
import ./headings
import ./hunks
import ./lines

// - `kept`: every addition is there, perhaps edited.
// - `doubtful`: some are missing, or only something like them is there.
// - `lost`: there's no sign of any.
pub type Fate = kept | doubtful | lost

pub data Finding { fate: Fate, missing: List<List<u8>> = [] }

// Returns what has become, in `now`, of the additions that turned `before` into `after`.
pub fn find(before: [u8], after: [u8], now: [u8]) -> Finding {
  // A buffer that's saved just as it was before the merge is always noticed.
  claim if now == before and now != after { result.fate == :lost }
  claim if now == after { result.fate == :kept }

  if now == after { return Finding { fate: :kept } }
  (old_text, new_text, my_text) = (Census(before), Census(after), Census(now))
  var missing = List<List<u8>>(), has_trace = false
  for hunk in hunks.between(old_text.lines, new_text.lines) {
    added = new_text.lines[hunk.new_start..hunk.new_end]
    if not added.any(line => new_text.has_more_of(line, old_text)) { continue }
    fate = fate_of(added, old_text, my_text)
    if fate is not :kept { missing.push(concat(added)) }
    if fate is not :lost { has_trace = true }
  }

  if now == before { return Finding { fate: :lost, missing } }
  Finding {
    fate: if missing.is_empty() { :kept } else if has_trace { :doubtful } else { :lost },
    missing,
  }
}

// A text's lines, and how often each occurs at any indentation.
type Census { lines: List<[u8]>, counts: Map<List<u8>, Int>, headings: Set<List<u8>> }

fn Census.new(text: [u8]) -> Census {
  text_lines = lines.split(text)
  var counts = Map<List<u8>, Int>()
  for line in text_lines {
    if not lines.is_blank(line) { counts.increment(line.trim()) }
  }

  Census { lines: text_lines, counts, headings: headings.all_in(text_lines) }
}

fn Census.has_more_of(self, line: [u8], other: Census) -> Bool {
  (@counts.get(line.trim()) else 0) > (other.counts.get(line.trim()) else 0)
}

fn fate_of(added: [[u8]], before: Census, now: Census) -> Fate {
  rows = added.filter(line => not lines.is_blank(line))
  names = headings.of_block(added, before.headings)
  names_found = names.count(name => now.headings.has(name))
  rows_found = rows.count(row => now.has_more_of(row, before))
  if rows_found * 2 > rows.size or (names_found > 0 and names_found * 2 >= names.size) {
    return :kept
  }

  // An edit leaves nothing of a single line. Merging it again would put it beside its new form.
  is_reworded = rows is [row]
    and now.lines.any(line => is_alike(line.trim(), row.trim()) and now.has_more_of(line, before))
  if names_found > 0 or is_reworded { :doubtful } else { :lost }
}

// Whether two lines share two thirds of their length, at their starts and ends.
fn is_alike(a: [u8], b: [u8]) -> Bool {
  shortest = min(a.size, b.size)
  var start = 0, end = 0
  while start < shortest and a[start] == b[start] { start += 1 }
  while start + end < shortest and a[a.size - 1 - end] == b[b.size - 1 - end] { end += 1 }
  (start + end) * 3 >= max(a.size, b.size) * 2
}
