// Finds what differs between two texts, as runs of lines that follow their own blocks. The texts
// are `before` and `after` here, since they may be a merge's `base` and `next`, or the candidate's
// file on either side of a write.
import diff
import ./lines

// The old lines in `old_start..old_end` became the new lines in `new_start..new_end`.
pub data Hunk { old_start: Int, old_end: Int, new_start: Int, new_end: Int }

pub fn Hunk.only_adds(self) -> Bool { @old_start == @old_end }

// Returns the hunks in order, with at least one unchanged line between any two.
pub fn between(before: [[u8]], after: [[u8]]) -> List<Hunk> {
  claim are_complete(result, before, after)

  found = search(before.map(line => lines.key(line)), after.map(line => lines.key(line)))
  checked(found, before, after)
}

// Each hunk is inside `after`, and no line that's new is outside them.
pub spec fn are_complete(hunks: [Hunk], before: [[u8]], after: [[u8]]) -> Bool {
  (every hunk in hunks { 0 <= hunk.new_start <= hunk.new_end <= after.size })
    and every number, line in after {
      hunks.any(hunk => hunk.new_start <= number < hunk.new_end)
        or before.any(earlier => earlier.trim() == line.trim())
    }
}

// Compares two texts by a key for each line, which has to start as `lines.key` does.
pub fn search(before_keys: [[u8]], after_keys: [[u8]]) -> List<Hunk> {
  var hunks = List<Hunk>(), old_at = 0, new_at = 0
  for change in diff.items(before_keys, after_keys) {
    old_end = if change is :added(_) { old_at } else { old_at + 1 }
    new_end = if change is :removed(_) { new_at } else { new_at + 1 }
    if change is not :same(_, _) {
      push_or_join(edit hunks, Hunk { old_start: old_at, old_end, new_start: new_at, new_end })
    }

    (old_at, new_at) = (old_end, new_end)
  }

  align(gather(hunks, after_keys), after_keys)
}

// Returns the hunks, and panics if they aren't the whole change.
pub fn checked(take hunks: List<Hunk>, before: [[u8]], after: [[u8]]) -> List<Hunk> {
  claim are_complete(result, before, after)

  before_keys = before.map(line => lines.key(line))
  after_keys = after.map(line => lines.key(line))
  if not is_whole_change(hunks, before_keys, after_keys) { panic("the hunks miss a change") }
  hunks
}

// Whether the two texts are the same, line for line, outside the hunks. The search for them isn't
// proved, and a line that it missed would never reach the candidate.
fn is_whole_change(hunks: [Hunk], before: [[u8]], after: [[u8]]) -> Bool {
  claim if result {
    (every hunk in hunks { 0 <= hunk.new_start <= hunk.new_end <= after.size })
      and every number in 0..after.size { is_covered(number, hunks, before, after) }
  }

  var old_at = 0, new_at = 0
  for hunk in hunks {
    invariant every number in 0..new_at { is_covered(number, hunks, before, after) }

    is_in_order = old_at <= hunk.old_start <= hunk.old_end <= before.size
      and new_at <= hunk.new_start <= hunk.new_end <= after.size
    if not is_in_order or before[old_at..hunk.old_start] != after[new_at..hunk.new_start] {
      return false
    }

    (old_at, new_at) = (hunk.old_end, hunk.new_end)
  }

  before[old_at..] == after[new_at..]
}

spec fn is_covered(number: Int, hunks: [Hunk], before: [[u8]], after: [[u8]]) -> Bool {
  hunks.any(hunk => hunk.new_start <= number < hunk.new_end)
    or (after.get(number) is some(line) and before.has(line))
}

fn push_or_join(edit hunks: List<Hunk>, hunk: Hunk) {
  if edit hunks.last() is some(last) and last.new_end == hunk.new_start {
    (last.old_end, last.new_end) = (hunk.old_end, hunk.new_end)
  } else {
    hunks.push(hunk)
  }
}

pub fn Hunk.moved(self, by: Int) -> Hunk {
  Hunk {
    old_start: @old_start + by,
    old_end: @old_end + by,
    new_start: @new_start + by,
    new_end: @new_end + by,
  }
}

// An addition that ends with the line that's just above it could as well be one line higher. This
// moves each one as high as it goes, which joins the parts of a block that the diff split at a
// common line, such as a closing brace.
fn gather(hunks: [Hunk], after: [[u8]]) -> List<Hunk> {
  var gathered = List<Hunk>()
  for found in hunks {
    var hunk = found
    while hunk.only_adds() {
      if gathered.last() is some(last) and last.only_adds() and last.new_end == hunk.new_start {
        hunk.new_start = last.new_start
        _ = gathered.pop()
        continue
      }

      // It stays clear of a hunk that rewrites lines, so that it doesn't share that one's clash.
      top = if gathered.last() is some(last) and not last.only_adds() {
        last.new_end + 1
      } else {
        0
      }

      if hunk.new_start <= top or after[hunk.new_start - 1] != after[hunk.new_end - 1] { break }
      hunk = hunk.moved(-1)
    }

    gathered.push(hunk)
  }

  gathered
}

// Moves each addition down to where it's most like a whole block. Otherwise a new function could
// start with the last line of the one above, and be merged into the middle of the candidate's. The
// lowest goes first, so that it isn't in the way of the one above.
fn align(hunks: [Hunk], after: [[u8]]) -> List<Hunk> {
  var aligned = List<Hunk>()
  for highest in reverse hunks {
    bottom = if aligned.last() is some(next) { next.new_start - 1 } else { after.size }
    var best = highest, hunk = highest
    while hunk.only_adds()
        and hunk.new_end < bottom
        and after[hunk.new_start] == after[hunk.new_end] {
      hunk = hunk.moved(1)
      if raggedness(hunk, after) <= raggedness(best, after) { best = hunk }
    }

    aligned.push(best)
  }

  aligned.reversed()
}

// A whole block starts far to the left, and brings the blank line that sets it off.
fn raggedness(hunk: Hunk, after: [[u8]]) -> (Int, Bool) {
  added = after[hunk.new_start..hunk.new_end]
  first = added.first_where(line => not line.is_empty()) else return (0, false)
  (lines.indent(first), not added[0].is_empty() and not added[added.size - 1].is_empty())
}
