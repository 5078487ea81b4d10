// Merges a stage's additions into a file that the candidate has changed. It only ever inserts
// lines. Anything else that the stage does to the file is reported as a clash.
import ./decorating { Spot }
import ./hunks
import ./imports
import ./indentation
import ./judging { Judge, Reason }
import ./lines { Insertion }
import ./parts
import ./rows
import ./source { Source, Sources }

// A change that was left out.
pub data Clash { reason: Reason, removed: List<u8> = [], added: List<u8> = [] }

pub data Merged { text: List<u8>, clashes: List<Clash> }

// Takes what `next` adds to `base`, and adds it to `mine`.
pub fn merge(base: [u8], next: [u8], mine: [u8]) -> Merged {
  claim lines.loses_no_line(mine, result.text)
  claim result.clashes.any(clash => clash.reason is :not_text)
    or offers_additions(base, next, mine, result.text, result.clashes)
  claim if result.clashes.is_empty() { has_additions(base, next, mine, result.text) }

  if next == base or next == mine { return Merged { text: copy mine, clashes: [] } }
  if base.has(0) or next.has(0) or mine.has(0) {
    return Merged { text: copy mine, clashes: [Clash { reason: :not_text }] }
  }

  uses_crlf = mine.find('\n') is some(at) and mine[..at].ends_with("\r")
  whole = lines.finish(mine, uses_crlf)
  (insertions, clashes) = propose(base, next, whole, uses_crlf)
  text = if insertions.is_empty() { copy mine } else { lines.insert(whole, insertions) }
  proof insertions_bring_rows(text, insertions)
  Merged { text, clashes }
}

// Nothing that `next` adds to `base` is left out of `text`, unless `mine` had it already.
pub spec fn has_additions(base: [u8], next: [u8], mine: [u8], text: [u8]) -> Bool {
  offers_additions(base, next, mine, text, []) and has_new_rows(base, next, mine, text)
}

// Each run of lines that `next` adds is whole in `text`, or was in `mine` already, or is a clash.
spec fn offers_additions(base: [u8], next: [u8], mine: [u8], text: [u8], clashes: [Clash]) -> Bool {
  next == base
    or next == mine
    or every hunk in parts.between(Source(lines.split(base)), Source(lines.split(next))) {
      added = lines.split(next)[hunk.new_start..hunk.new_end]
      is_dealt_with(added, mine, clashes) or rows.has_run(rows.of_text(text), rows.of_lines(added))
    }
}

spec fn is_dealt_with(added: [[u8]], mine: [u8], clashes: [Clash]) -> Bool {
  rows.has_run(rows.of_text(mine), rows.of_lines(added))
    or clashes.any(clash => clash.added == joined_end_to_end(added))
}

// However the texts were lined up, no row that's new in `next` is left out.
spec fn has_new_rows(base: [u8], next: [u8], mine: [u8], text: [u8]) -> Bool {
  every row in rows.of_text(next) {
    rows.of_text(base).has(row) or rows.of_text(mine).has(row) or rows.of_text(text).has(row)
  }
}

fn propose(base: [u8], next: [u8], mine: [u8], uses_crlf: Bool) -> (List<Insertion>, List<Clash>) {
  claim every hunk in parts.between(Source(lines.split(base)), Source(lines.split(next))) {
    is_proposed(lines.split(next)[hunk.new_start..hunk.new_end], mine, result.0, result.1)
  }

  claim if result.1.is_empty() {
    every row in rows.of_text(next) {
      rows.of_text(base).has(row) or is_row_proposed(row, mine, result.0)
    }
  }

  (base_lines, next_lines, my_lines) = (lines.split(base), lines.split(next), lines.split(mine))

  // Every hunk is judged as if the candidate had kept the exercise's step, and then takes theirs.
  step = indentation.compare(base_lines, my_lines)
  (mine_as_given, new_lines) = (step.undo(my_lines, base_lines), step.apply(next_lines))
  my_imports = imports.own(mine, base, next)
  lines_as_given = mine_as_given.map(line => line[..])
  sources = Sources {
    base: Source(base_lines),
    next: Source(next_lines),
    mine: Source(lines_as_given),
  }

  changes = parts.between(sources.base, sources.next)
  judge = Judge(sources, changes, my_imports, step is :unclear)
  prove judge.alignment.mine.keys.map(key => key.trim()) == rows.of_text(mine)
  var offsets: List<Size> = [0]
  for each in my_lines { offsets.push(offsets[offsets.size - 1] + each.size) }

  var insertions = List<Insertion>(), decorators = List<Insertion>(), clashes = List<Clash>()
  var line = 0
  for done, hunk in changes {
    invariant every earlier in changes[..done] {
      added = next_lines[earlier.new_start..earlier.new_end]
      is_proposed(added, mine, insertions + decorators, clashes)
    }

    added = next_lines[hunk.new_start..hunk.new_end]
    adapted = new_lines[hunk.new_start..hunk.new_end]
    prove adapted.map(each => each.trim()) == added.map(each => each.trim())
    reason: Reason = match judge.verdict(hunk, added) {
      :not_needed => continue
      :clash(why) => why
      // It would reverse the stage's order, unless both are in the same gap between two rows.
      :insert_above(target) if target < line and not my_lines[target..line].all(lines.is_blank) =>
        :no_place
      :insert_above(0) | :decorate(Spot { above: 0, .. })
        if mine.starts_with(lines.byte_order_mark) => :no_place
      :insert_above(target) => {
        line = max(line, target)
        insertions.push(Insertion { at: offsets[line], text: with_endings(adapted, uses_crlf) })
        continue
      }
      :decorate(spot) => {
        (from, to) = (lines.margin(new_lines[spot.given]), lines.margin(my_lines[spot.own]))
        shifted = indentation.shift(adapted, from, to)
        prove shifted.map(each => each.trim()) == added.map(each => each.trim())
        text = with_endings(shifted, uses_crlf)
        decorators.push(Insertion { at: offsets[spot.above], text })
        continue
      }
    }

    removed = concat(base_lines[hunk.old_start..hunk.old_end])
    clashes.push(Clash { reason, removed, added: concat(added) })
  }

  // A decorator follows its definition, whatever the order, and nothing comes between them.
  in_order = (insertions + decorators).sorted_by(insertion => insertion.at)
  proof if clashes.is_empty() {
    hunks_have_new_rows(base_lines, next_lines, changes, mine, in_order)
  }

  (in_order, clashes)
}

spec fn is_proposed(added: [[u8]], mine: [u8], insertions: [Insertion], clashes: [Clash]) -> Bool {
  is_dealt_with(added, mine, clashes)
    or insertions.any(insertion => rows.of_text(insertion.text) == rows.of_lines(added))
}

spec fn is_row_proposed(row: [u8], mine: [u8], insertions: [Insertion]) -> Bool {
  rows.of_text(mine).has(row) or insertions.any(insertion => rows.of_text(insertion.text).has(row))
}

fn with_endings(added: [List<u8>], uses_crlf: Bool) -> List<u8> {
  proved require every line in added { rows.is_one_line(line) }
  claim rows.of_text(result) == added.map(line => line.trim()).filter(row => row.size > 0)

  var text = List<u8>()
  for done, line in added {
    invariant lines.ends_line(text)
    invariant rows.of_text(text)
      == added[..done].map(each => each.trim()).filter(row => row.size > 0)

    bare = line.strip_suffix("\r\n") else line.strip_suffix("\n") else line
    ending = if uses_crlf { "\r\n" } else { "\n" }
    proof rows.ignores_spacing_after(bare, line[bare.size..])
    proof rows.of_line_added(text, bare, ending)
    text.extend(bare)
    text.extend(ending)
  }

  text
}

proof fn hunks_have_new_rows(
  base: [[u8]],
  next: [[u8]],
  changes: [hunks.Hunk],
  mine: [u8],
  insertions: [Insertion],
) {
  require every hunk in changes { 0 <= hunk.new_start <= hunk.new_end <= next.size }
  require every number, line in next {
    changes.any(hunk => hunk.new_start <= number < hunk.new_end)
      or base.any(earlier => earlier.trim() == line.trim())
  }

  require every hunk in changes {
    is_proposed(next[hunk.new_start..hunk.new_end], mine, insertions, [])
  }

  claim every row in rows.of_lines(next) {
    rows.of_lines(base).has(row) or is_row_proposed(row, mine, insertions)
  }

  prove every number, line in next {
    row = line.trim()
    row.size == 0 or rows.of_lines(base).has(row) or is_row_proposed(row, mine, insertions)
  } by {
    if changes.first_where(hunk => hunk.new_start <= number < hunk.new_end) is some(hunk) {
      added = next[hunk.new_start..hunk.new_end]
      prove line.trim().size == 0 or rows.of_lines(added).has(line.trim())
    }
  }
}

proof fn insertions_bring_rows(text: [u8], insertions: [Insertion]) {
  require lines.has_insertions(text, insertions)
  claim every insertion in insertions {
    every row in rows.of_text(insertion.text) { rows.of_text(text).has(row) }
  }
}
