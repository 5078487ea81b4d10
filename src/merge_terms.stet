// The terms of the merge's claims, and the lemmas that prove them. Nothing here runs.
part of merge

// Nothing that `next` adds to `base` is left out of `text`, unless `mine` had it already.
pub spec fn has_additions(base: [u8], next: [u8], mine: [u8], text: [u8]) -> Bool {
  offers_additions(base, next, mine, text, []) and has_new_rows(base, next, mine, text)
}

// Each run of lines that `next` adds is whole in `text`, or was in `mine` already, or is a clash.
spec fn offers_additions(base: [u8], next: [u8], mine: [u8], text: [u8], clashes: [Clash]) -> Bool {
  next == base or next == mine or every hunk in parts_of(base, next) {
    added = lines.split(next)[hunk.new_start..hunk.new_end]
    is_dealt_with(added, mine, clashes) or rows.has_run(rows.of_text(text), rows.of_lines(added))
  }
}

// The parts of a stage's change. The prover can suppose that this one call returns.
fn parts_of(base: [u8], next: [u8]) -> List<Hunk> {
  claim hunks.are_complete(result, lines.split(base), lines.split(next))

  parts.between(Source(lines.split(base)), Source(lines.split(next)))
}

spec fn is_dealt_with(added: [[u8]], mine: [u8], clashes: [Clash]) -> Bool {
  rows.has_run(rows.of_text(mine), rows.of_lines(added))
    or clashes.any(clash => clash.added == joined_end_to_end(added))
}

// However the texts were lined up, no row that's new in `next` is left out.
spec fn has_new_rows(base: [u8], next: [u8], mine: [u8], text: [u8]) -> Bool {
  every row in rows.of_text(next) {
    rows.of_text(base).has(row) or rows.of_text(mine).has(row) or rows.of_text(text).has(row)
  }
}

spec fn is_proposed(added: [[u8]], mine: [u8], insertions: [Insertion], clashes: [Clash]) -> Bool {
  is_dealt_with(added, mine, clashes)
    or insertions.any(insertion => rows.of_text(insertion.text) == rows.of_lines(added))
}

spec fn is_row_proposed(row: [u8], mine: [u8], insertions: [Insertion]) -> Bool {
  rows.of_text(mine).has(row) or insertions.any(insertion => rows.of_text(insertion.text).has(row))
}

proof fn hunks_have_new_rows(
  base: [[u8]],
  next: [[u8]],
  changes: [Hunk],
  mine: [u8],
  insertions: [Insertion],
) {
  require every hunk in changes { 0 <= hunk.new_start <= hunk.new_end <= next.size }
  require every number, line in next {
    changes.any(hunk => hunk.new_start <= number < hunk.new_end)
      or base.any(earlier => earlier.trim() == line.trim())
  }

  require every hunk in changes {
    is_proposed(next[hunk.new_start..hunk.new_end], mine, insertions, [])
  }

  claim every row in rows.of_lines(next) {
    rows.of_lines(base).has(row) or is_row_proposed(row, mine, insertions)
  }

  prove every number, line in next {
    row = line.trim()
    row.size == 0 or rows.of_lines(base).has(row) or is_row_proposed(row, mine, insertions)
  } by {
    if changes.first_where(hunk => hunk.new_start <= number < hunk.new_end) is some(hunk) {
      added = next[hunk.new_start..hunk.new_end]
      prove line.trim().size == 0 or rows.of_lines(added).has(line.trim())
    }
  }
}

proof fn insertions_bring_rows(text: [u8], insertions: [Insertion]) {
  require lines.has_insertions(text, insertions)
  claim every insertion in insertions {
    every row in rows.of_text(insertion.text) { rows.of_text(text).has(row) }
  }
}
