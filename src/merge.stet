// Merges a stage's additions into a file that the candidate has changed. It only ever inserts
// lines. Anything else that the stage does to the file is reported as a clash.
//
// parts.stet divides the change, judging.stet says where each part goes, and fitting.stet puts it
// in the candidate's style.
part merge_terms

import ./fitting { Fitted, Fitter }
import ./hunks { Hunk }
import ./imports
import ./indentation
import ./judging { Reason }
import ./lines { Insertion }
import ./parts
import ./rows
import ./source { Source, Sources }

// A change that was left out.
pub data Clash { reason: Reason, removed: List<u8> = [], added: List<u8> = [] }

fn Clash.new(reason: Reason, part: Hunk, sources: Sources) -> Clash {
  Clash {
    reason,
    removed: concat(sources.base.lines[part.old_start..part.old_end]),
    added: concat(sources.next.lines[part.new_start..part.new_end]),
  }
}

pub data Merged { text: List<u8>, clashes: List<Clash> }

// Takes what `next` adds to `base`, and adds it to `mine`.
pub fn merge(base: [u8], next: [u8], mine: [u8]) -> Merged {
  claim lines.loses_no_line(mine, result.text)
  claim result.clashes.any(clash => clash.reason is :not_text)
    or offers_additions(base, next, mine, result.text, result.clashes)
  claim if result.clashes.is_empty() { has_additions(base, next, mine, result.text) }

  if next == base or next == mine { return Merged { text: copy mine, clashes: [] } }
  if base.has(0) or next.has(0) or mine.has(0) {
    return Merged { text: copy mine, clashes: [Clash { reason: :not_text }] }
  }

  uses_crlf = mine.find('\n') is some(at) and mine[..at].ends_with("\r")
  whole = lines.finish(mine, uses_crlf)
  (insertions, clashes) = propose(base, next, whole, uses_crlf)
  text = if insertions.is_empty() { copy mine } else { lines.insert(whole, insertions) }
  proof insertions_bring_rows(text, insertions)
  Merged { text, clashes }
}

// Returns what to insert into `mine`, in order, and what can't be.
fn propose(base: [u8], next: [u8], mine: [u8], uses_crlf: Bool) -> (List<Insertion>, List<Clash>) {
  claim every hunk in parts_of(base, next) {
    is_proposed(lines.split(next)[hunk.new_start..hunk.new_end], mine, result.0, result.1)
  }

  claim if result.1.is_empty() {
    every row in rows.of_text(next) {
      rows.of_text(base).has(row) or is_row_proposed(row, mine, result.0)
    }
  }

  (base_lines, next_lines, my_lines) = (lines.split(base), lines.split(next), lines.split(mine))

  // Every part is judged as if the candidate had kept the exercise's step, and then takes theirs.
  step = indentation.compare(base_lines, my_lines)
  undone = step.undo(my_lines, base_lines)
  as_given = undone.map(line => line[..])
  sources = Sources { base: Source(base_lines), next: Source(next_lines), mine: Source(as_given) }
  changes = parts.between(sources.base, sources.next)
  verdicts = judging.verdicts(sources, changes, imports.own(mine, base, next), step is :unclear)
  fitter = Fitter(step, next_lines, my_lines, uses_crlf)

  var fitted = List<Fitted>(), clashes = List<Clash>()
  for done, part in changes {
    invariant every earlier in changes[..done] {
      added = next_lines[earlier.new_start..earlier.new_end]
      is_proposed(added, mine, fitted.map(each => each.insertion), clashes)
    }

    match verdicts[done] {
      :not_needed => {}
      :insert_above(line) => fitted.push(fitter.addition(part, line))
      :decorate(spot) => fitted.push(fitter.decorator(part, spot))
      :clash(reason) => clashes.push(Clash(reason, part, sources))
    }
  }

  insertions = fitting.in_file_order(fitted)
  proof if clashes.is_empty() {
    hunks_have_new_rows(base_lines, next_lines, changes, mine, insertions)
  }

  (insertions, clashes)
}
