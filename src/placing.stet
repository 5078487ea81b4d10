// Finds the place in the candidate's file that matches a place in the exercise's.
import diff
import ./headings
import ./lines
import ./outline { Outline }
import ./scopes { ScopedName }
import ./source { Source }

// The exercise's earlier version of a file, lined up with the candidate's.
pub type Alignment {
  pub readonly base: read Outline,
  pub readonly mine: read Outline,
  matches: List<Int?>,  // for each of the base's rows, the same row in the candidate's file
  // For each of the base's slots, the first and the last of the candidate's that it may have
  // become.
  lowest: List<Int>,
  highest: List<Int>,
  written: List<Bool>,      // for each of the candidate's rows, whether it's their own
  reindented: Reindented?,  // none if the two files have the same step of indentation
  base_labels: Labels,
  my_labels: Labels,
}

// What each of a file's rows is known by, and how many are known by that.
type Labels { of_rows: List<ScopedName>, counts: Map<ScopedName, Int> }

fn Labels.new(source: Source) -> Labels {
  var labels = Labels { of_rows: [], counts: Map() }
  for number, line in source.lines {
    if lines.is_blank(line) { continue }
    label = scopes.of_row(source, number)
    labels.counts.increment(label)
    labels.of_rows.push(label)
  }

  labels
}

fn Labels.has_more_of(self, label: ScopedName, other: Labels) -> Bool {
  (@counts.get(label) else 0) > (other.counts.get(label) else 0)
}

// What shows which blocks were re-indented, in a file that has no clear step.
type Reindented {
  shifted: Set<Int>,  // the base's rows whose block has a row that's now at another margin
  base_margins: Map<Int, Set<List<u8>>>,
  my_margins: Map<Int, Set<List<u8>>>,
}

pub fn Alignment.new(
  base_source: Source,
  my_source: Source,
  is_step_unclear: Bool = false,
) -> Alignment {
  base = base_source.outline
  mine = my_source.outline
  var matches = List<Int?>.filled(base.size(), none), written = List.filled(mine.size(), true)
  for change in diff.items(base.keys, mine.keys) {
    if change is :same(base_row, my_row) { (matches[base_row], written[my_row]) = (my_row, false) }
  }

  var lowest = List.filled(base.size() + 1, 0), highest = List.filled(base.size() + 1, mine.size())
  for row, found in matches { lowest[row + 1] = found.map(at => at + 1) else lowest[row] }
  for row, found in reverse matches { highest[row] = found else highest[row + 1] }

  reindented = if is_step_unclear { Reindented(base, mine, matches, written) } else { none }
  Alignment {
    base,
    mine,
    matches,
    lowest,
    highest,
    written,
    reindented,
    base_labels: Labels(base_source),
    my_labels: Labels(my_source),
  }
}

fn Reindented.new(base: Outline, mine: Outline, matches: [Int?], written: [Bool]) -> Reindented {
  // A row that's in a block of the candidate's own was wrapped, which changes no step.
  var moved = Map<List<u8>, Set<List<u8>>>()
  for row, parent in mine.parents {
    if written[row] and not (parent is some(at) and written[at]) {
      moved.get_or_insert(mine.keys[row].trim(), Set()).add(mine.margin(row))
    }
  }

  var shifted = Set<Int>()
  for row, parent in base.parents {
    text = base.keys[row].trim()
    if matches[row] is not none or headings.word_count(text) == 0 { continue }
    if moved.get(text) is some(margins) and not margins.has(base.margin(row)) {
      shifted.add(parent else continue)
    }
  }

  Reindented { shifted, base_margins: base.inner_margins(), my_margins: mine.inner_margins() }
}

pub fn Alignment.survives(self, base_row: Int) -> Bool { @matches[base_row] is not none }

// Whether the candidate wrote any of their rows in `start..end`.
pub fn Alignment.has_own_row(self, start: Int, end: Int) -> Bool { @written[start..end].has(true) }

// Whether the candidate's rows in `start..end` touch what became of the base's `slot`.
pub fn Alignment.is_near(self, slot: Int, start: Int, end: Int) -> Bool {
  start <= @highest[slot] and end >= @lowest[slot]
}

// Returns the line of the candidate's file above which to put `added`, which the stage puts above
// the base's `line`. Returns none if there's no safe place. `added` can't be all blank.
pub fn Alignment.place(self, line: Int, added: [[u8]]) -> Int? {
  slot = @base.slot_of(line)
  blanks_above = line - @base.first_line(slot)
  follows_closely = slot > 0 and blanks_above == 0 and not lines.is_blank(added[0])
  rows = added.filter(each => not lines.is_blank(each))
  chosen = try @choose_slot(slot, rows, follows_closely)
  if @is_in_other_block(slot, chosen, lines.indent(rows[0])) { return none }
  if @is_reindented(slot, chosen, lines.margin(rows[0])) { return none }

  // The addition keeps its spacing on the side where it doesn't bring a blank line of its own.
  (first, end) = (@mine.first_line(chosen), @mine.end_line(chosen))
  if follows_closely or lines.is_blank(added[0]) { return min(first + blanks_above, end) }
  max(end - (@base.end_line(slot) - line), first)
}

fn Alignment.choose_slot(self, slot: Int, rows: [[u8]], follows_closely: Bool) -> Int? {
  has_above = slot == 0 or @survives(slot - 1)
  has_below = slot == @base.size() or @survives(slot)
  if not has_above and not has_below { return none }

  indent = lines.indent(rows[0])
  (low, high) = (@lowest[slot], @highest[slot])
  is_undisturbed =
    has_above and has_below and low == high and @mine.is_quoted(low) == @base.is_quoted(slot)

  // An addition that isn't a whole block changes which block the lines around it are in.
  if @base.splits_block(slot, indent) or rows.any(row => lines.indent(row) < indent) {
    return if is_undisturbed and not @takes_decorator(slot, low) { low } else { none }
  }

  var slots = List<Int>()
  for my_slot in low..=high {
    if @is_same_block(slot, my_slot, indent, has_above)
        and not @takes_decorator(slot, my_slot)
        and not @mine.splits_block(my_slot, indent)
        and (is_undisturbed or not @splits_own_text(slot, my_slot, indent))
        and (my_slot == high or not @continues_block(my_slot, indent)) {
      slots.push(my_slot)
    }
  }

  if has_above and (follows_closely or not has_below) { return slots.first() }

  // A break keeps a comment or a decorator of the candidate's with the line that it's about.
  if @base.is_break(slot) and slots.last_where(each => @mine.is_break(each)) is some(found) {
    return found
  }

  slots.last()
}

// Whether a line with this indent would be inside a string, a comment or a statement in the
// candidate's file, though the stage doesn't put it in one.
fn Alignment.splits_own_text(self, slot: Int, my_slot: Int, indent: Int) -> Bool {
  @mine.is_quoted(my_slot) != @base.is_quoted(slot)
    or (@mine.splits_statement(my_slot, indent) and not @base.splits_statement(slot, indent))
}

// Whether a line would come between a decorator of the candidate's and what it's on.
fn Alignment.takes_decorator(self, slot: Int, my_slot: Int) -> Bool {
  @mine.splits_stack(my_slot) and not @base.splits_stack(slot)
}

// Whether a line with this indent would be in the same block in both files.
fn Alignment.is_same_block(self, slot: Int, my_slot: Int, indent: Int, has_above: Bool) -> Bool {
  my_parent = @mine.parent_at(my_slot, indent)
  parent = @base.parent_at(slot, indent) else return my_parent is none
  if @survives(parent) { return my_parent == @matches[parent] }

  // The candidate has reworded the line that opens the block, so go by the row above instead.
  has_above and my_parent is not none and my_parent == @mine.parent_at(@lowest[slot], indent)
}

// Blocks with the same rows line up just as well if the candidate has moved or deleted one. So each
// block around the line has to have the same label in both files, or a new one in place of the old.
fn Alignment.is_in_other_block(self, slot: Int, my_slot: Int, indent: Int) -> Bool {
  var parent = @base.parent_at(slot, indent), my_parent = @mine.parent_at(my_slot, indent)
  while parent is some(row) and my_parent is some(my_row) {
    given = @base_labels.of_rows[@base.header_of(row)]
    own = @my_labels.of_rows[@mine.header_of(my_row)]
    is_reworded =
      @base_labels.has_more_of(given, @my_labels) and @my_labels.has_more_of(own, @base_labels)
    if given != own and not is_reworded { return true }
    (parent, my_parent) = (@base.parents[row], @mine.parents[my_row])
  }

  false
}

// Whether a line with this margin would be inside a block that the candidate has re-indented.
fn Alignment.is_reindented(self, slot: Int, my_slot: Int, margin: [u8]) -> Bool {
  signs = @reindented else return false
  parent = @base.parent_at(slot, margin.size) else return false
  my_parent = @mine.parent_at(my_slot, margin.size) else return true
  if signs.shifted.has(parent) or @mine.margin(my_parent) != @base.margin(parent) { return true }

  // The candidate may have replaced every row in the block.
  signs.base_margins.get(parent) is some(given)
    and given.has(margin)
    and signs.my_margins.get(my_parent) is some(now)
    and not now.has(margin)
}

// Whether the row below the slot finishes the block above it, as `}` and `else:` do.
fn Alignment.continues_block(self, my_slot: Int, indent: Int) -> Bool {
  not @mine.is_break(my_slot)
    and @mine.indent(my_slot - 1) > indent
    and @mine.indent(my_slot) == indent
}
