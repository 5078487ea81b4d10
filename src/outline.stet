// The shape of a source file, read from its indentation so that it suits any language.
//
// A *row* is a line that isn't blank, and *slot* n is the place just above row n. Blank lines are
// left out because any two look alike, so they say nothing about where a place has moved to.
import ./lines
import ./rows

pub type Outline {
  pub readonly keys: List<[u8]>,  // each row, as `lines.key` gives it
  line_numbers: List<Int>,
  pub readonly parents: List<Int?>,  // for each row, the one that opens its block
  line_count: Int,
}

pub fn Outline.new(all_lines: [[u8]]) -> Outline {
  claim result.keys.map(key => key.trim()) == rows.of_lines(all_lines)

  var outline = Outline { keys: [], line_numbers: [], parents: [], line_count: all_lines.size }
  for number, line in all_lines {
    invariant outline.keys.map(key => key.trim()) == rows.of_lines(all_lines[..number])

    if lines.is_blank(line) { continue }
    parent = outline.parent_at(outline.size(), lines.indent(line))
    outline.parents.push(parent)
    outline.keys.push(lines.key(line))
    outline.line_numbers.push(number)
  }

  outline
}

pub fn Outline.size(self) -> Int { @keys.size }

pub fn Outline.indent(self, row: Int) -> Int { lines.indent(@keys[row]) }

pub fn Outline.margin(self, row: Int) -> [u8] { lines.margin(@keys[row]) }

// For each row that opens a block, the margins of the rows that are directly in it.
pub fn Outline.inner_margins(self) -> Map<Int, Set<List<u8>>> {
  var margins = Map<Int, Set<List<u8>>>()
  for row, parent in @parents {
    margins.get_or_insert(parent else continue, Set()).add(@margin(row))
  }

  margins
}

// The row that opens the block which a line with this indent would belong to, if put in `slot`.
pub fn Outline.parent_at(self, slot: Int, indent: Int) -> Int? {
  if slot == 0 { return none }
  var row = slot - 1
  while @indent(row) >= indent { row = try @parents[row] }
  row
}

// The slot that the place just above this line is in.
pub fn Outline.slot_of(self, line: Int) -> Int {
  @line_numbers.partition_point(number => number < line)
}

// The slot's blank lines are those in `first_line..end_line`.
pub fn Outline.first_line(self, slot: Int) -> Int {
  if slot == 0 { 0 } else { @line_numbers[slot - 1] + 1 }
}

pub fn Outline.end_line(self, slot: Int) -> Int {
  if slot == @size() { @line_count } else { @line_numbers[slot] }
}

// Whether the slot is between two paragraphs, or at an end of the file.
pub fn Outline.is_break(self, slot: Int) -> Bool {
  slot == 0 or slot == @size() or @first_line(slot) < @end_line(slot)
}

// Whether a line with this indent, if put in `slot`, would take over the rows below it.
pub fn Outline.splits_block(self, slot: Int, indent: Int) -> Bool {
  slot < @size() and @indent(slot) > indent
}
