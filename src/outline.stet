// The shape of a source file, read from its indentation so that it suits any language.
//
// A *row* is a line that isn't blank, and *slot* n is the place just above row n. Blank lines are
// left out because any two look alike, so they say nothing about where a place has moved to.
//
// A row's *depth* is its indent, unless that says nothing about its block. A comment is at least as
// deep as the code below it, and the inside of a string or a comment is deeper than its first row.
import ./decorators
import ./lines
import ./quoting
import ./rows
import ./statements

pub type Outline {
  pub readonly keys: List<[u8]>,  // each row, as `lines.key` gives it
  line_numbers: List<Int>,
  pub readonly parents: List<Int?>,  // for each row, the one that opens its block
  depths: List<Int>,
  floors: List<Int>,  // for each row, the depth of the left edge, which is 0 unless it's quoted
  unfinished: List<Int?>,  // for each line, as `statements.unfinished` gives it
  decorated: Set<Int>,  // as `Stack.later_lines` gives them
  line_count: Int,
}

pub fn Outline.new(all_lines: [[u8]]) -> Outline {
  claim result.keys.map(key => key.trim()) == rows.of_lines(all_lines)

  var outline = Outline {
    keys: [],
    line_numbers: [],
    parents: [],
    depths: [],
    floors: [],
    unfinished: statements.unfinished(all_lines),
    decorated: Set.of(decorators.stacks(all_lines).flat_map(stack => stack.later_lines())),
    line_count: all_lines.size,
  }

  contexts = quoting.contexts(all_lines)
  indents = code_indents(all_lines, contexts)
  var quoted_floor = 0
  for number, line in all_lines {
    invariant outline.keys.map(key => key.trim()) == rows.of_lines(all_lines[..number])

    if lines.is_blank(line) { continue }
    floor = if contexts[number] is :code { 0 } else { quoted_floor }
    depth = floor + indents[number]
    if contexts[number] is :code { quoted_floor = depth + 1 }
    outline.parents.push(outline.shallower_row(outline.size(), depth))
    outline.depths.push(depth)
    outline.floors.push(floor)
    outline.keys.push(lines.key(line))
    outline.line_numbers.push(number)
  }

  outline
}

// Returns each line's indent, or for a comment that of the code below it, if that's greater.
fn code_indents(all_lines: [[u8]], contexts: [quoting.Context]) -> List<Int> {
  var indents = all_lines.map(line => lines.indent(line)), below = 0
  for number, line in reverse all_lines {
    if contexts[number] is not :code or lines.is_blank(line) { continue }
    if quoting.is_comment(line.trim()) {
      indents[number] = max(indents[number], below)
    } else {
      below = indents[number]
    }
  }

  indents
}

pub fn Outline.size(self) -> Int { @keys.size }

pub fn Outline.indent(self, row: Int) -> Int { lines.indent(@keys[row]) }

pub fn Outline.margin(self, row: Int) -> [u8] { lines.margin(@keys[row]) }

// For each row that opens a block, the margins of the rows that are directly in it.
pub fn Outline.inner_margins(self) -> Map<Int, Set<List<u8>>> {
  var margins = Map<Int, Set<List<u8>>>()
  for row, parent in @parents {
    margins.get_or_insert(parent else continue, Set()).add(@margin(row))
  }

  margins
}

// The row that opens the block which a line with this indent would belong to, if put in `slot`.
pub fn Outline.parent_at(self, slot: Int, indent: Int) -> Int? {
  @shallower_row(slot, @floor(slot) + indent)
}

// The nearest row above the slot that's less deep than this.
fn Outline.shallower_row(self, slot: Int, depth: Int) -> Int? {
  if slot == 0 { return none }
  var row = slot - 1
  while @depths[row] >= depth { row = try @parents[row] }
  row
}

fn Outline.floor(self, slot: Int) -> Int {
  if slot == @size() { 0 } else { @floors[slot] }
}

// Whether the slot is inside a string or a comment of several lines.
pub fn Outline.is_quoted(self, slot: Int) -> Bool { @floor(slot) > 0 }

// The row that a block is known by, where `row` opens it but may be only the end of its header.
pub fn Outline.header_of(self, row: Int) -> Int {
  var header = row
  while "\{)".has(@keys[header].trim()[0]) and @splits_statement(header, @indent(header)) {
    above = @shallower_row(header, @depths[header] + 1) else break
    if @depths[above] < @depths[header] { break }
    header = above
  }

  header
}

// The first line of each block that a row with this indent would be in, if put above `line`. The
// innermost comes first.
pub fn Outline.headers_above(self, line: Int, indent: Int) -> List<Int> {
  var headers = List<Int>(), parent = @parent_at(@slot_of(line), indent)
  while parent is some(row) {
    headers.push(@line_numbers[@header_of(row)])
    parent = @parents[row]
  }

  headers
}

// The slot that the place just above this line is in.
pub fn Outline.slot_of(self, line: Int) -> Int {
  @line_numbers.partition_point(number => number < line)
}

// The slot's blank lines are those in `first_line..end_line`.
pub fn Outline.first_line(self, slot: Int) -> Int {
  if slot == 0 { 0 } else { @line_numbers[slot - 1] + 1 }
}

pub fn Outline.end_line(self, slot: Int) -> Int {
  if slot == @size() { @line_count } else { @line_numbers[slot] }
}

// Whether the slot is between two paragraphs, or at an end of the file.
pub fn Outline.is_break(self, slot: Int) -> Bool {
  slot == 0 or slot == @size() or @first_line(slot) < @end_line(slot)
}

// Whether a line with this indent, if put in `slot`, would take over the rows below it.
pub fn Outline.splits_block(self, slot: Int, indent: Int) -> Bool {
  slot < @size() and @depths[slot] > @floor(slot) + indent
}

// Whether a line with this indent, if put in `slot`, would come between two parts of a statement.
pub fn Outline.splits_statement(self, slot: Int, indent: Int) -> Bool {
  @unfinished[@end_line(slot)] is some(unfinished) and unfinished >= indent
}

// Whether a line in `slot` would come between a decorator and what it's on.
pub fn Outline.splits_stack(self, slot: Int) -> Bool { @decorated.has(@end_line(slot)) }

// Whether whole statements with this indent could go just above `line`.
pub fn Outline.is_between_statements(self, line: Int, indent: Int) -> Bool {
  slot = @slot_of(line)
  not (@is_quoted(slot)
    or @splits_block(slot, indent)
    or @splits_statement(slot, indent)
    or @splits_stack(slot))
}

// Whether the first row from `line` on begins a statement, as `}` and `else:` don't.
pub fn Outline.starts_statement(self, line: Int) -> Bool {
  slot = @slot_of(line)
  slot < @size() and @is_between_statements(line, @indent(slot))
}

// Returns the line after the block that the first row in `start..end` is in, if a row there is
// outside it.
pub fn Outline.block_end(self, start: Int, end: Int) -> Int? {
  first = @slot_of(start)
  offset = try @depths[first..@slot_of(end)].find_where(depth => depth < @depths[first])
  @first_line(first + offset)
}
