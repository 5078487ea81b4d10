// Turns a stage's lines into insertions that fit the candidate's file, with their indentation and
// their line endings.
import ./decorating { Spot }
import ./hunks { Hunk }
import ./indentation
import ./lines { Insertion }
import ./rows

// `next` is in the candidate's step already, and `offsets` has where each line of `mine` starts.
pub type Fitter {
  pub readonly next: List<List<u8>>,
  mine: [[u8]],
  offsets: List<Size>,
  uses_crlf: Bool,
}
  claim every line in @next { rows.is_one_line(line) }

pub fn Fitter.new(step: indentation.Change, next: [[u8]], mine: [[u8]], uses_crlf: Bool) -> Fitter {
  proved require every line in next { rows.is_one_line(line) }
  claim result.next.map(line => line.trim()) == next.map(line => line.trim())

  var offsets: List<Size> = [0]
  for line in mine { offsets.push(offsets[offsets.size - 1] + line.size) }
  Fitter { next: step.apply(next), mine, offsets, uses_crlf }
}

pub data Fitted { insertion: Insertion, is_decorator: Bool = false }

pub fn Fitter.addition(self, part: Hunk, above: Int) -> Fitted {
  claim has_part(result, self, part)

  text = with_endings(@next[part.new_start..part.new_end], @uses_crlf)
  Fitted { insertion: Insertion { at: @offsets[above], text } }
}

// A decorator takes its definition's margin, even in a file that has no clear step.
pub fn Fitter.decorator(self, part: Hunk, spot: Spot) -> Fitted {
  claim has_part(result, self, part)

  added = @next[part.new_start..part.new_end]
  shifted = indentation.shift(added, lines.margin(@next[spot.given]), lines.margin(@mine[spot.own]))
  prove shifted.map(line => line.trim()) == added.map(line => line.trim())
  text = with_endings(shifted, @uses_crlf)
  Fitted { insertion: Insertion { at: @offsets[spot.above], text }, is_decorator: true }
}

// Decorators come last in their place, so that nothing comes between one and its definition.
pub fn in_file_order(all: [Fitted]) -> List<Insertion> {
  claim every each in all { result.has(each.insertion) }

  all.sorted_by(each => (each.insertion.at, each.is_decorator)).map(each => each.insertion)
}

fn with_endings(added: [List<u8>], uses_crlf: Bool) -> List<u8> {
  proved require every line in added { rows.is_one_line(line) }
  claim rows.of_text(result) == added.map(line => line.trim()).filter(row => row.size > 0)

  var text = List<u8>()
  for done, line in added {
    invariant lines.ends_line(text)
    invariant rows.of_text(text)
      == added[..done].map(each => each.trim()).filter(row => row.size > 0)

    bare = lines.without_ending(line)
    ending = if uses_crlf { "\r\n" } else { "\n" }
    proof rows.ignores_spacing_after(bare, line[bare.size..])
    proof rows.of_line_added(text, bare, ending)
    text.extend(bare)
    text.extend(ending)
  }

  text
}

pub spec fn has_part(fitted: Fitted, fitter: Fitter, part: Hunk) -> Bool {
  trimmed = fitter.next.map(line => line.trim())[part.new_start..part.new_end]
  rows.of_text(fitted.insertion.text) == trimmed.filter(row => row.size > 0)
}
