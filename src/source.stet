// A file's lines, with its blocks and its definitions. A merge works these out once for each of its
// files, and hands them to whatever needs them.
import ./definitions { Definition }
import ./outline { Outline }
import ./rows

pub data Source { lines: [[u8]], outline: Outline, definitions: List<Definition?> }

pub fn Source.new(lines: [[u8]]) -> Source {
  claim result.lines == lines and result.outline.keys.map(key => key.trim()) == rows.of_lines(lines)

  Source { lines, outline: Outline(lines), definitions: definitions.of_lines(lines) }
}

// The three files of a merge, which have these names throughout. `base` is the exercise's version
// before a stage, `next` is the stage's version, and `mine` is the candidate's file.
pub data Sources { base: Source, next: Source, mine: Source }

pub fn Source.signature(self, line: Int) -> List<u8> { definitions.signature(@lines[line..]) }
