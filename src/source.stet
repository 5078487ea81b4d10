// A file's lines, with its blocks and its definitions.
import ./definitions { Definition }
import ./outline { Outline }

pub data Source { lines: [[u8]], outline: Outline, definitions: List<Definition?> }

pub fn Source.new(lines: [[u8]]) -> Source {
  Source { lines, outline: Outline(lines), definitions: definitions.of_lines(lines) }
}

pub fn Source.signature(self, line: Int) -> List<u8> { definitions.signature(@lines[line..]) }
