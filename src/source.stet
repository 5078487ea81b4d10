// A file's lines, with its blocks and its definitions.
import ./definitions { Definition }
import ./outline { Outline }

pub data Source { lines: [[u8]], outline: Outline, definitions: List<Definition?> }

pub fn Source.new(lines: [[u8]]) -> Source {
  Source { lines, outline: Outline(lines), definitions: definitions.of_lines(lines) }
}

pub fn Source.signature(self, line: Int) -> List<u8> { definitions.signature(@lines[line..]) }

pub type Scopes = Set<List<u8>>

// The top level, the classes, and whatever else has a definition in it.
pub fn Source.scopes(self) -> Scopes {
  var scopes = Scopes()
  scopes.add([])
  for line in @definitions {
    definition = line else continue
    scopes.add(definition.owner)
    if definition.name.kind is :class { scopes.add(definition.name.text) }
  }

  scopes
}
