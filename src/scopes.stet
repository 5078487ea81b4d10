// "This name in this scope", which is how a definition in one file is recognized in another.
//
// `ScopedName(definition)` is the strictest form, and each method below loosens it in one way. So
// whatever two callers do differently shows in the methods that they call.
import ./definitions { Definition, Kind }
import ./lines
import ./source { Source }

// With no `kind`, it's that name as any kind of thing.
pub data ScopedName { text: List<u8>, kind: Kind?, scope: Scope }

pub type Scope =
  | top_level
  | inside(owner: List<u8>)        // directly in the class, function or receiver of that name
  | unkept                         // in one that the stage adds, removes or renames
  | under(blocks: List<List<u8>>)  // in just these blocks, from the innermost out
  | anywhere

pub fn ScopedName.new(definition: Definition) -> ScopedName {
  Definition { name, owner, .. } = definition
  ScopedName { text: name.text, kind: name.kind, scope: scope_of(owner) }
}

fn scope_of(owner: [u8]) -> Scope {
  if owner.is_empty() { :top_level } else { :inside(owner) }
}

pub fn ScopedName.as_kind(take self, kind: Kind) -> ScopedName { ScopedName { ..self, kind } }

pub fn ScopedName.of_any_kind(take self) -> ScopedName { ScopedName { ..self, kind: none } }

pub fn ScopedName.in_any_scope(take self) -> ScopedName { ScopedName { ..self, scope: :anywhere } }

// Scopes that the stage doesn't keep count as one, since one may be another renamed.
pub fn ScopedName.across_stage(take self, kept: Set<Scope>) -> ScopedName {
  if kept.has(@scope) { self } else { ScopedName { ..self, scope: :unkept } }
}

// The scopes that a stage leaves in place.
pub fn kept(base: Source, next: Source) -> Set<Scope> { all_in(base).intersection(all_in(next)) }

// The top level, the classes, and whatever else has a definition in it.
pub fn all_in(source: Source) -> Set<Scope> {
  var found = Set<Scope>()
  found.add(:top_level)
  for line in source.definitions {
    definition = line else continue
    found.add(scope_of(definition.owner))
    if definition.name.kind is :class { found.add(:inside(definition.name.text)) }
  }

  found
}

// Names any row, for telling one block from another. A definition keeps its name when its
// parameters change, and any other row is known by its text.
pub fn of_row(source: Source, line: Int) -> ScopedName {
  if source.definitions[line] is some(definition) { return ScopedName(definition) }
  ScopedName { text: source.lines[line].trim(), kind: none, scope: :anywhere }
}

// Names any row, for finding what a decorator is on. Every block around it counts, and not just
// its owner. Its kind doesn't, except that an assignment can't take a function's decorator, even
// if what it assigns is a function.
pub fn of_decorated_row(source: Source, line: Int) -> ScopedName {
  row = source.lines[line]
  headers = source.outline.headers_above(line, lines.indent(row))
  ScopedName {
    text: name_or_text(source, line),
    kind: if definitions.is_assignment(row) { :value } else { none },
    scope: :under(headers.map(header => copy name_or_text(source, header))),
  }
}

fn name_or_text(source: Source, line: Int) -> [u8] {
  if source.definitions[line] is some(found) { found.name.text } else { source.lines[line].trim() }
}
