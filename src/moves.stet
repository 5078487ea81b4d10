// Finds the definitions that a stage moves. A diff shows one as added, but it's neither new nor an
// overload, and the candidate has probably finished it where it was.
import ./definitions { Definition }
import ./hunks { Hunk }
import ./lines
import ./scopes { Scope, ScopedName }
import ./source { Source, Sources }

// A definition may change its kind as it moves, and its class may be renamed.
fn name_of(definition: Definition, kept: Set<Scope>) -> ScopedName {
  ScopedName(definition).of_any_kind().across_stage(kept)
}

// The signature tells a definition from its overloads.
data Signed { name: ScopedName, signature: List<u8> }

// What one of the exercise's versions defines, by line, and how often.
type Catalog {
  source: read Source,
  of_lines: Map<Int, Signed> = Map(),
  signed: Map<Signed, Int> = Map(),
  names: Map<ScopedName, Int> = Map(),
}

fn Catalog.new(source: Source, kept: Set<Scope>) -> Catalog {
  var catalog = Catalog { source }
  for number, line in source.definitions {
    signed = Signed { name: name_of(line else continue, kept), signature: source.signature(number) }
    catalog.names.increment(signed.name)
    catalog.signed.increment(signed)
    catalog.of_lines[number] = signed
  }

  catalog
}

// The innermost definition that a row with this indent would be in, if put above `line`.
fn Catalog.around(self, line: Int, indent: Int) -> Signed? {
  headers = @source.outline.headers_above(line, indent)
  @of_lines[try headers.first_where(header => @of_lines.has(header))]
}

// The innermost definition that the first row from `line` on is a part of.
fn Catalog.below(self, line: Int) -> Signed? {
  row = line + try @source.lines[line..].find_where(each => not lines.is_blank(each))
  @around(row + 1, lines.indent(@source.lines[row]) + 1)
}

// Returns where each hunk starts that can't be merged into the candidate's file because of a move.
pub fn obstructed(sources: Sources, changes: [Hunk]) -> Set<Int> {
  var starts = Set<Int>()
  if changes.all(hunk => hunk.only_adds()) { return starts }

  kept = scopes.kept(sources.base, sources.next)
  (base, next) = (Catalog(sources.base, kept), Catalog(sources.next, kept))
  doubled = doubled_lines(base, next, sources.mine, kept)
  for index, hunk in changes {
    if not hunk.only_adds() { continue }
    added = sources.next.lines[hunk.new_start..hunk.new_end]
    indent = lines.indent(added.first_where(line => not lines.is_blank(line)) else continue)
    (in_base, in_next) = (base.around(hunk.old_start, indent), next.around(hunk.new_start, indent))
    is_last_part = changes.get(index + 1)?.new_start != hunk.new_end
    if doubled[hunk.new_start..hunk.new_end].has(true)
        or is_mispaired(in_base, in_next, base, next)
        or (is_last_part
          and is_mispaired(base.below(hunk.old_end), next.below(hunk.new_end), base, next)) {
      starts.add(hunk.new_start)
    }
  }

  starts
}

// For each of the stage's lines, whether adding it would move a definition to where the candidate
// has one of that name. It's a move if the exercise had it already, or if its name has lost a
// signature, since it may be that definition with other parameters.
fn doubled_lines(base: Catalog, next: Catalog, mine: Source, kept: Set<Scope>) -> List<Bool> {
  changed = Set.of(base.signed.filter_map((signed, count) => {
    if (next.signed.get(signed) else 0) < count { signed.name } else { none }
  }))

  var own = Set<ScopedName>()
  for line in mine.definitions {
    definition = line else continue
    own.add(ScopedName(definition).of_any_kind())
    own.add(name_of(definition, kept))
  }

  my_scopes = scopes.all_in(mine)
  List.filled_by(next.source.lines.size, number => {
    name = ScopedName(next.source.definitions[number] else return false).of_any_kind()
    signed = next.of_lines[number]
    is_moved = next.signed[signed] <= (base.signed.get(signed) else 0) or changed.has(signed.name)

    // If the candidate has no scope of that name, it may be any that's been renamed.
    is_moved
      and (own.has(name)
        or (not my_scopes.has(name.scope) and own.has(ScopedName { ..name, scope: :unkept })))
  })
}

// Where definitions with similar bodies change places, a diff can show one as turning into the
// other. What it adds to that body would then go into the wrong one of the candidate's.
fn is_mispaired(in_base: Signed?, in_next: Signed?, base: Catalog, next: Catalog) -> Bool {
  (some(given), some(staged)) = (in_base, in_next) else return false
  if given.name != staged.name {
    return next.names.has(given.name) or base.names.has(staged.name)
  }

  has_overloads = base.names[given.name] > 1 or next.names[staged.name] > 1
  has_overloads and given != staged
}
