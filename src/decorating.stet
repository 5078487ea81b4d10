// Finds where a stage's decorator goes in the candidate's file. That goes by the name of what it's
// on, and not by the lines around it, which may all have changed or moved.
import ./comments { Comment }
import ./decorators { Decorator, Stack }
import ./hunks { Hunk }
import ./lines
import ./scopes { ScopedName }
import ./source { Source, Sources }

// `is_there` has the candidate's line that matches the part's first.
pub type Finding = goes(Spot) | is_there(line: Int) | has_no_subject

// The decorator is on the stage's line `given`. It's to be on the candidate's line `own`, and is
// put just above their line `above`.
pub data Spot { given: Int, own: Int, above: Int }

// Returns a finding for each part that only adds a decorator, by the line that it starts at.
pub fn find(sources: Sources, parts: [Hunk]) -> Map<Int, Finding> {
  added = added_by(parts, sources.next)
  var findings = Map<Int, Finding>()
  if added.is_empty() { return findings }

  (base, next, mine) = (Index(sources.base), Index(sources.next), Index(sources.mine))
  my_stacks =
    Map.of(decorators.stacks(sources.mine.lines), stack => (stack.subject, stack.decorators))
  for start, each in added {
    findings[start] = if counterpart(each.subject, base, next, mine) is some(subject) {
      my_stack = Stack { decorators: my_stacks.get(subject) else [], subject }
      place(each, sources.next.lines, my_stack, sources.mine.lines)
    } else {
      :has_no_subject
    }
  }

  findings
}

// `outer` are those above it on the same subject.
data Added { decorator: Decorator, has_comment: Bool, outer: List<Decorator>, subject: Int }

fn added_by(parts: [Hunk], next: Source) -> Map<Int, Added> {
  var by_first_row = Map<Int, Hunk>(), added = Map<Int, Added>()
  for part in parts.filter(each => each.only_adds()) {
    offset = next.lines[part.new_start..part.new_end].find_where(line => not lines.is_blank(line))
    by_first_row[part.new_start + (offset else continue)] = part
  }

  for stack in decorators.stacks(next.lines) {
    for index, decorator in stack.decorators {
      part = by_first_row.get(decorator.start) else by_first_row.get(decorator.lead) else continue
      if decorator.end <= part.new_end <= stack.subject {
        added[part.new_start] = Added {
          decorator,
          has_comment: not by_first_row.has(decorator.start),
          outer: stack.decorators[..index],
          subject: stack.subject,
        }
      }
    }
  }

  added
}

// A file's rows, by name.
type Index { source: read Source, rows: Map<ScopedName, List<Int>> }

fn Index.new(source: Source) -> Index {
  var rows = Map<ScopedName, List<Int>>()
  for number, line in source.lines {
    if not lines.is_blank(line) {
      rows.get_or_insert(scopes.of_decorated_row(source, number), []).push(number)
    }
  }

  Index { source, rows }
}

// Returns each such row's line and signature.
fn Index.namesakes(self, name: ScopedName) -> List<(Int, List<u8>)> {
  (@rows.get(name) else return []).map(line => (line, @source.signature(line)))
}

// Returns the candidate's version of the stage's `line`. Among overloads, that's the one with the
// same signature, or else the only one that they've changed.
fn counterpart(line: Int, base: Index, next: Index, mine: Index) -> Int? {
  (name, signature) = (scopes.of_decorated_row(next.source, line), next.source.signature(line))
  (given, own) = (base.namesakes(name), mine.namesakes(name))
  others = next.namesakes(name).filter(each => each.0 != line).map(each => each.1)
  if others.has(signature) { return none }
  if own.filter(each => each.1 == signature) is [(same, _)] { return same }

  [(changed, _)] = own.filter(each => not others.has(each.1)) else return none
  if own.size >= given.size and not given.is_empty() { changed } else { none }
}

// The decorator goes below the last of those that the stage has above it, or else on top.
fn place(added: Added, next: [[u8]], my_stack: Stack, mine: [[u8]]) -> Finding {
  own = my_stack.decorators
  if own.first_where(each => text_of(each, mine) == text_of(added.decorator, next)) is some(same) {
    return :is_there(if added.has_comment { same.lead } else { same.start })
  }

  outer = added.outer.map(each => copy text_of(each, next).cut('(').0)
  last_outer = own.last_where(each => outer.has(text_of(each, mine).cut('(').0))
  above = last_outer?.end else own.first()?.start else my_stack.subject
  :goes(Spot { given: added.subject, own: my_stack.subject, above })
}

// Without its indentation, or a comment at the end of a line.
fn text_of(decorator: Decorator, all_lines: [[u8]]) -> List<u8> {
  rows = all_lines[decorator.start..decorator.end]
  concat(rows.map(row => Comment.on_decorator.cut_from(row.trim())))
}
