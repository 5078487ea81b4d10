// Compares two kept copies, for the interviewer.
import codec
import diff
import io
import printf
import system
import ./lines
import ./snapshot { Item, Manifest }
import ./store { Store }

const context_lines = 3
const max_text_bytes = 1_000_000

// `text` is empty if nothing that's shown has changed. The counts are of its lines.
pub data Changes { text: Text = "", added: Int = 0, removed: Int = 0 }

// One file, as each copy has it.
data Pair { before: Item?, after: Item? }

// `renames` gives the old path of each new one.
pub fn between(store: Store, start: Manifest, end: Manifest, renames: Map<Text, Text>) -> Changes {
  var changes = Changes {}
  for pair in pair_up(start, end, renames).sorted_by(pair => pair.order()) {
    if pair.before != pair.after { changes.add_file(store, pair) }
  }

  changes
}

// Each file and link of either copy is in one pair.
fn pair_up(start: Manifest, end: Manifest, renames: Map<Text, Text>) -> List<Pair> {
  var earlier = by_path(start), later = by_path(end), pairs = List<Pair>()
  for to, from in renames {
    if earlier.has(from) and later.has(to) {
      pairs.push(Pair { before: earlier.swap_remove(from), after: later.swap_remove(to) })
    }
  }

  for path, item in later {
    pairs.push(Pair { before: earlier.swap_remove(path), after: item })
  }

  for _, item in earlier { pairs.push(Pair { before: item, after: none }) }
  pairs
}

fn by_path(manifest: Manifest) -> Map<Text, Item> {
  Map.of(manifest.without_folders().items, item => (item.name, item))
}

fn Pair.path(self) -> Text { (@after else @before)?.name else panic("a pair has a file") }

// A file that was removed comes before one that was renamed to its path.
fn Pair.order(self) -> (List<u8>, Bool) { (system.raw_name_bytes(@path()), @after is not none) }

fn Changes.add_file(edit self, store: Store, pair: Pair) {
  (before, after) = (pair.before, pair.after)
  hunks = hunks_of(store, pair)
  is_renamed = before is some(from) and after is some(to) and from.name != to.name
  if is_renamed or hunks is not none {
    @text += "--- {label("a", before)}\n+++ {label("b", after)}\n"
  }

  if hunks is some(text) {
    @add_hunks(text)
  } else if before?.kind != after?.kind {
    verb = if before is none { "added" } else if after is none { "removed" } else { "changed" }
    @text += "{verb} {printf.replace_control_chars(pair.path())}\n"
  }
}

fn label(side: Str, item: Item?) -> Text {
  if item is some(file) { "{side}/{printf.replace_control_chars(file.name)}" } else { "/dev/null" }
}

fn Changes.add_hunks(edit self, hunks: Str) {
  for line in hunks.split('\n') {
    if line.is_empty() { continue }  // That's just what follows the last line.
    if line.starts_with("+") { @added += 1 }
    if line.starts_with("-") { @removed += 1 }
    @text += line.split('\t').map(part => printf.replace_control_chars(part)).join("\t")
    @text += "\n"
  }
}

// Returns none if a side isn't text, or if both copies have the file with the same lines.
fn hunks_of(store: Store, pair: Pair) -> Text? {
  (before, after) = (try text_of(store, pair.before), try text_of(store, pair.after))
  hunks = diff.unified(with_plain_endings(before), with_plain_endings(after), context_lines)
  if hunks.is_empty() and pair.before is not none and pair.after is not none { return none }
  hunks.into_text() else panic("the hunks of two UTF-8 texts are UTF-8")
}

fn text_of(store: Store, item: Item?) -> List<u8>? {
  file = item else return List<u8>()
  :file(_, hash) = file.kind else return none
  contents = store.read(codec.hex(hash), max_text_bytes) catch io.Error { reason: :too_large, .. } {
    return none
  }

  if contents.has(0) or contents.utf8() is none { none } else { contents }
}

// Ends every line with LF alone, the last one too.
fn with_plain_endings(text: [u8]) -> List<u8> {
  var plain = List<u8>()
  for line in lines.split(text) {
    plain.extend(lines.without_ending(line))
    plain.push('\n')
  }

  plain
}
