// Finds where a file went, by its contents. The system's rename events wouldn't do: editors rename
// files to save them, "save as" renames nothing, and the watcher may not have been running.
import ./lines
import ./paths

pub data Named { path: Text, contents: List<u8> }

// `gone` and `other` are positions in the lists that `find` was given.
pub data Rename { gone: Int, other: Int }

// Ordered by the percentage that's shared, then by having the same file name, and then by having
// the least else.
type Score = (Int, Bool, Int)

// Pairs each file that's gone with the other file that's most like it, if that has more than half
// of its text. A tie pairs nothing, since a note is better than a merge into the wrong file.
pub fn find(gone: [Named], others: [Named]) -> List<Rename> {
  var holders = Map<List<u8>, List<Int>>()
  for index, other in others {
    for line in distinct_lines(other.contents) { holders.get_or_insert(line, []).push(index) }
  }

  var suitors = Map<Int, List<(Score, Int)>>()
  for index, file in gone {
    if sole_best(scores(file, others, holders)) is some((score, other)) {
      suitors.get_or_insert(other, []).push((score, index))
    }
  }

  suitors.filter_map((other, files) => Rename { gone: (try sole_best(files)).1, other })
}

// The most that a file is expected to grow between two saves, in one of which it's renamed. It
// spares the caller from reading a large file that can't be the one.
pub fn is_plausible_size(size: Int, earlier_size: Int) -> Bool {
  size <= earlier_size * 4 + 100_000
}

fn scores(file: Named, others: [Named], holders: Map<List<u8>, List<Int>>) -> List<(Score, Int)> {
  var shared = Map<Int, Int>(), total = 0
  for line in distinct_lines(file.contents) {
    total += line.size
    for index in holders.get(line) else continue { shared.get_or_insert(index, 0) += line.size }
  }

  shared.filter_map((index, size) => {
    if size * 2 <= total { return none }
    other = others[index]
    has_same_name = paths.file_name(other.path) == paths.file_name(file.path)
    ((size * 100 / total, has_same_name, -(other.contents.size - file.contents.size).abs()), index)
  })
}

fn sole_best(scored: [(Score, Int)]) -> (Score, Int)? {
  best = try scored.max_by(each => each.0)
  if scored.count(each => each.0 == best.0) == 1 { best } else { none }
}

fn distinct_lines(text: [u8]) -> Set<List<u8>> {
  Set.of(lines.split(text).filter(line => not lines.is_blank(line)).map(line => copy line.trim()))
}
