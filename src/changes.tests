import sha256
import system { FakeDisk }
import ./snapshot { Kind }

with Fs, Disk, FileInfo, FileControl = FakeDisk.new()

fn file(name: Str, contents: [u8], mode: Int = 0o644) -> Item {
  session_folder = io.Folder.open_or_create("session")
  Store { session_folder }.add([copy contents])
  Item { name, kind: :file(mode, sha256.sha256(contents)) }
}

fn compare(start: List<Item>, end: List<Item>, renames: List<(Text, Text)> = []) -> Changes {
  session_folder = io.Folder.open_or_create("session")
  store = Store { session_folder }
  between(store, Manifest { items: start }, Manifest { items: end }, Map.of_pairs(renames))
}

test "text has unified hunks, with three lines of context" {
  before = file("f", "1\n2\n3\n4\n5\n6\n7\n8\n9\n10\n11\n-- 12\n")
  after = file("f", "++ 1\n2\n3\n4\n5\n6\n7\n8\n9\n10\n11\n", mode: 0o755)
  text = "--- a/f\n+++ b/f\n@@ -1,4 +1,4 @@\n-1\n+++ 1\n 2\n 3\n 4\n"
    + "@@ -9,4 +9,3 @@\n 9\n 10\n 11\n--- 12\n"
  expect compare([before], [after]) == Changes { text, added: 1, removed: 2 }
}

test "the missing side of a new or removed file is /dev/null, even if the file is empty" {
  expect compare([file("gone", "a\nb")], [file("empty", "")]).text
    == "--- /dev/null\n+++ b/empty\n--- a/gone\n+++ /dev/null\n@@ -1,2 +0,0 @@\n-a\n-b\n"
}

test "lines are compared without their endings, and made safe apart from their tabs" {
  changes =
    compare([file("a\tb\n", "same\nx\u{1}\n")], [file("a\tb\n", "same\r\nx\u{2}\r\n\ty\rz")])
  expect changes.text.replace("\u{fffd}", "?")
    == "--- a/a?b?\n+++ b/a?b?\n@@ -1,2 +1,3 @@\n same\n-x?\n+x?\n+\ty?z\n"
}

test "a change of only line endings or the executable bit gets one line" {
  after = each(file("f", "a\r\nb\r\n"), file("f", "a\nb"), file("f", "a\nb\n", mode: 0o755))
  expect compare([file("f", "a\nb\n")], [after]) == Changes { text: "changed f\n" }
}

test "what isn't text gets one line" {
  other = match each(0..4) {
    0 => Item { name: "f", kind: :link("g") }
    1 => file("f", "a\0")
    2 => file("f", [0xff])
    else => file("f", "x".repeat(1_000_001))
  }

  expect compare([], [other]) == Changes { text: "added f\n" }
  expect compare([other], []) == Changes { text: "removed f\n" }
  expect compare([file("f", "a\n")], [other]) == Changes { text: "changed f\n" }
  expect compare([other], [file("f", "a\n")]) == Changes { text: "changed f\n" }
  expect compare([other], [other]) == Changes {}
}

test "a file of just 1,000,000 bytes is text" {
  expect compare([], [file("f", "x".repeat(1_000_000))]).added == 1
}

test "files are in byte order, and folders aren't shown" {
  names: List<Text> = ["B", "a.b", "a/b", system.decode_file_name([0x80]), "é"]
  items = names.reversed().map(name => Item { name, kind: :link("x") })
  expect compare([], items + [Item { name: "a", kind: Kind.folder }]).text
    == "added B\nadded a.b\nadded a/b\nadded \u{fffd}\nadded é\n"
}

test "a renamed file is one file, in the place of its new name" {
  (start, names) = ([file("a", "1\n"), file("m", "\0")], "removed m\n--- a/a\n+++ b/z\n")
  renames: List<(Text, Text)> = [("z", "a")]
  expect compare(start, [file("z", "1\n")], renames).text == names
  expect compare(start, [file("z", "2\n")], renames).text == "{names}@@ -1 +1 @@\n-1\n+2\n"
  expect compare(start, [file("z", "1\r\n")], renames).text == "{names}changed z\n"
  expect compare(start, [file("m", "1\n"), file("a", "\0")], [("m", "a")]).text
    == "added a\nremoved m\n--- a/a\n+++ b/m\n"
}

type Name = a | b | c

test "every file is in just one pair, whatever was renamed" (
  before: List<Name>,
  after: List<Name>,
  moves: List<(Name, Name)>,
) {
  (start, end) = (links(before, "old"), links(after, "new"))
  renames = Map.of(moves, ((to, from)) => (copy to.name, copy from.name))
  pairs = pair_up(Manifest { items: start }, Manifest { items: end }, renames)
  expect pairs.filter_map(pair => pair.before).sorted_by(item => item.name[..]) == start
  expect pairs.filter_map(pair => pair.after).sorted_by(item => item.name[..]) == end
}

fn links(names: [Name], target: Str) -> List<Item> {
  Name.all
    .filter(each => names.has(each))
    .map(each => Item { name: each.name, kind: :link(target) })
}
