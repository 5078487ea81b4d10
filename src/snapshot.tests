import system { FakeDisk }

with Fs, Disk, FileInfo, FileControl = FakeDisk.new()

fn work() -> io.Folder {
  folder = io.Folder.open_or_create("work")
  folder.make_folders("src/empty")
  folder.save("src/a", "one")
  folder.save("run", "#!", mode: 0o700)
  folder
}

fn copied(from: io.Folder, name: Str) -> Text {
  digest_of(copy_entries(from, list(from, Ignored()), io.Folder.open_or_create("./{name}")))
}

test "a copy has the work, without editors' files, pipes or links that lead out" {
  from = work()
  from.save("src/.a.swp", "")
  file_details.make_pipe("work/pipe", 0o600)
  file_details.make_symlink("src/a", "work/inside")
  file_details.make_symlink("./src/a", "work/dotted")
  file_details.make_symlink("/here/work/src/a", "work/absolute")
  file_details.make_symlink("../work/src/a", "work/outside")

  digest = copied(from, "copy")
  to = io.Folder.open_to_read("copy")
  expect list(to, Ignored("!*")).map(entry => entry.name).sorted()
    == ["dotted", "inside", "run", "src", "src/a", "src/empty"]
  expect io.read("copy/inside") == "one" and exercise.is_executable(to, "run")
  expect copied(to, "second") == digest
}

test "the digest changes with a file's contents, name or executable bit" {
  from = work()
  first = copied(from, "first")
  match each(0..3) {
    0 => from.save("src/a", "two")
    1 => from.rename("src/a", "src/b")
    else => file_details.chmod("work/src/a", 0o755)
  }

  expect copied(from, "second") != first
}

test "the digest is that of what can be read back from the copy" {
  from = work()
  long = List.filled_by(each(0, 1, 300_000), at => u8(at % 251))
  from.save("long", long)
  file_details.make_symlink("src/a", "work/link")
  digest = copied(from, "copy")

  to = io.Folder.open_to_read("copy")
  items =
    to.walk(enter: _ => true).sorted_by(entry => entry.name[..]).map(entry => read_back(to, entry))
  expect items.size == 6 and to.read("long") == long
  expect digest == digest_of(Manifest { items })
}

fn read_back(folder: io.Folder, entry: io.Entry) -> Item {
  name = entry.name
  kind: Kind = match entry.stat.kind {
    :folder => :folder
    :link => :link(file_details.link_target_in(folder, name).utf8_lossy())
    else =>
      :file(file_details.metadata_in(folder, name)?.mode else 0, sha256.sha256(folder.read(name)))
  }

  Item { name, kind }
}

test "no chain of links leads out of a copy" {
  from = work()
  file_details.make_symlink("..", "work/src/top")
  file_details.make_symlink("src/top/../work", "work/live")
  _ = copied(from, "copy")
  expect io.list_names("copy") == ["run", "src"]
}

test "two listings show a save in a subfolder, unless it's of an ignored file" {
  from = work()
  earlier = list(from, Ignored())
  from.save("src/a.log", "")
  expect is_unchanged(earlier, list(from, Ignored()))
  match each(0..4) {
    0 => from.save("src/a", "two")
    1 => from.save("src/empty/b", "")
    2 => from.rename("src/empty", "src/other")
    else => from.remove("src/a")
  }

  expect not is_unchanged(earlier, list(from, Ignored()))
}

test "a listing is in order of whole paths" {
  from = work()
  from.save("src.txt", "")
  expect list(from, Ignored()).map(entry => entry.name)
    == ["run", "src", "src.txt", "src/a", "src/empty"]
}
