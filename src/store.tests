import system { FakeDisk }
import ./ignored { Ignored }

with Fs, Disk, FileInfo, FileControl = FakeDisk.new()

// Keeps a copy whose files have these contents.
fn keep_files(store: Store, texts: [Str]) -> Text {
  for name in ["work", "copy"] { io.remove_tree("./{name}") }
  (work, to) = (io.Folder.open_or_create("work"), io.Folder.open_or_create("copy"))
  for index, text in texts { work.save("f{index}", text) }
  store.keep(to, snapshot.copy_entries(work, snapshot.list(work, Ignored()), to))
}

fn texts_of(store: Store, digest: Str) -> List<Text> {
  manifest = store.manifest(digest)
  store.verify([manifest])
  files_of(manifest).keys().map(file => store.read(file).utf8_lossy())
}

test "copies share their files, and those that aren't retained leave nothing behind" {
  session_folder = io.Folder.open_or_create("session")
  store = Store { session_folder }
  first = keep_files(store, ["a", "b", "a"])
  second = keep_files(store, ["b", "c"])
  expect texts_of(store, first) == ["a", "b"] and io.list_names("session/copies").size == 5

  io.save("session/copies/.left-behind", "")
  store.retain([second])
  expect texts_of(store, second) == ["b", "c"] and io.list_names("session/copies").size == 3
  expect store.manifest(first) fails Damaged {}
}

test "damage to anything that's stored is found, and keeping the copy again mends it" {
  session_folder = io.Folder.open_or_create("session")
  store = Store { session_folder }
  digest = keep_files(store, ["a", "b"])
  name = io.list_names("session/copies")[each(0..3)]
  match each(0..3) {
    0 => io.save("session/copies/{name}", "?")
    1 => io.save("session/copies/{name}", "")
    else => io.remove("session/copies/{name}")
  }

  expect texts_of(store, digest) fails Damaged {}
  expect keep_files(store, ["a", "b"]) == digest and texts_of(store, digest) == ["a", "b"]
}

test "a copy that no longer matches its manifest isn't kept" {
  session_folder = io.Folder.open_or_create("session")
  (work, to) = (io.Folder.open_or_create("work"), io.Folder.open_or_create("copy"))
  work.save("a", "one")
  manifest = snapshot.copy_entries(work, snapshot.list(work, Ignored()), to)
  to.save("a", "two")
  expect Store { session_folder }.keep(to, manifest) fails io.Error { reason: :changed, .. }
}

test "a copy that was kept outlasts a power cut, whichever write failed in an earlier try" {
  session_folder = io.Folder.open_or_create("session")
  (work, to) = (io.Folder.open_or_create("work"), io.Folder.open_or_create("copy"))
  work.save("a", "one")
  manifest = snapshot.copy_entries(work, snapshot.list(work, Ignored()), to)
  changes = each(0..=30)
  Fs.failing_changes = [changes]
  _ = Store { session_folder }.keep(to, manifest) catch _ {
    expect changes < 30
    ""
  }

  Fs.failing_changes = []
  digest = Store { session_folder }.keep(to, manifest)
  Disk.restart(each(0..4))
  reopened = io.Folder.open_to_read("session")
  expect texts_of(Store { session_folder: reopened }, digest) == ["one"]
}
