import file_details
import system { FakeDisk }

with Fs, Disk, FileInfo, FileControl = FakeDisk.new()

fn drafted() -> io.Folder {
  folder = io.Folder.open_or_create("work")
  folder.save("a", "before", mode: 0o750)
  expect write_draft(folder, "a", "after")
  folder
}

test "a swap lands, and the file keeps its permissions" {
  folder = drafted()
  expect conclude(folder, "a", "before", "after") == Conclusion { has_landed: false }
  expect swap_in(folder, "a", "before")
  expect conclude(folder, "a", "before", "after") == Conclusion { has_landed: true }
  expect folder.read("a") == "after" and file_details.metadata_in(folder, "a")?.mode == 0o750
}

test "a file that was saved since it was read is left alone" {
  folder = drafted()
  folder.save("a", "newer")
  expect swap_in(folder, "a", "before")
  expect conclude(folder, "a", "before", "after") == Conclusion { has_landed: false }
  expect folder.read("a") == "newer"
}

test "a save that was displaced just before a crash is rescued" {
  folder = drafted()
  folder.save("a", "newer")
  _ = folder.swap(draft, "a")
  expect conclude(folder, "a", "before", "after")
    == Conclusion { has_landed: true, rescued: "a.rescued-1" }
  expect folder.read("a.rescued-1") == "newer"
}

test "a file that's held open for writing isn't swapped" {
  folder = drafted()
  file = folder.open_to_write("a")
  expect not swap_in(folder, "a", "before")
  expect file.size() == 6 and folder.read("a") == "before"
}

test "what goes alongside replaces nothing, and isn't doubled" {
  folder = drafted()
  for (contents, name) in [("one", "a.x"), ("two", "a.x-2"), ("one", "a.x"), ("two", "a.x-2")] {
    expect place_beside(folder, "a", "x", contents) == name
  }
}

test "what goes alongside passes over a name that can't be read" {
  folder = drafted()
  folder.save("a.x", "secret", mode: 0o200)
  expect place_beside(folder, "a", "x", "one") == "a.x-2"
}

test "nothing is written through a link or below a file" {
  folder = drafted()
  io.make_folders("elsewhere")
  file_details.make_symlink("../elsewhere", "work/link")
  parent = each("link", "a")
  expect not create(folder, "{parent}/b", File { contents: [] })
  expect place_beside(folder, "{parent}/b", "x", "") == "b.x"
  expect io.list_names("elsewhere").is_empty()
}

test "a disk that can't swap is found out" {
  Fs.supports_swaps = each(true, false)
  folder = io.Folder.open_or_create("work")
  expect can_swap(folder) == Fs.supports_swaps and folder.list_names().is_empty()
}
