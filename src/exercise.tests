import system { FakeDisk }

with Fs, Disk, FileInfo, FileControl = FakeDisk.new()

fn put(path: Str, contents: Str, mode: Int = 0o644) {
  top = io.Folder.open_or_create("exercise")
  if path.cut_last('/') is (folder, some(_)) { top.make_folders(folder) }
  top.save(path, contents, mode: mode)
}

fn loaded() -> Exercise { load(io.Folder.open_or_create("exercise")) }

test "stages are in the order of their numbers, each with its files and checks" {
  for number in 1..=10 { put("{number}-part/checks/run", "#!", 0o755) }
  put("README.md", "for the interviewer")
  put("1-part/checks/expected.txt", "data")
  put("1-part/files/src/a.py", "one")
  put("1-part/files/src/a.py~", "a backup")
  put("3-part/files/src/a.py", "three", 0o755)

  exercise = loaded()
  expect exercise.stages[9].name == "10-part"
  expect exercise.stages[0].checks == ["run"] and exercise.stages[0].files.keys() == ["src/a.py"]
  expect exercise.versions("src/a.py", 2).size == 1
  expect exercise.versions("src/a.py", 3)[1].file
    == File { contents: copy "three".bytes, is_executable: true }
}

test "an exercise needs stages, with no number missing or repeated" {
  expect loaded() fails Invalid { .. }
  put("1-a/checks/run", "", 0o755)
  name = each("1-b", "3-c")
  put("{name}/checks/run", "", 0o755)
  expect loaded() fails Invalid { problem: "expected stage 2, but found {name}" }
}

test "a stage can't go without checks, or with one that would be skipped" {
  put("1-a/checks/data", "")
  expect loaded() fails Invalid { problem: "1-a/checks has no executable file" }
  put("1-a/checks/first", "#!", 0o755)
  put("1-a/checks/second", "#!")
  expect loaded() fails Invalid { problem: "1-a/checks/second starts with #! but isn't executable" }
}

test "a file that the ignore rules would hide isn't silently left out" {
  put("1-a/checks/run", "", 0o755)
  put("1-a/files/sample.log", "")
  expect loaded() fails Invalid { .. }
  put("ignore", "!sample.log\n")
  expect loaded().stages[0].files.keys() == ["sample.log"]
}

test "a folder that starts with a digit is a stage, or else the exercise is refused" {
  start = each("2", "02", "3", "0", "2a", "99999999999999999999")
  name = "{start}{each("", "-", "_", ".", " ")}{each("", "b", "b-c")}"
  put("1-a/checks/run", "", 0o755)
  put("{name}/checks/run", "", 0o755)
  exercise = loaded() catch Invalid(invalid) {
    expect invalid.problem.contains(name)
    return
  }

  expect exercise.stages.map(stage => stage.name) == ["1-a", name]
}

test "other folders are passed over, and so are files that start with a digit" {
  put("1-a/checks/run", "", 0o755)
  put(each("drafts/a", "v2/a", "2_notes.txt"), "")
  expect loaded().stages.size == 1
}

test "a link can't hide a misnamed stage" {
  put("1-a/checks/run", "", 0o755)
  put("drafts/checks/run", "", 0o755)
  file_details.make_symlink_below(io.Folder.open_or_create("exercise"), "2_b", "drafts")
  expect loaded() fails Invalid { .. }
}
