// One file through an exercise, with each step carried out at once.
data Story {
  files: List<File> = [],
  track: Track = Track { source: "a.py", path: "a.py" },
  found: Found = :missing,
  asides: List<Aside> = [],
  can_write: Bool = true,
}

fn Story.unlock(edit self, contents: Str) {
  @files.push(File { contents: copy contents.bytes })
  @catch_up()
}

fn Story.save(edit self, contents: Str) {
  @found = :file(copy contents.bytes)
  @catch_up()
}

fn Story.catch_up(edit self) {
  files = copy @files
  var versions = List<Version>()
  for stage, file in files { versions.push(Version { stage, file }) }
  @track.observe(@found)
  while @track.next_step(versions, @found, @can_write) is some(step) {
    @track = step.track
    if step.aside is some(aside) { @asides.push(aside) }
    match step.write {
      :nothing => {}
      :create(file) => @found = :file(file.contents)
      :rewrite(_, after) => @found = :file(after)
    }
  }
}

fn Story.text(self) -> Text? {
  :file(contents) = @found else return none
  contents.utf8_lossy()
}

fn begun_with(contents: Str) -> Story {
  var story = Story {}
  story.unlock(contents)
  story
}

test "a file that the candidate hasn't changed becomes the stage's version" {
  var story = begun_with("stage one\n")
  story.unlock("stage two\n")
  expect story.text() == "stage two\n" and story.asides.is_empty()
}

test "a changed file gets the additions, and the rest goes alongside" {
  var story = begun_with("V = 1\na\n")
  story.save("V = 1\na\nmine\n")
  story.unlock("V = 2\na\nb\n")
  expect story.text() == "V = 1\na\nb\nmine\n"
  expect story.asides.map(aside => aside.contents) == ["V = 2\na\nb\n".bytes]
  expect story.asides[0].note.ends_with("  - V = 1\n  + V = 2\n")
}

test "a new file doesn't replace anything of the candidate's" {
  found = each(Found.other, Found.file(copy "mine\n".bytes))
  var story = Story { found }
  story.unlock("new\n")
  expect story.found == found and story.asides.map(aside => aside.note) == [notes.name_taken]
}

test "a deleted file stays deleted, and only a change to it is offered" {
  var story = begun_with("a\n")
  story.found = :missing
  story.unlock("a\n")
  story.unlock("a\nb\n")
  expect story.found is :missing and story.asides.map(aside => aside.stage) == [2]
}

test "a file that can't be written gets everything alongside" {
  var story = begun_with("a\n")
  story.can_write = false
  story.unlock("a\nb\n")
  expect story.text() == "a\n" and story.asides.map(aside => aside.note) == [notes.not_writable]
}
