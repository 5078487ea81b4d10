// For the tests that take one file through an exercise, with each step carried out at once.
import ./exercise { File, Version }
import ./timeline { Happening }
import ./track { Aside, Found, Track }

pub data Story {
  files: List<File> = [],
  track: Track = Track("a.py"),
  found: Found = :missing,
  asides: List<Aside> = [],
  happenings: List<Happening> = [],
  can_write: Bool = true,
}

pub fn Story.unlock(edit self, contents: Str) {
  @files.push(File { contents: copy contents.bytes })
  @catch_up()
}

pub fn Story.save(edit self, contents: Str) {
  @found = :file(copy contents.bytes)
  @catch_up()
}

pub fn Story.delete(edit self) {
  @found = :missing
  @catch_up()
}

fn Story.catch_up(edit self) {
  files = copy @files
  var versions = List<Version>()
  for stage, file in files { versions.push(Version { stage, file }) }
  @track.observe(versions, @found)
  while @track.next_step(versions, @found, @can_write) is some(step) {
    @track = step.track
    if step.aside is some(aside) { @asides.push(aside) }
    if step.happening is some(happening) { @happenings.push(happening) }
    match step.write {
      :nothing => {}
      :create(file) => @found = :file(file.contents)
      :rewrite(_, after) => @found = :file(after)
    }
  }
}

pub fn Story.text(self) -> Text? {
  :file(contents) = @found else return none
  contents.utf8_lossy()
}

pub fn Story.alongside(self) -> List<Text> { @asides.map(aside => aside.contents.utf8_lossy()) }

pub fn begun_with(contents: Str) -> Story {
  var story = Story {}
  story.unlock(contents)
  story
}

// Stage 1 gives `first`, the candidate passes it with `mine`, and stage 2 gives `second`.
pub fn passed_with(first: Str, second: Str, mine: Str) -> Story {
  var story = begun_with(first)
  story.save(mine)
  story.unlock(second)
  story
}
