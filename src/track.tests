import ./story { Story, begun_with, passed_with }

test "a file that the candidate hasn't changed becomes the stage's version" {
  var story = begun_with("stage one\n")
  story.unlock("stage two\n")
  expect story.text() == "stage two\n" and story.asides.is_empty()
}

test "a changed file gets the additions, and the rest goes alongside" {
  var story = begun_with("V = 1\na\n")
  story.save("V = 1\na\nmine\n")
  story.unlock("V = 2\na\nb\n")
  expect story.text() == "V = 1\na\nb\nmine\n"
  expect story.asides.map(aside => aside.contents) == ["V = 2\na\nb\n".bytes]
  expect story.asides[0].note.ends_with("  - V = 1\n  + V = 2\n")
}

test "a new file doesn't replace anything of the candidate's" {
  found = each(Found.other, Found.file(copy "mine\n".bytes))
  var story = Story { found }
  story.unlock("new\n")
  expect story.found == found and story.asides.map(aside => aside.note) == [notes.name_taken]
}

test "a deleted file stays deleted, and only a change to it is offered" {
  var story = begun_with("a\n")
  story.found = :missing
  story.unlock("a\n")
  story.unlock("a\nb\n")
  expect story.found is :missing and story.asides.map(aside => aside.stage) == [2]
}

test "a file that can't be written gets everything alongside" {
  var story = begun_with("a\n")
  story.can_write = false
  story.unlock("a\nb\n")
  expect story.text() == "a\n" and story.asides.map(aside => aside.note) == [notes.not_writable]
}

// What the candidate, their editor or the exercise does next.
type Move = type_line(place: u8) | save_buffer | reload | pass_stage

test "whatever the editor does, no typed line is removed and no addition is left out" (
  moves: List<Move>,
) {
  var exercise_text = "def f0():\n  todo\n", story = begun_with(exercise_text)
  var buffer = exercise_text.lines().map(line => "{line}\n")
  for count, move in moves.first_items(30) {
    match move {
      :type_line(place) => buffer.insert(Int(place) % (buffer.size + 1), "  mine{count};\n")
      :reload => buffer = (story.text() else "").lines().map(line => "{line}\n")
      :pass_stage => {
        exercise_text += "\ndef f{story.files.size}():\n  todo\n"
        story.unlock(exercise_text)
      }
      :save_buffer => {
        story.save(buffer.join(""))
        for line in buffer { expect (story.text() else "").contains(line) }
      }
    }

    for stage in 0..story.files.size {
      times = (story.text() else "").count("def f{stage}(")
      expect times == 1 or (times == 0 and story.asides.any(aside => aside.stage == stage))
    }
  }
}

test "a change or a removal that's undone goes alongside once, and what was added comes back" {
  (changed, added) = (each("V = 2\na\n", "a\n"), each("", "def b():\n"))
  var story = passed_with("V = 1\na\n", "{changed}{added}", "V = 1\na\n")
  for _ in 0..max_repeats {
    story.save("V = 1\na\n")
    expect story.text() == "V = 1\na\n{added}"
    expect story.asides.map(aside => aside.contents) == ["{changed}{added}".bytes]
  }
}

test "in a session from an older build, only the newest version is replaced" {
  (good_tax, bad_tax) = ("def tax(c):\n    return c // 10\n", "def tax(c):\n    return c // 100\n")
  fee = "\n\ndef fee(c):\n    return 0\n"
  var story = passed_with(good_tax, bad_tax, good_tax)
  mine = each(good_tax, bad_tax)
  story.save(mine)
  story.track.ownership = :unknown
  story.unlock(fee)
  expect story.text() == if mine == bad_tax { fee } else { mine }
}

// A record's version is written only inside a type that's saved.
data SavedTrack { track: Track }
data SavedTrackV1 { track: TrackV1 }

SavedTrack is Bytes { is_saved = true }
SavedTrackV1 is Bytes { is_saved = true }

test "an older build's flags are read as whose the file is" {
  (is_given, is_behind, wanted): (Bool?, Bool, Ownership) = each(
    (some(true), false, Ownership.given),
    (some(true), true, Ownership.given),
    (some(false), true, Ownership.behind),
    (some(false), false, Ownership.own),
    (none, false, Ownership.unknown),
  )

  older = TrackV1 { source: "a", path: "b", last: "c", next_stage: 2, is_given, is_behind }
  expect bytes.try_decode<SavedTrack>(bytes.encode(SavedTrackV1 { track: older }))?.track
    == Track { source: "a", path: "b", last: "c", next_stage: 2, ownership: wanted }
}
