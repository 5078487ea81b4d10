import system { FakeDisk }
import ./exercise { File, Stage }
import ./progress { CheckResult, Run }

with Fs, Disk, FileInfo, FileControl = FakeDisk.new()

fn two_stages() -> Exercise { exercise_of(["V = 1\na\n", "V = 2\na\nb\n"]) }

fn exercise_of(versions: List<Text>) -> Exercise {
  stages = versions.map(text => {
    Stage {
      name: "",
      files: Map.of_pairs([("src/a", File { contents: text.bytes })]),
      checks: ["test"],
    }
  })

  Exercise { stages, ignored: Ignored() }
}

// Does what a watcher does when it starts.
fn catch_up(exercise: Exercise = two_stages()) {
  work = io.Folder.open_or_create("work")
  state = io.Folder.open_or_create("session")
  _ = session.load_or_start(state, exercise.stages.map(stage => stage.name))
  var journal = Journal.open(state)
  finish_pending(edit journal, work)
  while deliver(edit journal, exercise, work, work) {}
}

fn edit_and_pass() {
  catch_up()
  io.save("work/src/a", "mine\nV = 1\na\n")
  pass_stage(two_stages())
}

fn pass_stage(exercise: Exercise) {
  state = io.Folder.open_or_create("session")
  var journal = Journal.open(state)
  results: List<CheckResult> = [CheckResult { check: "test", copy_digest: "", outcome: :passed }]
  run = Run { stage: journal.session.progress.stage(), copy_digest: "", results }
  expect journal.session.progress.record(exercise, run, Clock.now())
  journal.save()
}

fn expect_delivered_once() {
  expect io.read("work/src/a") == "mine\nV = 1\na\nb\n"
  expect io.read("work/src/a.stage-2") == "V = 2\na\nb\n"
  expect io.list_names("work") == ["src"]
  expect io.list_names("work/src") == ["a", "a.stage-2", "a.stage-2.note"]
  expect session.load(io.Folder.open_to_read("session")).events.map(event => event.what)
    == [:added("src/a"), :merged("src/a"), :clashed("src/a", "src/a.stage-2.note")]
}

test "a stage is delivered once, wherever the power fails" {
  edit_and_pass()
  changes = each(0..=70)
  Disk.power_loss_after = changes
  catch_up() catch _ { expect changes < 70 }
  Disk.restart(each(0..4))
  catch_up()
  expect_delivered_once()
}

test "a stage is delivered once, whichever write fails" {
  edit_and_pass()
  Fs.failing_changes = [each(0..=70)]
  catch_up() catch _ {}
  Fs.failing_changes = []
  catch_up()
  expect_delivered_once()
}

test "a save that a crash left displaced is kept, with a note" {
  edit_and_pass()

  // Stop the watcher at its swap, and then make that swap by hand, just after a save.
  FileControl.swap_in.answer_next(:failed(:other))
  expect catch_up() fails io.Error { reason: :other, .. }
  io.save("work/src/a", "the last save\n")
  expect io.swap("work/{workspace.draft}", "work/src/a")

  catch_up()
  expect io.read("work/a.rescued-1") == "the last save\n"
  expect io.read_text("work/a.rescued-1.note").starts_with("You saved src/a")
  expect io.read("work/src/a") == "mine\nV = 1\na\nb\n"
}

test "a file that another program holds open gets its stage alongside" {
  edit_and_pass()
  file = io.open_to_write("work/src/a")
  catch_up()
  expect file.read_all() == "mine\nV = 1\na\n" and io.read("work/src/a") == "mine\nV = 1\na\n"
  expect io.read_text("work/src/a.stage-2.note").contains(notes.not_writable)
}

// What the candidate does next with the exercise's file.
type Move = rename_away | start_over | delete | pass

test "stages go to the file of the exercise's name, and never to one that was given up for it" (
  moves: List<Move>,
) {
  stubs = List.filled_by(9, stage => "def f{stage}():\n  todo\n")
  exercise = exercise_of(List.filled_by(9, stage => stubs[..=stage].join("\n")))
  var stage = 0, given_up = Map<Text, Text>()
  catch_up(exercise)
  for count, move in moves.first_items(8) {
    match move {
      :rename_away => if io.exists("work/src/a") { io.rename("work/src/a", "work/src/b{count}") }
      :start_over => io.save("work/src/a", "# {count}\n{stubs[..=stage].join("\n")}")
      :delete => io.remove("work/src/a")
      :pass => {
        pass_stage(exercise)
        stage += 1
      }
    }

    catch_up(exercise)
    if io.exists("work/src/a") {
      expect io.read_text("work/src/a").ends_with(stubs[stage])
      for name in io.list_names("work/src").filter(each => each != "a") {
        _ = given_up.get_or_insert(name, io.read_text("work/src/{name}"))
      }
    }

    for name, text in given_up { expect io.read_text("work/src/{name}") == text }
  }
}
