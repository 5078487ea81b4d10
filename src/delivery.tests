import system { FakeDisk }
import ./exercise { File, Stage }
import ./progress { CheckResult, Run }

with Fs, Disk, FileInfo, FileControl = FakeDisk.new()

fn two_stages() -> Exercise {
  versions: List<Text> = ["V = 1\na\n", "V = 2\na\nb\n"]
  stages = versions.map(text => {
    Stage {
      name: "",
      files: Map.of_pairs([("src/a", File { contents: text.bytes })]),
      checks: ["test"],
    }
  })

  Exercise { stages, ignored: Ignored() }
}

// Does what a watcher does when it starts.
fn catch_up() {
  work = io.Folder.open_or_create("work")
  state = io.Folder.open_or_create("session")
  _ = session.load_or_start(state, ["1-a", "2-b"])
  var journal = Journal.open(state)
  finish_pending(edit journal, work)
  while deliver(edit journal, two_stages(), work, work) {}
}

fn edit_and_pass() {
  catch_up()
  io.save("work/src/a", "mine\nV = 1\na\n")
  state = io.Folder.open_or_create("session")
  var journal = Journal.open(state)
  results: List<CheckResult> = [CheckResult { check: "test", copy_digest: "", outcome: :passed }]
  run = Run { stage: 0, copy_digest: "", results }
  expect journal.session.progress.record(two_stages(), run, Clock.now())
  journal.save()
}

fn expect_delivered_once() {
  expect io.read("work/src/a") == "mine\nV = 1\na\nb\n"
  expect io.read("work/src/a.stage-2") == "V = 2\na\nb\n"
  expect io.list_names("work") == ["src"]
  expect io.list_names("work/src") == ["a", "a.stage-2", "a.stage-2.note"]
  expect session.load(io.Folder.open_to_read("session")).events.map(event => event.what)
    == [:added("src/a"), :merged("src/a"), :clashed("src/a", "src/a.stage-2.note")]
}

test "a stage is delivered once, wherever the power fails" {
  edit_and_pass()
  changes = each(0..=70)
  Disk.power_loss_after = changes
  catch_up() catch _ { expect changes < 70 }
  Disk.restart(each(0..4))
  catch_up()
  expect_delivered_once()
}

test "a stage is delivered once, whichever write fails" {
  edit_and_pass()
  Fs.failing_changes = [each(0..=70)]
  catch_up() catch _ {}
  Fs.failing_changes = []
  catch_up()
  expect_delivered_once()
}

test "a save that a crash left displaced is kept, with a note" {
  edit_and_pass()

  // Stop the watcher at its swap, and then make that swap by hand, just after a save.
  FileControl.swap_in.answer_next(:failed(:other))
  expect catch_up() fails io.Error { reason: :other, .. }
  io.save("work/src/a", "the last save\n")
  expect io.swap("work/{workspace.draft}", "work/src/a")

  catch_up()
  expect io.read("work/a.rescued-1") == "the last save\n"
  expect io.read_text("work/a.rescued-1.note").starts_with("You saved src/a")
  expect io.read("work/src/a") == "mine\nV = 1\na\nb\n"
}

test "a file that another program holds open gets its stage alongside" {
  edit_and_pass()
  file = io.open_to_write("work/src/a")
  catch_up()
  expect file.read_all() == "mine\nV = 1\na\n" and io.read("work/src/a") == "mine\nV = 1\na\n"
  expect io.read_text("work/src/a.stage-2.note").contains(notes.not_writable)
}
