import exec { FakeExec, FakeStreams, Script, Scripts }
import system { FakeDisk }
import ./exercise { Stage }

with Fs, Disk, FileInfo, FileControl = FakeDisk.new(),
  Exec, Scripts = FakeExec.new(),
  Net = FakeStreams.new()

fn run_three(second: Script, first: Size = 0) -> Report {
  for name in ["a", "c"] {
    Exec.register("/ex/1-x/checks/{name}", Script { steps: [:stdout(name)] })
  }

  Exec.register("/ex/1-x/checks/b", second)
  work = io.Folder.open_or_create("work")
  work.save("answer", "42")
  stage = Stage { name: "1-x", files: Map(), checks: ["a", "b", "c"] }
  checker = Checker { exercise_folder: "/ex", scratch: "scratch", time_limit: 30s }
  save = checker.take_copy(work, Ignored()) else panic("nothing else writes")
  work.save("answer", "a later save")
  checker.run(Exercise { stages: [stage], ignored: Ignored() }, 0, save, first)
}

test "every check gets the same copy, whatever is saved meanwhile" {
  run = run_three(Script {}).run
  expect run.results.map(each => each.check) == ["a", "b", "c"]
  expect run.results.all(each => each.outcome is :passed and each.copy_digest == run.copy_digest)
  expect io.read("scratch/run/answer") == "42"
}

test "the run ends at a check that fails, hangs or can't start" {
  (script, outcome) = each(
    (Script { code: 3 }, Outcome.failed(3)),
    (Script { steps: [:sleep(1h)], ignores_signals: true }, Outcome.timed_out),
    (Script { runnable: false }, Outcome.not_started),
  )
  expect run_three(script).run.results.map(result => result.outcome) == [:passed, outcome]
}

test "a run that begins partway goes round to every check, and lists them in order of name" {
  (first, last_output) = each((1, "a"), (2, "b"))
  report = run_three(Script { steps: [:stdout("b")] }, first)
  expect report.run.results.map(each => each.check) == ["a", "b", "c"]
  expect report.output == last_output
}

test "a run that begins partway ends at a failure, with that check's output alone" {
  (first, count) = each((1, 1), (2, 3))
  report = run_three(Script { code: 1, steps: [:stdout("b")] }, first)
  expect report.run.results.size == count and report.output == "b"
}

test "only the end of a long output is kept" {
  output = run_three(Script { code: 1, steps: [:stdout("x".repeat(10_000) + "end")] }).output
  expect output.size == shown_output_bytes and output.ends_with("end")
}

test "a read-only folder that a check left is cleared away" {
  io.make_folders("scratch/run/cache")
  io.save("scratch/run/cache/module", "")
  file_details.chmod("scratch/run/cache", 0o500)
  _ = run_three(Script {})
  expect io.list_names("scratch/run") == ["answer"]
}

// Everything in the candidate's folder. The link comes before its target in a listing.
table Place | path: Str {
  link      | "a-link"
  source    | "cart.c"
  folder    | "lib"
  inner     | "lib/deep"
  nested    | "lib/deep/tax.c"
  build     | "test_cart"
}

data Touch { place: Place, seconds: i32, nanos: Nanos }
type Nanos = Int where 0 <= it < 1_000_000_000

fn times_in(path: Path) -> List<(Text, system.FileTime)> {
  snapshot.list(io.Folder.open_to_read(path), Ignored())
    .map(entry => (entry.name, entry.stat.modified))
}

test "whatever a check is given has the time that it has in the candidate's folder" (
  touches: List<Touch>,
) {
  work = io.Folder.open_or_create("work")
  work.make_folders(Place.inner.path)
  for file in [Place.source, :nested, :build] { work.save(file.path, "text") }
  file_details.make_symlink_below(work, Place.link.path, Place.source.path)
  for touch in touches {
    modified = system.FileTime.from_seconds(touch.seconds, touch.nanos)
    file_details.set_metadata(work, touch.place.path, modified: modified)
  }

  Exec.register("/ex/1-x/checks/a", Script {})
  stage = Stage { name: "1-x", files: Map(), checks: ["a"] }
  checker = Checker { exercise_folder: "/ex", scratch: "scratch", time_limit: 30s }
  save = checker.take_copy(work, Ignored()) else panic("nothing else writes")
  _ = checker.run(Exercise { stages: [stage], ignored: Ignored() }, 0, save, 0)
  expect times_in("scratch/run") == times_in("work")
}
