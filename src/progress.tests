import ./exercise { Stage }
import ./ignored { Ignored }

fn two_stages() -> Exercise {
  stage = Stage { name: "", files: Map(), checks: ["build", "test"] }
  Exercise { stages: [stage, stage], ignored: Ignored() }
}

fn good_run(stage: Int) -> Run {
  names: List<Text> = ["build", "test"]
  results = names.map(check => CheckResult { check, copy_digest: "a", outcome: :passed })
  Run { stage, copy_digest: "a", results }
}

test "each stage passes once, and only in its turn" {
  var progress = Progress(Moment.epoch())
  for (stage, passes) in [(1, false), (0, true), (0, false), (1, true), (2, false)] {
    expect progress.record(two_stages(), good_run(stage), Moment.epoch()) == passes
  }

  expect progress.stage() == 2
}

test "a check that failed, was left out or saw another copy unlocks nothing" {
  var run = good_run(0), progress = Progress(Moment.epoch())
  match each(0..4) {
    0 => run.results[1].outcome = :timed_out
    1 => run.results[1].copy_digest = "b"
    2 => run.results[1].check = "build"
    else => run.results.truncate(1)
  }

  expect not progress.record(two_stages(), run, Moment.epoch())
}
