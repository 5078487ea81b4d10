import ./exercise { Exercise, Stage }
import ./ignored { Ignored }
import ./progress { CheckResult }

test "the timeline has each stage's times and events, with repeats folded" {
  start = Moment.epoch()
  var progress = Progress(start)
  stages: List<Stage> = [Stage { name: "", files: Map(), checks: ["test"] }]
  results: List<CheckResult> = [CheckResult { check: "test", copy_digest: "", outcome: :passed }]
  run = Run { stage: 0, copy_digest: "", results }
  expect progress.record(Exercise { stages, ignored: Ignored() }, run, start + 61m)

  failure = Happening.check_failed("test", :failed(1))
  events = [
    Event { at: start + 1s, stage: 0, what: failure, is_on_start: true },
    Event { at: start + 5s, stage: 0, what: failure },
    Event { at: start + 2m, stage: 0, what: failure },
    Event { at: start + 62m, stage: 1, what: :renamed("a", "b\n") },
  ]

  changes = Map.of_pairs([(0, Changes { added: 7, removed: 1 })])
  expect render(["1-a", "2-b", "3-c"], progress, events, changes) == """
    Started 1970-01-01T00:00:00.000Z. Passed 1 of 3 stages.

    1-a: passed in 1:01:00, after 2 failed runs (+7 -1)
      0:00:00  unlocked
      0:00:01  check test failed with exit code 1 (3 times, until 0:02:00)
      1:01:00  passed

    2-b: in progress, with 0 failed runs
      1:01:00  unlocked
      1:02:00  a is now b\u{fffd}

    3-c: locked

    """
}

expect clock_time(-90s) == "-0:01:30"
