// What happened in each stage, for the interviewer.
import bytes { Bytes }
import printf
import ./changes { Changes }
import ./progress { Outcome, Progress, Run }

// `stage` is the one that the candidate was working on.
pub data Event {
  at: Moment,
  stage: Int,
  what: Happening,
  is_on_start: Bool = false,  // it's a failed run on a copy that equals the stage's start
}

pub Event is Bytes

pub type Happening =
  | check_failed(check: Text, outcome: Outcome)
  | copy_changed
  | added(path: Text)
  | updated(path: Text)
  | merged(path: Text)
  | clashed(path: Text, note: Text)
  | renamed(from: Text, to: Text)
  | merged_again(path: Text)
  | offered_again(path: Text, note: Text)
  | rescued(path: Text, kept_as: Text)
  | started_over(path: Text, given_up: Text)

// Says why a run didn't pass its stage.
pub fn failure_of(run: Run) -> Happening {
  claim if result is :check_failed(check, outcome) {
    outcome is not :passed
      and run.results.any(each => each.check == check and each.outcome == outcome)
  } else {
    run.results.all(each => each.outcome is :passed)
  }

  failed = run.results.first_where(each => each.outcome is not :passed) else return :copy_changed
  :check_failed(failed.check, failed.outcome)
}

// The check that ended the stage's latest failed run. If that run's checks all passed, but one
// altered the copy, there's none.
pub fn last_failed_check(events: [Event], stage: Int) -> Text? {
  // A failure holds until the stage's next failed run, whatever else happens in between.
  claim every index, event in events {
    if event.stage == stage and event.what is :check_failed(check, _) {
      result == check or any later in events[index + 1..] {
        later.stage == stage and later.what is :check_failed(_, _) | :copy_changed
      }
    }
  }

  // Another stage's failure is never taken.
  claim if result is some(check) {
    any event in events {
      event.stage == stage and event.what is :check_failed(name, _) and name == check
    }
  }

  latest = try events.last_where(event => event.stage == stage and event.what.is_failed_run())
  if latest.what is :check_failed(check, _) { check } else { none }
}

fn Happening.is_failed_run(self) -> Bool { self is :check_failed(_, _) | :copy_changed }

// The candidate chooses file names, so this is made safe for the interviewer's terminal.
pub fn Happening.describe(self) -> Text {
  printf.replace_control_chars(match self {
    :check_failed(check, outcome) => "check {check} {describe_outcome(outcome)}"
    :copy_changed => "a check altered the private copy, so the run doesn't count"
    :added(path) => "added {path}"
    :updated(path) => "updated {path}"
    :merged(path) => "merged additions into {path}"
    :clashed(path, note) => "clash in {path}, see {note}"
    :renamed(from, to) => "{from} is now {to}"
    :merged_again(path) => "an old buffer was saved over {path}, so the additions are merged again"
    :offered_again(path, note) => "additions are missing from {path}, see {note}"
    :rescued(path, kept_as) => "a save of {path} crossed with a merge, and is kept as {kept_as}"
    :started_over(path, given_up) => "{path} is there again, so {given_up} is left alone"
  })
}

fn describe_outcome(outcome: Outcome) -> Text {
  match outcome {
    :passed => "passed"
    :failed(code) => "failed with exit code {code}"
    :killed(signal) => "was killed by signal {signal}"
    :timed_out => "ran out of time"
    :not_started => "couldn't be started"
  }
}

// `changes` has each stage whose diff can be given.
pub fn render(
  stage_names: [Text],
  progress: Progress,
  events: [Event],
  changes: Map<Int, Changes>,
) -> Text {
  var text = "Started {progress.started}. "
  text += "Passed {progress.stage()} of {stage_names.size.with_noun("stage", "stages")}.\n"
  for stage, name in stage_names {
    own_events = events.filter(event => event.stage == stage)
    text += "\n{name}: {render_stage(stage, progress, own_events, changes.get(stage))}"
  }

  text
}

fn render_stage(stage: Int, progress: Progress, events: [Event], changes: Changes?) -> Text {
  if stage > progress.stage() { return "locked\n" }
  unlocked = if stage == 0 { progress.started } else { progress.passes[stage - 1].at }
  failures = events.count(event => event.what.is_failed_run() and not event.is_on_start)
  tries = failures.with_noun("failed run", "failed runs")
  counts: Text = if changes is some(each) { " (+{each.added} -{each.removed})" } else { "" }
  pass = progress.passes.get(stage)
  var text: Text = if pass is some(passed) {
    "passed in {clock_time(passed.at - unlocked)}, after {tries}{counts}\n"
  } else {
    "in progress, with {tries}{counts}\n"
  }

  text += "  {clock_time(unlocked - progress.started)}  unlocked\n"
  for repeats in events.chunks_by(event => event.what.describe()) {
    text += "  {clock_time(repeats[0].at - progress.started)}  {repeats[0].what.describe()}"
    if repeats.size > 1 {
      last = repeats[repeats.size - 1].at
      text += " ({repeats.size} times, until {clock_time(last - progress.started)})"
    }

    text += "\n"
  }

  if pass is some(passed) {
    text += "  {clock_time(passed.at - progress.started)}  passed\n"
  }

  text
}

// It's negative only if the machine's clock was set back.
fn clock_time(elapsed: Duration) -> Text {
  seconds = elapsed.abs().seconds()
  sign = if elapsed < 0s { "-" } else { "" }
  "{sign}{seconds / 3600}:{(seconds / 60 % 60).zero_pad(2)}:{(seconds % 60).zero_pad(2)}"
}
