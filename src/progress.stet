// How far the candidate has got, and the rule for going further.
import bytes { Bytes }
import ./exercise { Exercise }

pub type Outcome = passed | failed(exit_code: Int) | killed(signal: Int) | timed_out | not_started

// `copy_digest` identifies the files that the check was given.
pub data CheckResult { check: Text, copy_digest: Text, outcome: Outcome }

// One stage's checks, run on one save. The results are in order of name, whichever ran first.
pub data Run { stage: Int, copy_digest: Text, results: List<CheckResult> }

pub data Pass { at: Moment, run: Run }

pub type Progress { pub readonly started: Moment, pub readonly passes: List<Pass> = [] }
  // No stage is passed twice, or out of turn.
  claim every index, pass in @passes { pass.run.stage == index }
  // A pass is never taken back, so no stage can be locked and unlocked again.
  claim every method { @passes.starts_with(old @passes) }

pub Progress is Bytes

pub fn Progress.new(now: Moment) -> Progress {
  claim result.passes.is_empty()

  Progress { started: now }
}

// The stage that's being worked on, counted from 0. After the last, it's the number of stages.
pub fn Progress.stage(self) -> Int { @passes.size }

// Passes the current stage, which unlocks the next, if `run` has earned that. Returns whether it
// has.
pub fn Progress.record(edit self, exercise: Exercise, run: Run, now: Moment) -> Bool {
  claim result == (run.stage == (old @passes).size and is_earned(exercise, run))
  claim @passes == if result { old @passes + [Pass { at: now, run }] } else { old @passes }

  // One bad result is enough to refuse, whatever else the run holds.
  claim if run.results.any(each => each.outcome is not :passed) { not result }
  claim if result {
    every a in run.results {
      every b in run.results { a.copy_digest == b.copy_digest }
    }
  }

  if run.stage != @passes.size { return false }
  stage = exercise.stages.get(run.stage) else return false
  if stage.checks.is_empty() or run.results.size != stage.checks.size { return false }
  for index, each in run.results {
    if each.check != stage.checks[index] or each.copy_digest != run.copy_digest { return false }
    if each.outcome is not :passed { return false }
  }

  @passes.push(Pass { at: now, run })
  true
}

// The stage has checks, and every one of them ran and passed, against the run's one copy.
spec fn is_earned(exercise: Exercise, run: Run) -> Bool {
  stage = exercise.stages.get(run.stage) else return false
  stage.checks.size > 0
    and run.results.size == stage.checks.size
    and every index, check in stage.checks {
      run.results[index] == CheckResult { check, copy_digest: run.copy_digest, outcome: :passed }
    }
}
