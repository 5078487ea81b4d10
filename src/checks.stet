// Runs a stage's checks against a private copy of the candidate's folder.
import exec
import file_details
import io
import tasks
import ./exercise { Exercise }
import ./ignored { Ignored }
import ./progress { CheckResult, Outcome, Run }
import ./snapshot

const shown_output_bytes = 4000

// `exercise_folder` is absolute, since a check starts in another folder.
pub data Checker { exercise_folder: Text, scratch: Path, time_limit: Duration }

// One save, copied while it held still.
pub type PrivateCopy {
  pub readonly folder: io.Folder,
  pub readonly entries: List<io.Entry>,
  digest: Text,
}

// `output` is the end of what the last check printed.
pub data Report { run: Run, output: List<u8> }

// Returns none if the folder changed meanwhile, since the copy may then be a mix of two saves.
pub fn Checker.take_copy(self, work: io.Folder, ignored: Ignored) -> PrivateCopy? {
  folder = @empty_folder("copy")
  entries = snapshot.list(work, ignored)
  digest = snapshot.copy_entries(work, entries, folder)
  if snapshot.list(work, ignored) != entries { return none }
  PrivateCopy { folder, entries: snapshot.list(folder, ignored), digest }
}

// Runs the checks in order, as far as the first that doesn't pass. Each one gets the copy laid out
// afresh, so that nothing which one check does to its files can help the next.
pub fn Checker.run(self, exercise: Exercise, stage: Int, save: PrivateCopy) -> Report {
  var results = List<CheckResult>(), output = List<u8>()
  for check in exercise.stages[stage].checks {
    copy_digest = snapshot.copy_entries(save.folder, save.entries, @empty_folder("run"))
    output.clear()
    outcome = @run_one("{exercise.stages[stage].name}/checks/{check}", edit output)
    results.push(CheckResult { check, copy_digest, outcome })
    if outcome is not :passed { break }
  }

  Report { run: Run { stage, copy_digest: save.digest, results }, output }
}

// The watcher is stopping, which says nothing about the candidate's work.
pub data Interrupted {}

fn Checker.run_one(self, check: Str, edit output: List<u8>) -> Outcome {
  options = exec.Start {
    folder: "{@scratch}/run",
    error: :same_as_output,
    group: :tree(0s),  // Nothing that it starts lives on to meddle with the next check.
  }

  command = exec.any_program("{@exercise_folder}/{check}")
  result = exec.run_streaming(command, options, timeout: @time_limit, on_output: chunk => {
    output.extend(chunk)
    if output.size > shown_output_bytes { output.remove_range(0, output.size - shown_output_bytes) }
  }) catch e {
    e.result
  }

  if tasks.is_canceled() { fail Interrupted {} }
  match result.status {
    :exited(0) => :passed
    :exited(code) => :failed(code)
    :killed(signal) => :killed(signal)
    :timed_out | :needs_terminal => :timed_out  // Nobody would ever have answered it.
    :not_runnable | :failed(_) => :not_started
    :canceled => fail Interrupted {}
    :too_large => panic("the output has no limit")
  }
}

fn Checker.empty_folder(self, name: Str) -> io.Folder {
  scratch = io.Folder.open_or_create(@scratch)
  scratch.remove_tree(name, durable: false) catch io.Error { reason: :denied, .. } {
    // Build tools leave read-only folders behind.
    _ = scratch.walk(enter: path => {
      file_details.set_metadata(scratch, path, mode: 0o700)
      true
    })

    scratch.remove_tree(name, durable: false)
  }

  scratch.make_folders(name, durable: false)
  scratch.subfolder(name)
}
