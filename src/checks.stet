// Runs a stage's checks against a private copy of the candidate's folder.
import exec
import file_details
import io
import tasks
import ./exercise { Exercise }
import ./ignored { Ignored }
import ./progress { CheckResult, Outcome, Run }
import ./snapshot { Manifest }

const shown_output_bytes = 4000

// `exercise_folder` is absolute, since a check starts in another folder.
pub data Checker { exercise_folder: Text, scratch: Path, time_limit: Duration }

// One save, copied while it held still.
pub type PrivateCopy {
  pub readonly folder: io.Folder,
  pub readonly entries: List<io.Entry>,
  pub readonly manifest: Manifest,
}

// `output` is the end of what the last check printed.
pub data Report { run: Run, output: List<u8> }

// Returns none if the folder changed meanwhile, since the copy may then be a mix of two saves.
pub fn Checker.take_copy(self, work: io.Folder, ignored: Ignored) -> PrivateCopy? {
  folder = @empty_folder("copy")
  entries = snapshot.list(work, ignored)
  manifest = snapshot.copy_entries(work, entries, folder)
  if not snapshot.is_unchanged(entries, snapshot.list(work, ignored)) { return none }
  PrivateCopy { folder, entries: snapshot.list(folder, ignored), manifest }
}

// Runs the checks in order from the one at `first`, as far as one that doesn't pass. After the last
// it goes round to those that it skipped, since what they made of an earlier copy doesn't count.
pub fn Checker.run(self, exercise: Exercise, stage: Int, save: PrivateCopy, first: Size) -> Report {
  claim if succeeds {
    result.run.stage == stage
      and result.run.copy_digest == snapshot.digest_of(save.manifest)
      and every each in result.run.results {
        Checker.run_check(stage: exercise.stages[stage].name) returned each
      }
  }

  // No other check starts until the one at `first` has passed, and none starts after a failure.
  claim before Checker.run_check(_, _, check, _, _) {
    (if 0 <= stage < exercise.stages.size
        and exercise.stages[stage].checks.get(first) is some(name) {
      check == name or Checker.run_check(check: name) returned _
    }) and every Checker.run_check(_, _, _, _, _) returned earlier { earlier.outcome is :passed }
  }

  // The report has the last check to run, and no other failure.
  claim if succeeds and not exercise.stages[stage].checks.is_empty() {
    last Checker.run_check returned ended and result.run.results.has(ended)
  }

  claim if succeeds {
    every each in result.run.results {
      each.outcome is :passed or last Checker.run_check returned each
    }
  }

  checks = exercise.stages[stage].checks
  var results = List<CheckResult>(), output = List<u8>()
  for turn in 0..checks.size {
    index = (first + turn) % checks.size
    output.clear()
    ran = @run_check(exercise.stages[stage].name, checks[index], save, edit output)
    if index < first { results.insert(index, ran) } else { results.push(ran) }
    if ran.outcome is not :passed { break }
  }

  Report { run: Run { stage, copy_digest: snapshot.digest_of(save.manifest), results }, output }
}

// Each check gets the copy laid out afresh, so that nothing which one does to its files can help
// the next.
fn Checker.run_check(
  self,
  stage: Str,
  check: Str,
  save: PrivateCopy,
  edit output: List<u8>,
) -> CheckResult {
  // The check starts in a folder that was emptied and then filled, and its result has that digest.
  claim never uses files except [Checker.empty_folder, snapshot.copy_entries, exec.run_streaming]
  claim Checker.empty_folder.calls.size <= 1
  claim snapshot.copy_entries.calls.size <= 1
  claim Checker.run_program.calls.size <= 1
  claim before Checker.run_program(_, _, start_in, _) {
    any Checker.empty_folder(_, name) returned folder {
      start_in == @path_of(name) and snapshot.copy_entries(to: folder) returned _
    }
  }

  claim if succeeds {
    result.check == check
      and (any snapshot.copy_entries(_, _, _) returned written {
        result.copy_digest == snapshot.digest_of(written)
      })
      and Checker.run_program(program: @program_of(stage, check)) returned result.outcome
  }

  written = snapshot.copy_entries(save.folder, save.entries, @empty_folder("run"))
  outcome = @run_program(@program_of(stage, check), @path_of("run"), edit output)
  CheckResult { check, copy_digest: snapshot.digest_of(written), outcome }
}

fn Checker.program_of(self, stage: Str, check: Str) -> Text {
  "{@exercise_folder}/{stage}/checks/{check}"
}

fn Checker.path_of(self, name: Str) -> Path { "{@scratch}/{name}" }

// The watcher is stopping, which says nothing about the candidate's work.
pub data Interrupted {}

fn Checker.run_program(self, program: Str, start_in: Path, edit output: List<u8>) -> Outcome {
  claim before exec.run_streaming(_, options) { options.folder == start_in }

  options = exec.Start {
    folder: start_in,
    error: :same_as_output,
    group: :tree(0s),  // Nothing that it starts lives on to meddle with the next check.
  }

  command = exec.any_program(program)
  result = exec.run_streaming(command, options, timeout: @time_limit, on_output: chunk => {
    output.extend(chunk)
    if output.size > shown_output_bytes { output.remove_range(0, output.size - shown_output_bytes) }
  }) catch e {
    e.result
  }

  if tasks.is_canceled() { fail Interrupted {} }
  match result.status {
    :exited(0) => :passed
    :exited(code) => :failed(code)
    :killed(signal) => :killed(signal)
    :timed_out | :needs_terminal => :timed_out  // Nobody would ever have answered it.
    :not_runnable | :failed(_) => :not_started
    :canceled => fail Interrupted {}
    :too_large => panic("the output has no limit")
  }
}

fn Checker.empty_folder(self, name: Str) -> io.Folder {
  claim never uses files except [
    files.read,
    io.Folder.open_or_create,
    io.Folder.open_to_edit,
    io.Folder.remove_tree,
    io.Folder.make_folders,
    file_details.set_metadata,
  ]
  claim before io.Folder.make_folders(_, made) { made == name }
  claim if succeeds { io.Folder.open_to_edit(@path_of(name)) returned result }
  claim if succeeds {
    any io.Folder.open_or_create(path) returned scratch {
      path == @scratch and io.Folder.remove_tree(scratch, name) returned _
    }
  }

  scratch = io.Folder.open_or_create(@scratch)
  scratch.remove_tree(name, durable: false) catch io.Error { reason: :denied, .. } {
    // Build tools leave read-only folders behind.
    _ = scratch.walk(enter: path => {
      file_details.set_metadata(scratch, path, mode: 0o700)
      true
    })

    scratch.remove_tree(name, durable: false)
  }

  scratch.make_folders(name, durable: false)
  io.Folder.open_to_edit(@path_of(name))
}
