// unfold watch EXERCISE WORK SESSION [--settle DURATION] [--timeout DURATION]
// unfold timeline SESSION
// unfold diff SESSION [STAGE]
// unfold export SESSION STAGE FOLDER
import cli
import file_changes
import file_details
import io
import sockets
import system
import ./checks { Checker }
import ./copies
import ./delivery
import ./exercise
import ./progress
import ./review
import ./session { Session }
import ./settling { Saves }
import ./store
import ./timeline
import ./watcher { Watcher }
import ./workspace

// The only way to a swap is through `carry_out`, whose callers prove that the rewrite is safe.
claim never uses io.Folder.swap except [workspace.swap_in, workspace.can_swap]
claim never uses workspace.swap_in except [delivery.carry_out]

// Nor is there any way round the proofs of when a step counts as done, and when a stage is passed.
claim never uses delivery.record except [delivery.carry_out, delivery.finish_pending]
claim never uses progress.Progress.record except [watcher.Watcher.check]
claim never uses checks.Checker.run except [watcher.Watcher.check]
claim never uses watcher.Watcher.check except [watcher.Watcher.round]

// Only the checks' beginning replaces a copy, or clears one away.
claim never uses copies.keep except [watcher.Watcher.check]
claim never uses store.Store.retain except [copies.keep]

// Gives a candidate a coding exercise in stages, in the folder that they're editing.
data Options { command: Command }

Options is cli.Cli { command as "COMMAND" }

type Command =
  | watch(Watch)  // check each save, and bring in each stage
  | timeline(session: cli.File)  // print what has happened so far
  | diff(session: cli.File, stage: Int?)  // print what the candidate changed
  | export(session: cli.File, stage: Int, folder: cli.File)  // write out a stage's code

data Watch {
  exercise: cli.File,        // the folder with the stages
  work: cli.File,            // the candidate's folder
  session: cli.File,         // where to keep the progress. Name it again to resume
  settle: Positive = 500ms,  // how long the folder has to hold still after a save
  timeout: Positive = 60s,   // the time limit for each check
}

Watch is cli.Cli {
  exercise as "EXERCISE"
  work as "WORK"
  session as "SESSION"
  settle as "--settle DURATION"
  timeout as "--timeout DURATION"
}

type Positive = Duration where it > 0s, "has to be more than 0s"

// Why a command won't do what it was asked.
data Refusal { reason: Text, exit_code: u8 = 2 }

fn watch(options: Watch) {
  (exercise_path, work_path, session_path) =
    (options.exercise.path(), options.work.path(), options.session.path())
  expect_apart(exercise_path, work_path)
  expect_apart(exercise_path, session_path)
  expect_apart(work_path, session_path)
  loaded = exercise.load(io.Folder.open_to_read(exercise_path))

  io.make_private_folders(session_path)
  file_changes.claim_folder(session_path, "unfold-session", "This folder belongs to unfold.")
  session_folder = io.Folder.open_to_edit(session_path)
  _session_lock = lock(session_folder)
  if session.has_delivered(session_folder) { expect_not_empty(work_path) }
  work = io.Folder.open_or_create(work_path)
  _work_lock = lock(work)
  if not workspace.can_swap(work) {
    fail Refusal { reason: "{work.name} is on a disk that can't swap files, so merges aren't safe" }
  }

  stage_names = loaded.stages.map(stage => stage.name)
  if session.load_or_start(session_folder, stage_names).stage_names != stage_names {
    fail Refusal { reason: "{session_folder.name} was started with other stages" }
  }

  checker = Checker {
    exercise_folder: absolute(exercise_path),
    scratch: "{session_path}/scratch",
    time_limit: options.timeout,
  }

  var saves = Saves.watch(work_path, loaded.ignored)
  watcher = Watcher { exercise: loaded, checker, work, session_folder, quiet: options.settle }
  watcher.run(edit saves)
}

// Otherwise the candidate would see later stages, or the copies would be taken for saves.
fn expect_apart(a: Path, b: Path) {
  if io.is_within(a, b) or io.is_within(b, a) {
    fail Refusal { reason: "{a.display()} and {b.display()} have to be separate folders" }
  }
}

// Otherwise a new candidate who was given an old session would start partway, with no files.
fn expect_not_empty(work: Path) {
  names = io.list_names(work) catch io.Error { reason: :missing, .. } { List<Text>() }
  if names.is_empty() {
    fail Refusal {
      reason: "{work.display()} is missing or empty, but this session has delivered files already. "
        + "A new candidate needs a new session",
      exit_code: 1,
    }
  }
}

fn lock(folder: io.Folder) -> io.Lock {
  folder.lock(wait: 0s) catch io.Error { reason: :busy, .. } {
    fail Refusal { reason: "another watcher is using {folder.name}" }
  }
}

fn absolute(path: Path) -> Text {
  match Disk.real_path(path) {
    :ok(text) => text
    :failed(reason) => fail io.error(path, reason)
  }
}

fn print_timeline(folder: Path) {
  claim never uses files except [files.read]

  session_folder = io.Folder.open_to_read(folder)
  saved = session.load(session_folder)
  changes = review.readable_changes(session_folder, saved)
  io.write_stdout(timeline.render(saved.stage_names, saved.progress, saved.events, changes))
}

// A stage that's damaged is left out, and the others are still printed.
fn print_diff(session_path: Path, number: Int?) {
  claim never uses files except [files.read]

  session_folder = io.Folder.open_to_read(session_path)
  saved = session.load(session_folder)
  only = if number is some(given) { some(unlocked_stage(saved, given)) } else { none }
  var damaged = List<Text>()
  for stage, name in saved.unlocked_names() {
    if only is not none and only != stage { continue }
    changes = review.changes_in(session_folder, saved, stage) catch store.Damaged(_) {
      damaged.push(name)
      continue
    }

    io.write_stdout(review.render(name, changes))
  }

  if not damaged.is_empty() {
    fail Refusal { reason: "what was kept of {damaged.join(" and ")} is damaged", exit_code: 1 }
  }
}

fn export(session_path: Path, number: Int, target: Path) {
  claim never uses files except [files.read, review.write_copy]
  claim before review.write_copy(_, _, into) {
    io.is_within(into, session_path) returned false and is_missing_or_empty(into) returned true
  }

  session_folder = io.Folder.open_to_read(session_path)
  saved = session.load(session_folder)
  stage = unlocked_stage(saved, number)
  if io.is_within(target, session_path) {
    fail Refusal { reason: "{target.display()} is inside the session" }
  }

  if not is_missing_or_empty(target) {
    fail Refusal { reason: "{target.display()} is there already, and isn't an empty folder" }
  }

  review.export(session_folder, saved, stage, target)
}

// The interviewer counts stages from 1.
fn unlocked_stage(saved: Session, number: Int) -> Int {
  if not (1 <= number <= saved.stage_names.size) {
    fail Refusal { reason: "there's no stage {number}. They go from 1 to {saved.stage_names.size}" }
  }

  if number - 1 > saved.progress.stage() { fail Refusal { reason: "stage {number} is locked" } }
  number - 1
}

// A link that leads nowhere is neither.
fn is_missing_or_empty(path: Path) -> Bool {
  file_details.metadata(path, follow: false) is none
    or (io.stat(path)?.kind == :folder and io.list_names(path).is_empty())
}

fn run(command: Command) -> u8 {
  match command {
    :watch(options) => watch(options)
    :timeline(folder) => print_timeline(folder.path())
    :diff(folder, number) => print_diff(folder.path(), number)
    :export(folder, number, target) => export(folder.path(), number, target.path())
  } catch failure {
    return match failure {
      checks.Interrupted(_) => 1
      Refusal(refusal) => report(refusal.exit_code, refusal.reason)
      exercise.Invalid(invalid) => report(2, "the exercise can't be used: {invalid.problem}")
      session.Damaged(_) => report(1, "the session's state is damaged")
      store.Damaged(_) => report(1, "the copy that was kept of this stage is damaged")
      review.NoEnd(_) => report(1, "no copy was kept of this stage")
      settling.FolderGone(_) => report(1, "the candidate's folder was moved or removed")
      io.Error(e) => report(1, "{e}")
    }
  }

  0
}

fn report(exit_code: u8, message: Str) -> u8 {
  io.report(exit_code, "unfold: {system.unquoted_line(message)}")
}

pub fn main() -> u8 {
  options = cli.read<Options>("unfold") catch e { return cli.report(e) }

  // A signal cancels the work, which then needs long enough to stop a running check.
  (exit_code, received) = sockets.until_signal([:int, :term, :hup], 5s, () => run(options.command))
  if received is some(signal) { Signals.exit_with_signal(signal) }
  exit_code
}
