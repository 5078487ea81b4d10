// The main loop: wait for a save to settle, deliver what's owed, run the checks, and go round
// again. Each round starts from the saved session, so one that fails can simply be tried again.
import io
import printf
import tasks
import ./checks { Checker, PrivateCopy }
import ./copies
import ./delivery
import ./exercise { Exercise }
import ./progress
import ./session { Journal }
import ./settling { Saves }
import ./store { Store }
import ./timeline

const retry_after = 5s
const glance = 10ms  // long enough to collect the changes that are already queued

pub data Watcher {
  exercise: Exercise,
  checker: Checker,
  work: io.Folder,
  session_folder: io.Folder,
  quiet: Duration,  // how long the folder has to hold still
}

// What the loop does after a round.
type Next = go_again | wait_for_save | retry | finish

// Returns when the last stage has been passed, or the task is canceled.
pub fn Watcher.run(self, edit saves: Saves) {
  @announce_stage(session.load(@session_folder).progress.stage())
  var next = Next.go_again, last_problem = ""
  while next is not :finish {
    next = {
      @wait(next, edit saves)
      if tasks.is_canceled() { return }
      @round(edit saves)
    } catch io.Error(e) {
      if tasks.is_canceled() { return }
      if "{e}" != last_problem { Log.line("unfold: {e}. Trying again until that's mended.") }
      last_problem = "{e}"
      Next.retry
    }

    if next is not :retry { last_problem = "" }
  }
}

// Waits until the next round is due, and the folder has settled.
fn Watcher.wait(self, next: Next, edit saves: Saves) {
  match next {
    :go_again | :finish => {}
    :wait_for_save => _ = saves.next_change(forever)
    :retry => _ = saves.next_change(retry_after) catch io.Error(_) {
      // The watch fails at once for as long as the folder can't be read.
      _ = tasks.sleep(retry_after)
      none
    }
  }

  saves.settle(@quiet)
}

fn Watcher.round(self, edit saves: Saves) -> Next {
  // A stage can't be checked, and so can't be passed, until all of it has been delivered.
  claim before Watcher.check(_, _, _) { last delivery.deliver returned false }

  var journal = Journal.open(@session_folder)
  if journal.session.progress.stage() == @exercise.stages.size { return :finish }
  delivery.finish_pending(edit journal, @work)

  save = @settled_copy(edit saves) else return :go_again
  if delivery.deliver(edit journal, @exercise, save.folder, @work) { return :go_again }
  @check(edit journal, save)
}

// Returns none if a save came while the copy was being made.
fn Watcher.settled_copy(self, edit saves: Saves) -> PrivateCopy? {
  save = @checker.take_copy(@work, @exercise.ignored) catch e {
    if saves.next_change(glance) is none { fail e }
    return none
  }

  if saves.next_change(glance) is none { save } else { none }
}

// A save that comes meanwhile doesn't stop the checks. It gets a round of its own afterward.
fn Watcher.check(self, edit journal: Journal, save: PrivateCopy) -> Next {
  // What's judged is the run that was just made, as the checker reported it.
  claim before progress.Progress.record(_, _, run, _) {
    last Checker.run returned report and report.run == run
  }

  // The run begins with the check that failed last, if the stage has it, and otherwise the first.
  claim before Checker.run(_, loaded, stage, _, first) {
    checks = loaded.stages[stage].checks
    if timeline.last_failed_check((old journal).session.events, stage) is some(name)
        and checks.has(name) {
      checks.get(first) == name
    } else {
      first == 0
    }
  }

  // The failure that's noted is from that run, and is saved as the place for the next.
  claim before Journal.note(_, what, _) {
    last Checker.run returned report and what == timeline.failure_of(report.run)
  }

  claim if succeeds {
    last Checker.run returned report
      and if timeline.failure_of(report.run) is :check_failed(name, _) {
        last Journal.save(saved) returned _
          and timeline.last_failed_check(saved.session.events, report.run.stage) == name
      }
  }

  // The checks begin only on a copy that's been kept, and a pass is saved with that copy as its
  // end.
  claim before Checker.run(_, _, _, checked, _) { copies.keep(save: checked) returned _ }
  claim if succeeds {
    every index, pass in journal.session.progress.passes {
      if index >= (old journal).session.progress.stage() {
        journal.session.copies.get(index)?.end == pass.run.copy_digest
      }
    }
  }

  // What was kept of a stage that's been passed is never replaced.
  claim every index in 0..(old journal).session.progress.stage() {
    identical(journal.session.copies.get(index), (old journal).session.copies.get(index))
  }

  stage = journal.session.progress.stage()
  checks = @exercise.stages[stage].checks
  first = first_check(checks, timeline.last_failed_check(journal.session.events, stage))
  store = Store { session_folder: @session_folder }
  copies.keep(edit journal, @exercise, store, save)
  announce_run(checks, first)
  report = @checker.run(@exercise, stage, save, first)
  if not journal.session.progress.record(@exercise, report.run, Clock.now()) {
    journal.note(
      timeline.failure_of(report.run),
      is_on_start: copies.is_start(journal.session, save),
    )
    journal.save()
    for line in report.output.utf8_lossy().lines() {
      Console.print("  | {printf.replace_control_chars(line.replace("\t", "    "))}")
    }

    return :wait_for_save
  }

  if stage + 1 < @exercise.stages.size { copies.hand_on(edit journal.session, store, save) }
  journal.save()
  Console.print("all checks passed")
  @announce_stage(stage + 1)
  :go_again
}

// Where a run begins. A mended exercise may no longer have the check that failed.
fn first_check(checks: [Text], last_failed: Text?) -> Size {
  name = last_failed else return 0
  checks.find(name) else 0
}

fn announce_run(checks: [Text], first: Size) {
  if first == 0 {
    Console.print("running the checks")
  } else {
    Console.print("running the checks, from {printf.replace_control_chars(checks[first])}")
  }
}

fn Watcher.announce_stage(self, stage: Int) {
  if @exercise.stages.get(stage) is some(current) {
    Console.print("== Stage {stage + 1} of {@exercise.stages.size}: {current.name} ==")
  } else {
    Console.print("== Every stage is passed ==")
  }
}
