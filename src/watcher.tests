// These tests follow which checks the real main starts, on a simulated machine.
import sim
import server/scenarios { HostProcess, read_file, run_command, wait, write_file }
import ./interview { add_check, on_disk, save, start_watcher, times_in_timeline }
import ./main

// Each check adds its name to a list as it starts. In stage 1, `a` and `b` take 2 s and pass, `c`
// wants "sum" and `d` wants "100". In stage 2, `a` passes and `d` fails.
fn fake_check(program: Str) -> u8 {
  name = program.split('/').last() else panic("{program}")
  cart = {
    // It's saved whole, since a power cut can tear an append.
    io.save("../../../started", "{io.read_text("../../../started")}{name}\n")
    io.read_text("cart.py")
  } catch _ {
    return 2
  }

  if program.contains("2-next") {
    return if name == "a" { 0 } else { 1 }
  }

  match name {
    "c" => {
      if cart.contains("loop") { _ = tasks.sleep(1h) }
      if cart.contains("sum") { return 0 }
      Console.print(cart)
      1
    }
    "meddle" => {  // It's like `c`, but alters the copy for any check after it.
      io.save("../copy/cart.py", "{cart} altered") catch _ { return 2 }
      if cart.contains("sum") { 0 } else { 1 }
    }
    "a" | "b" => {
      _ = tasks.sleep(2s)
      0
    }
    else => if cart.contains("100") { 0 } else { 1 }
  }
}

fn with_checks(names: [Str], scene: fn()) {
  files: List<(Str, [u8])> = [("ex/1-cart/files/cart.py", "todo")]
  scenarios.run(main.main, autostart: false, files: files, other_programs: fake_check, () => {
    for name in names { add_check("1-cart", name) }
    for name in ["a", "d"] { add_check("2-next", name) }
    write_file("started", "")
    on_disk(() => io.sync_tree("ex"))
    scene()
  })
}

// A run here takes several checks, and one of them may wait for its time limit.
const long_run = 20s

fn start_with_timeout() -> HostProcess { start_watcher("--timeout 3s", then_wait: long_run) }

fn save_cart(contents: Str) { save("cart.py", contents, then_wait: long_run) }

fn stop(watcher: HostProcess) {
  watcher.signal(:term)
  expect watcher.wait_for_exit(10s) == 143
}

// The checks that have started since this was last called.
fn newly_started() -> Text {
  list = read_file("started") else panic("it's made first")
  write_file("started", "")
  list.lines().join(" ")
}

fn timeline_has(words: Str) -> Bool { times_in_timeline(words) > 0 }

const first_stage = "== Stage 1 of 2: 1-cart ==\n"
const from_the_top = "running the checks\n"
const from_c = "running the checks, from c\n"
const from_d = "running the checks, from d\n"
const c_failed = "check c failed with exit code 1\n"
const d_failed = "check d failed with exit code 1\n"

// The candidate has made one save, and `c` has failed twice.
fn stuck_on_c(scene: fn(HostProcess)) {
  with_checks(["a", "b", "c", "d"], () => {
    watcher = start_with_timeout()
    expect newly_started() == "a b c"
    save_cart("# try")
    expect newly_started() == "c"
    scene(watcher)
  })
}

test "a save runs just the check that failed, and shows its new output" with scenarios {
  stuck_on_c(watcher => {
    expect watcher.stdout()
      == "{first_stage}added cart.py\n{from_the_top}{c_failed}  | todo\n{from_c}{c_failed}  | # try\n"
    expect timeline_has("1-cart: in progress, with 1 failed run (")
  })
}

test "the place moves with each failure, and a new stage begins with its first check"
    with scenarios {
  stuck_on_c(watcher => {
    save_cart("sum")
    expect newly_started() == "c d" and watcher.stdout().ends_with("{from_c}{d_failed}")
    save_cart("sum 10")
    expect newly_started() == "d" and watcher.stdout().ends_with("{from_d}{d_failed}")

    save_cart("sum 100")
    expect newly_started() == "d a b c a d"
    expect watcher.stdout()
      .ends_with("{from_d}all checks passed\n== Stage 2 of 2: 2-next ==\n{from_the_top}{d_failed}")
    expect watcher.stdout().count("== Stage 2") == 1 and timeline_has("Passed 1 of 2")
    expect run_command("export session 1 out").exit_code == 0
    expect read_file("out/cart.py") == "sum 100"
  })
}

test "a save that mends the failing check and breaks an earlier one unlocks nothing"
    with scenarios {
  stuck_on_c(watcher => {
    save_cart("sum")
    save_cart("100")
    expect newly_started() == "c d d a b c" and timeline_has("Passed 0 of 2")
    expect watcher.stdout().ends_with("{from_d}{c_failed}  | 100\n")
    save_cart("100 again")
    expect newly_started() == "c"
  })
}

test "the place is kept when the watcher is killed" with scenarios {
  stuck_on_c(watcher => {
    watcher.signal(:kill)
    expect start_with_timeout().stdout() == "{first_stage}{from_c}{c_failed}  | # try\n"
    expect newly_started() == "c"
  })
}

test "a check that ran out of time is picked up from, even after a stop while it runs"
    with scenarios {
  stuck_on_c(watcher => {
    save_cart("loop")
    expect watcher.stdout().ends_with("{from_c}check c ran out of time\n")
    write_file("work/cart.py", "loop again")
    wait(2s)
    stop(watcher)
    save_cart("# try")
    _ = start_with_timeout()
    expect newly_started() == "c c c"
  })
}

test "a run begins with the first check if the one that failed was removed" with scenarios {
  stuck_on_c(watcher => {
    stop(watcher)
    on_disk(() => io.remove("ex/1-cart/checks/c"))
    expect start_with_timeout().stdout() == "{first_stage}{from_the_top}{d_failed}"
    expect newly_started() == "a b d"
  })
}

test "a run that picks up from the stage's first check doesn't name it" with scenarios {
  with_checks(["c", "d"], () => {
    watcher = start_with_timeout()
    save_cart("# try")
    expect watcher.stdout().count(from_the_top) == 2 and newly_started() == "c c"
  })
}

test "a run that's cut short doesn't move the place, though it had got further" with scenarios {
  is_killed = each(false, true)
  stuck_on_c(watcher => {
    write_file("work/cart.py", "sum 100")
    wait(2s)
    if is_killed { watcher.signal(:kill) } else { stop(watcher) }
    expect newly_started() == "c d a"
    save_cart("# try")
    _ = start_with_timeout()
    expect newly_started() == "c"
  })
}

test "a check that's added before the place has to pass too, but only after it" with scenarios {
  with_checks(["b", "d"], () => {
    stop(start_with_timeout())
    add_check("1-cart", "c")
    expect start_with_timeout().stdout().contains(from_d) and newly_started() == "b d d"
    save_cart("100")
    expect newly_started() == "d b c" and timeline_has("Passed 0 of 2")
  })
}

test "a last check that alters the copy doesn't spoil every later run" with scenarios {
  with_checks(["a", "meddle"], () => {
    watcher = start_with_timeout()
    save_cart("sum")
    expect newly_started() == "a meddle meddle a" and timeline_has("altered the private copy")
    save_cart("sum")
    expect watcher.stdout().contains("doesn't count\n{from_the_top}all checks passed\n")
  })
}

test "a check's name is made safe to print" with scenarios {
  with_checks(["a", "z\u{1b}"], () => {
    watcher = start_with_timeout()
    save_cart("# try")
    expect watcher.stdout().contains("running the checks, from z\u{fffd}\n")
  })
}

// More than the watcher makes between a failing save and its next wait for one.
const file_operations = 300

test "the place is the timeline's last failure, wherever the watcher is killed" with scenarios {
  set_time_limit(300s)
  operation = each(1..=file_operations)
  stuck_on_c(watcher => {
    (_, interruption) =
      sim.pause_at_file_operation(operation, 1m, () => save_cart("sum"), _ => watcher.signal(:kill))
    if operation == 1 { expect interruption is not none }
    if operation == file_operations { expect interruption is none }
    watcher.signal(:kill)
    has_moved = timeline_has("check d failed")
    if watcher.stdout().contains(d_failed) { expect has_moved }
    _ = newly_started()
    _ = start_with_timeout()
    expect newly_started() == if has_moved { "d" } else { "c d" }
  })
}

test "a kill, a power cut or a failing disk doesn't lose the place" with scenarios {
  set_time_limit(300s)
  stuck_on_c(watcher => {
    on_disk(() => {
      io.sync("started")
      io.save("work/cart.py", "# again")
    })

    simulate(() => wait(10s))
    watcher.signal(:kill)
    expect start_with_timeout().stdout() == "{first_stage}{from_c}{c_failed}  | # again\n"
    expect newly_started().words().all(name => name == "c")
  })
}

data Attempt { has_sum: Bool, has_100: Bool, is_restarted: Bool }
type Attempts = List<Attempt> where it.size <= 8

test "the checks that start are those that a plain model gives" (attempts: Attempts)
    with scenarios {
  set_time_limit(120s)
  with_checks(["a", "b", "c", "d"], () => {
    var watcher = start_with_timeout()
    var place = "c"
    expect newly_started() == "a b c"
    for number, attempt in attempts {
      cart = "try {number}{if attempt.has_sum { " sum" } else { "" }}"
        + if attempt.has_100 { " 100" } else { "" }
      if attempt.is_restarted { watcher.signal(:kill) }
      save_cart(cart)
      if attempt.is_restarted { watcher = start_with_timeout() }

      (expected, failed) = match (place, attempt.has_sum, attempt.has_100) {
        ("c", false, _) => ("c", "c")
        ("c", true, false) => ("c d", "d")
        ("c", true, true) => ("c d a b a d", "")
        (_, _, false) => ("d", "d")
        (_, false, true) => ("d a b c", "c")
        (_, true, true) => ("d a b c a d", "")
      }

      expect newly_started() == expected
      expect timeline_has("Passed 1 of 2") == (failed == "")
      if failed == "" { return }
      shown: Text = if failed == "c" { "{c_failed}  | {cart}\n" } else { d_failed }
      expect watcher.stdout().ends_with("running the checks, from {place}\n{shown}")
      place = failed
    }
  })
}
