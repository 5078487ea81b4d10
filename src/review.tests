// These tests take the real main through a two-stage interview on a simulated machine.
import sim
import tasks
import ./cart
import ./checks
import ./copies
import ./exercise
import ./ignored
import ./interview { add_check, on_disk, rename, save, start_watcher }
import ./main
import server/scenarios {
  CommandResult, HostProcess, main_host, read_file, read_file_bytes, run_command, wait, write_file,
}

const first_task = "Add up the cart.\n"
const second_task = "Take off the coupon.\n"

// A check takes 2 s, and passes once a .py file holds its stage's word.
fn fake_check(program: Str) -> u8 {
  word = if program.contains("1-totals") { "sum" } else { "100" }
  _ = tasks.sleep(2s)
  is_solved = {
    io.save("out.txt", "checked")
    io.list_names(".").any(name => name.ends_with(".py") and io.read("./{name}").contains(word))
  } catch _ {
    return 2
  }

  if is_solved { 0 } else { 1 }
}

fn with_interview(scene: fn(HostProcess)) {
  files: List<(Str, [u8])> = [
    ("ex/1-totals/files/cart.py", cart.first),
    ("ex/1-totals/files/TASK.md", first_task),
    ("ex/2-coupons/files/cart.py", cart.second),
    ("ex/2-coupons/files/TASK.md", second_task),
  ]

  scenarios.run(main.main, autostart: false, files: files, other_programs: fake_check, () => {
    for stage in ["1-totals", "2-coupons"] { add_check(stage) }
    on_disk(() => io.sync_tree("ex"))
    scene(start_watcher())
  })
}

type Files = Map<Text, List<u8>>

fn files_in(path: Path) -> Files {
  var files = Files()
  on_disk(() => {
    if not io.exists(path) { return }
    folder = io.Folder.open_to_read(path)
    for entry in folder.walk(enter: _ => true) {
      if entry.stat.kind is :file { files[entry.name] = folder.read(entry.name) }
    }
  })

  files
}

fn exported(stage: Int) -> Files {
  on_disk(() => io.remove_tree("out"))
  expect run_command("export session {stage} out") == CommandResult {}
  files_in("out")
}

fn task_and_cart(task: Str, text: Str) -> Files {
  Map.of_pairs([("TASK.md", copy task.bytes), ("cart.py", copy text.bytes)])
}

fn is_refused(command: Str, exit_code: Int, words: Str) -> Bool {
  result = run_command(command)
  result.exit_code == exit_code and result.stdout == "" and result.stderr.contains(words)
}

fn diff(stage: Str) -> Text {
  result = run_command("diff session {stage}")
  expect result.exit_code == 0 and result.stderr == ""
  result.stdout
}

// The timeline's heading for the stage.
fn heading(stage: Int) -> Text {
  result = run_command("timeline session")
  expect result.exit_code == 0 and result.stderr == ""
  result.stdout.lines().first_where(line => line.starts_with("{stage}-")) else panic("no heading")
}

const cart_names = "--- a/cart.py\n+++ b/cart.py\n"
const first_hunk = "@@ -1,2 +1,2 @@\n def total(cart):\n-    return 0\n+    return sum(cart)\n"

const second_hunk = "@@ -3,4 +3,4 @@\n \n \n def discount(cart, percent):\n-    return 0\n"
  + "+    return total(cart) * percent // 100\n"

const first_diff = "== 1-totals ==\n{cart_names}{first_hunk}"
const second_diff = "== 2-coupons ==\n{cart_names}{second_hunk}"
const untouched = "== 2-coupons ==\nno changes\n"

fn damage(contents: Str) {
  write_file("session/copies/{store.digest_of(contents)}", "?")
}

test "each stage can be reviewed after the exercise and the work are gone" with scenarios {
  with_interview(watcher => {
    save("cart.py", cart.solved)
    save("cart.py", cart.done)
    expect watcher.wait_for_exit(1s) == 0
    on_disk(() => for name in ["ex", "work"] { io.remove_tree("./{name}") })
    expect diff("") == "{first_diff}{second_diff}"
    for stage in 1..=2 {
      expect heading(stage).ends_with("after 0 failed runs (+1 -1)")
    }

    expect exported(1) == task_and_cart(first_task, cart.solved)
    expect exported(2) == task_and_cart(second_task, cart.done)
  })
}

test "a save during the passing run belongs to the next stage" with scenarios {
  with_interview(_ => {
    write_file("work/cart.py", cart.solved)
    wait(1s)
    save("cart.py", "# mine\n{cart.solved}")
    expect exported(1) == task_and_cart(first_task, cart.solved) and diff("1") == first_diff
    expect diff("2")
      == "== 2-coupons ==\n{cart_names}@@ -1,3 +1,4 @@\n+# mine\n def total(cart):\n"
        + "     return sum(cart)\n \n"
  })
}

test "additions that are merged again aren't the candidate's, and a failed run's copy is kept"
    with scenarios {
  with_interview(_ => {
    save("cart.py", cart.solved)
    save("cart.py", cart.solved)
    expect diff("2") == untouched
    expect heading(2).ends_with("in progress, with 0 failed runs (+0 -0)")
    wrong = cart.done.replace("100", "10")
    save("cart.py", wrong)
    expect heading(2).ends_with("with 1 failed run (+1 -1)")
    expect exported(2) == task_and_cart(second_task, wrong)
  })
}

test "a rename that was followed is one file" with scenarios {
  with_interview(_ => {
    save("cart.py", cart.solved)
    rename("cart.py", "shop.py")
    renamed = "== 2-coupons ==\n--- a/cart.py\n+++ b/shop.py\n"
    expect diff("2") == renamed
    save("shop.py", cart.done)
    expect diff("2") == "{renamed}{second_hunk}"
    expect exported(1) == task_and_cart(first_task, cart.solved)
  })
}

test "a rename is followed through several names, until its old name is used again" with scenarios {
  with_interview(_ => {
    rename("cart.py", "a.py")
    rename("a.py", "b.py")
    expect diff("1") == "== 1-totals ==\n--- a/cart.py\n+++ b/b.py\n"
    rename("b.py", "cart.py")
    expect diff("1") == "== 1-totals ==\nno changes\n"
    rename("cart.py", "old.py")
    save("cart.py", cart.solved)
    expect diff("")
      == "{first_diff}--- /dev/null\n+++ b/old.py\n@@ -0,0 +1,2 @@\n+def total(cart):\n"
        + "+    return 0\n{untouched}"
  })
}

test "a copy has the candidate's other files, and not what's ignored or a check wrote"
    with scenarios {
  with_interview(_ => {
    var expected = task_and_cart(first_task, cart.solved)
    expected["logo.png"] = "PNG\0"
    expected["notes.txt"] = "to \u{1b}do\r\n"
    for name in ["logo.png", "notes.txt"] { save(name, expected[name]) }
    save("debug.log", "noise")
    save("cart.py", cart.solved)
    expect diff("1")
      == "{first_diff}added logo.png\n--- /dev/null\n+++ b/notes.txt\n@@ -0,0 +1 @@\n+to \u{fffd}do\n"
    expect exported(1) == expected and heading(1).ends_with("(+2 -1)")
  })
}

test "a stage that's passed with no save shows no changes, though its stub went alongside"
    with scenarios {
  with_interview(watcher => {
    save("cart.py", cart.done)
    expect watcher.wait_for_exit(1s) == 0 and read_file("work/cart.py.stage-2") == cart.second
    expect heading(1).ends_with("(+5 -1)")
    expect diff("2") == untouched and exported(2) == task_and_cart(second_task, cart.done)
  })
}

test "an export has executable bits, links and empty folders" with scenarios {
  with_interview(_ => {
    on_disk(() => {
      io.make_folders("work/bin/empty")
      io.Folder.open_to_edit("work").save("bin/run", "#!", mode: 0o700)
      file_details.make_symlink("bin/run", "work/run")
      io.make_folders("out")
    })

    wait(10s)
    expect run_command("export session 1 out") == CommandResult {}
    on_disk(() => {
      expect file_details.link_target("out/run") == "bin/run" and io.exists("out/bin/empty")
      expect file_details.metadata("out/bin/run", follow: false)?.mode == 0o755
      expect file_details.metadata("out/cart.py", follow: false)?.mode == 0o644
    })
  })
}

test "a stage or a folder that can't be used is refused, and nothing is written" with scenarios {
  (command, words) = each(
    ("diff session 2", "locked"),
    ("diff session 0", "no stage 0"),
    ("diff session one", "has to be an integer"),
    ("export session 2 out", "locked"),
    ("export session 0 out", "no stage 0"),
    ("export session 3 out", "no stage 3"),
    ("export session 1 work", "isn't an empty folder"),
    ("export session 1 work/cart.py", "isn't an empty folder"),
    ("export session 1 dangling", "isn't an empty folder"),
    ("export session 1 session", "inside the session"),
    ("export session 1 session/new/out", "inside the session"),
    ("export session 1 shortcut/out", "inside the session"),
  )

  with_interview(_ => {
    on_disk(() => {
      file_details.make_symlink("nowhere", "dangling")
      file_details.make_symlink("session", "shortcut")
    })

    before = files_in(".")
    expect is_refused(command, 2, words) and files_in(".") == before
    on_disk(() => { expect not io.exists("out") and not io.exists("session/new") })
  })
}

test "a damaged copy isn't shown or exported" with scenarios {
  with_interview(watcher => {
    save("cart.py", cart.solved)
    watcher.signal(:kill)
    damage(each(cart.solved, first_task))
    expect is_refused("diff session 1", 1, "damaged")
    expect is_refused("export session 1 out", 1, "damaged")
    every_stage = run_command("diff session")
    expect every_stage.exit_code == 1 and every_stage.stdout == untouched
    expect heading(1).ends_with("after 0 failed runs") and heading(2).ends_with("(+0 -0)")
    on_disk(() => { expect not io.exists("out") })
    expect exported(2) == task_and_cart(second_task, cart.merged)
  })
}

test "an export that runs out of room leaves no files" with scenarios {
  room = each(0, 20, 1000)
  with_interview(watcher => {
    save("data/big", "x".repeat(5000))
    watcher.signal(:kill)
    main_host().edit_disk((edit disk) => { disk.free_bytes = room })
    expect run_command("export session 1 out").exit_code == 1
    on_disk(() => { expect not io.exists("out") })
  })
}

test "an export is of one whole copy, wherever the watcher replaces the end" with scenarios {
  set_time_limit(300s)
  operation = each(1..=100)
  with_interview(_ => {
    save("cart.py", "first try")
    (exporter, interruption) = sim.pause_at_file_operation(
      operation,
      1m,
      () => run_command("export session 1 out"),
      _ => on_disk(() => keep_end("second try")),
    )

    if operation is 1 | 100 { expect (interruption is none) == (operation == 100) }
    expect exporter == CommandResult {}
    expect ["first try", "second try"].any(
      text => files_in("out") == task_and_cart(first_task, text)
    )
  })
}

// Does what the watcher would with this cart.py, since a pause stops the watcher too.
fn keep_end(text: Str) {
  other = io.Folder.open_or_create("other")
  for name, contents in task_and_cart(first_task, text) { other.save(name, contents) }
  checker = checks.Checker { exercise_folder: "", scratch: "scratch", time_limit: 1s }
  taken = checker.take_copy(other, ignored.Ignored()) else panic("nothing else writes")
  session_folder = io.Folder.open_to_edit("session")
  var journal = session.Journal.open(session_folder) catch session.Damaged(_) { panic("damaged") }
  copies.keep(
    edit journal,
    exercise.Exercise { stages: [], ignored: ignored.Ignored() },
    Store { session_folder },
    taken,
  )
}

// More than the watcher makes between a passing save and its next wait for one.
const file_operations = 900

test "a passed stage's export is what passed, and the next shows no changes, wherever the watcher is killed"
    with scenarios {
  set_time_limit(300s)
  operation = each(1..=file_operations)
  with_interview(watcher => {
    save("data", "old data")
    (_, interruption) = sim.pause_at_file_operation(
      operation,
      1m,
      () => {
        write_file("work/data", "new data")
        save("cart.py", cart.solved)
      },
      _ => watcher.signal(:kill),
    )

    if operation == 600 { expect interruption is not none }
    if operation == file_operations { expect interruption is none }
    var passed = task_and_cart(first_task, cart.solved)
    passed["data"] = "new data"
    if heading(1).contains("passed") {
      expect exported(1) == passed and diff("2") == untouched
    } else {
      expect exported(1) == passed or exported(1)["data"] == "old data"
    }

    watcher.signal(:kill)
    _ = start_watcher()
    expect exported(1) == passed and diff("2") == untouched
    expect heading(2).ends_with("with 0 failed runs (+0 -0)")
  })
}

test "a kill, a power cut or a failing disk damages no copy" with scenarios {
  set_time_limit(300s)
  with_interview(watcher => {
    on_disk(() => io.save("work/cart.py", cart.solved))
    simulate(() => wait(10s))
    watcher.signal(:kill)
    expect diff("1") == first_diff or diff("1") == "== 1-totals ==\nno changes\n"
    _ = start_watcher()
    expect diff("") == "{first_diff}{untouched}"
    expect exported(1) == task_and_cart(first_task, cart.solved)
    expect exported(2) == task_and_cart(second_task, cart.merged)
  })
}

test "reviewing changes nothing in the session" with scenarios {
  with_interview(_ => {
    save("cart.py", cart.solved)
    before = files_in("session")
    expect diff("") == "{first_diff}{untouched}" and heading(1).ends_with("(+1 -1)")
    expect exported(2).size == 2 and files_in("session") == before
  })
}

test "a stage that couldn't be written isn't shown as removed by the candidate" with scenarios {
  with_interview(_ => {
    write_file("work/cart.py", cart.solved)
    on_disk(() => {
      _held_open = io.open_to_write("work/cart.py")
      _ = tasks.sleep(1m)
    })

    wait(10s)
    expect read_file("work/cart.py") == cart.solved
    expect read_file("work/cart.py.stage-2") == cart.second and diff("2") == untouched
  })
}

test "a mend to the exercise isn't shown as the candidate's, whether or not it's delivered"
    with scenarios {
  with_interview(watcher => {
    save("cart.py", cart.solved)
    watcher.signal(:kill)
    write_file("ex/2-coupons/files/TASK.md", "Mended.\n")
    write_file("ex/2-coupons/files/codes.txt", "SPRING\n")
    _ = start_watcher()
    expect read_file("work/codes.txt") == "SPRING\n" and diff("2") == untouched
    expect heading(2).ends_with("with 0 failed runs (+0 -0)")
    save("cart.py", cart.done)
    expect diff("2") == second_diff
  })
}

test "the interview goes on after all that was kept is lost" with scenarios {
  is_mended = each(false, true)
  with_interview(watcher => {
    save("cart.py", cart.solved)
    watcher.signal(:kill)
    on_disk(() => io.remove_tree("session/copies"))
    if is_mended { write_file("ex/2-coupons/files/codes.txt", "") }
    resumed = start_watcher()
    save("cart.py", cart.done)
    expect resumed.wait_for_exit(1s) == 0 and exported(2)["cart.py"] == cart.done
    expect is_refused("diff session 1", 1, "damaged")

    // The first copy after the restart is the start over again, unless the start has to grow.
    expect diff("2") == if is_mended { "== 2-coupons ==\nno copy was kept\n" } else { second_diff }
  })
}

// The build before copies were kept saved these, for this exercise with a third stage.
const older_states = embed "older/before-copies/"

fn with_older_session(stage: Int, scene: fn()) {
  with_interview(watcher => {
    if stage == 2 { save("cart.py", cart.solved) }
    watcher.signal(:kill)
    write_file("session/state", older_states[stage - 1].1)
    add_check("3-last")
    on_disk(() => io.remove_tree("session/copies"))
    scene()
  })
}

test "an older session resumes, and keeps copies from then on" with scenarios {
  with_older_session(2, () => {
    lacking = "== 1-totals ==\nno copy was kept\n== 2-coupons ==\nno copy was kept\n"
    expect diff("") == lacking and is_refused("export session 2 out", 1, "no copy was kept")
    _ = start_watcher()
    save("cart.py", cart.done)
    expect diff("") == "{lacking}== 3-last ==\nno changes\n"
    expect is_refused("export session 1 out", 1, "no copy was kept")
    expect exported(2) == task_and_cart(second_task, cart.done)
    expect heading(2).ends_with("after 2 failed runs") and heading(3).ends_with("(+0 -0)")
  })
}

test "an older session picks up from the last failure in its timeline" with scenarios {
  with_older_session(2, () => {
    add_check("2-coupons", "earlier")
    expect start_watcher().stdout().ends_with("from test\ncheck test failed with exit code 1\n")
  })
}

test "an older session's first stage starts from the exercise's files" with scenarios {
  with_older_session(1, () => {
    expect diff("") == "== 1-totals ==\nno copy was kept\n"
    save("cart.py", cart.solved)
    _ = start_watcher()
    expect diff("") == "{first_diff}{untouched}"
  })
}
