// These tests take the real main through a two-stage interview on a simulated machine.
import sim
import tasks
import ./cart
import ./checks
import ./copies
import ./ignored
import ./main
import server/scenarios {
  CommandResult, HostProcess, main_host, read_file, read_file_bytes, run_command, start_command,
  wait, write_file,
}

const first_task = "Add up the cart.\n"
const second_task = "Take off the coupon.\n"

// A check takes 2 s, and passes once a .py file holds its stage's word.
fn fake_check(program: Str) -> u8 {
  word = if program.contains("1-totals") { "sum" } else { "100" }
  _ = tasks.sleep(2s)
  is_solved = {
    io.save("out.txt", "checked")
    io.list_names(".").any(name => name.ends_with(".py") and io.read("./{name}").contains(word))
  } catch _ {
    return 2
  }

  if is_solved { 0 } else { 1 }
}

fn with_interview(scene: fn(HostProcess)) {
  files: List<(Str, [u8])> = [
    ("ex/1-totals/files/cart.py", cart.first),
    ("ex/1-totals/files/TASK.md", first_task),
    ("ex/1-totals/checks/test", "#!"),
    ("ex/2-coupons/files/cart.py", cart.second),
    ("ex/2-coupons/files/TASK.md", second_task),
    ("ex/2-coupons/checks/test", "#!"),
  ]

  scenarios.run(main.main, autostart: false, files: files, other_programs: fake_check, () => {
    on_disk(() => {
      for stage in ["1-totals", "2-coupons"] { file_details.chmod("ex/{stage}/checks/test", 0o755) }
      io.sync_tree("ex")
    })

    scene(start_watcher())
  })
}

fn on_disk(action: fn() fails io.Error) {
  main_host().run_function(() => action() catch e { panic("{e}") })
}

fn start_watcher() -> HostProcess {
  watcher = start_command("watch ex work session")
  wait(10s)
  watcher
}

// Saves a file, and gives the watcher time to do all that follows from it.
fn save(name: Str, contents: [u8]) {
  write_file("work/{name}", contents)
  wait(10s)
}

type Files = Map<Text, List<u8>>

fn files_in(path: Path) -> Files {
  var files = Files()
  on_disk(() => {
    if not io.exists(path) { return }
    folder = io.Folder.open_to_read(path)
    for entry in folder.walk(enter: _ => true) {
      if entry.stat.kind is :file { files[entry.name] = folder.read(entry.name) }
    }
  })

  files
}

fn exported(stage: Int) -> Files {
  on_disk(() => io.remove_tree("out"))
  expect run_command("export session {stage} out") == CommandResult {}
  files_in("out")
}

fn task_and_cart(task: Str, text: Str) -> Files {
  Map.of_pairs([("TASK.md", copy task.bytes), ("cart.py", copy text.bytes)])
}

fn is_refused(command: Str, exit_code: Int, words: Str) -> Bool {
  result = run_command(command)
  result.exit_code == exit_code and result.stdout == "" and result.stderr.contains(words)
}

fn damage(contents: Str) {
  write_file("session/copies/{store.digest_of(contents)}", "?")
}

test "each stage can be reviewed after the exercise and the work are gone" with scenarios {
  with_interview(watcher => {
    save("cart.py", cart.solved)
    save("cart.py", cart.done)
    expect watcher.wait_for_exit(1s) == 0
    on_disk(() => for name in ["ex", "work"] { io.remove_tree("./{name}") })
    expect exported(1) == task_and_cart(first_task, cart.solved)
    expect exported(2) == task_and_cart(second_task, cart.done)
  })
}

test "an export has executable bits, links and empty folders" with scenarios {
  with_interview(_ => {
    on_disk(() => {
      io.make_folders("work/bin/empty")
      io.Folder.open_to_edit("work").save("bin/run", "#!", mode: 0o700)
      file_details.make_symlink("bin/run", "work/run")
      io.make_folders("out")
    })

    wait(10s)
    expect run_command("export session 1 out") == CommandResult {}
    on_disk(() => {
      expect file_details.link_target("out/run") == "bin/run" and io.exists("out/bin/empty")
      expect file_details.metadata("out/bin/run", follow: false)?.mode == 0o755
      expect file_details.metadata("out/cart.py", follow: false)?.mode == 0o644
    })
  })
}

test "a stage or a folder that can't be used is refused, and nothing is written" with scenarios {
  (command, words) = each(
    ("export session 2 out", "locked"),
    ("export session 0 out", "no stage 0"),
    ("export session 3 out", "no stage 3"),
    ("export session 1 work", "isn't an empty folder"),
    ("export session 1 work/cart.py", "isn't an empty folder"),
    ("export session 1 dangling", "isn't an empty folder"),
    ("export session 1 session", "inside the session"),
    ("export session 1 session/new/out", "inside the session"),
    ("export session 1 shortcut/out", "inside the session"),
  )

  with_interview(_ => {
    on_disk(() => {
      file_details.make_symlink("nowhere", "dangling")
      file_details.make_symlink("session", "shortcut")
    })

    before = files_in(".")
    expect is_refused(command, 2, words) and files_in(".") == before
    on_disk(() => { expect not io.exists("out") and not io.exists("session/new") })
  })
}

test "a damaged copy isn't shown or exported" with scenarios {
  with_interview(watcher => {
    save("cart.py", cart.solved)
    watcher.signal(:kill)
    damage(each(cart.solved, first_task))
    expect is_refused("export session 1 out", 1, "damaged")
    on_disk(() => { expect not io.exists("out") })
    expect exported(2) == task_and_cart(second_task, cart.merged)
  })
}

test "an export that runs out of room leaves no files" with scenarios {
  room = each(0, 20, 1000)
  with_interview(watcher => {
    save("data/big", "x".repeat(5000))
    watcher.signal(:kill)
    main_host().edit_disk((edit disk) => { disk.free_bytes = room })
    expect run_command("export session 1 out").exit_code == 1
    on_disk(() => { expect not io.exists("out") })
  })
}

test "an export is of one whole copy, wherever the watcher replaces the end" with scenarios {
  set_time_limit(300s)
  operation = each(1..=100)
  with_interview(_ => {
    save("cart.py", "first try")
    (exporter, interruption) = sim.pause_at_file_operation(
      operation,
      1m,
      () => run_command("export session 1 out"),
      _ => on_disk(() => keep_end("second try")),
    )

    if operation is 1 | 100 { expect (interruption is none) == (operation == 100) }
    expect exporter == CommandResult {}
    expect ["first try", "second try"].any(
      text => files_in("out") == task_and_cart(first_task, text)
    )
  })
}

// Does what the watcher would with this cart.py, since a pause stops the watcher too.
fn keep_end(text: Str) {
  other = io.Folder.open_or_create("other")
  for name, contents in task_and_cart(first_task, text) { other.save(name, contents) }
  checker = checks.Checker { exercise_folder: "", scratch: "scratch", time_limit: 1s }
  taken = checker.take_copy(other, ignored.Ignored()) else panic("nothing else writes")
  session_folder = io.Folder.open_to_edit("session")
  var journal = session.Journal.open(session_folder) catch session.Damaged(_) { panic("damaged") }
  copies.keep(edit journal, Store { session_folder }, taken)
}
