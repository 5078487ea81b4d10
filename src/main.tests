// These tests run the real main on a simulated machine.
import file_details
import sim
import tasks
import server/scenarios { read_file, read_file_bytes, run_command, start_command, wait, write_file }
import ./cart
import ./interview { add_check, on_disk, rename, save, start_watcher, times_in_timeline }

const stage_one = "def a():\n  todo\n"
const stage_two = "def a():\n  todo\n\ndef b():\n  todo\n"
const stage_three = "def a():\n  todo\n\ndef b():\n  todo\n\ndef c():\n  todo\n"
const solved_one = "def a():\n  solved 1\n"
const merged_two = "def a():\n  solved 1\n\ndef b():\n  todo\n"

// Stage N's check takes a second, and passes if a file in its folder says "solved N".
fn fake_check(program: Str) -> u8 {
  number = program.split('/').first_where(name => name.ends_with("-part")) else panic("{program}")
  _ = tasks.sleep(1s)
  if program.ends_with("/meddle") {
    io.save("../copy/a.py", solved_one) catch _ { return 2 }
    return 0
  }

  is_solved = io.list_names(".").any(name => {
    io.read_text("./{name}").contains("solved {number.cut('-').0}")
  }) catch _ {
    return 2
  }

  if is_solved { 0 } else { 1 }
}

fn with_exercise(scene: fn()) {
  files: List<(Str, [u8])> = [
    ("ex/1-part/files/a.py", stage_one),
    ("ex/2-part/files/a.py", stage_two),
    ("ex/2-part/files/TASK", "Write b.\n"),
    ("ex/3-part/files/a.py", stage_three),
  ]

  with_files(files, scene)
}

const receipt_stub = "\n\ndef receipt(cart):\n    return ''\n"

fn with_cart(scene: fn()) {
  third = "{cart.second}{receipt_stub}"
  files: List<(Str, [u8])> = [
    ("ex/1-part/files/cart.py", cart.first),
    ("ex/2-part/files/cart.py", cart.second),
    ("ex/2-part/files/coupons.py", "def codes():\n    return []\n"),
    ("ex/3-part/files/cart.py", third),
  ]

  with_files(files, scene)
}

fn with_files(files: List<(Str, [u8])>, scene: fn()) {
  scenarios.run(main, autostart: false, files: files, other_programs: fake_check, () => {
    for number in 1..=3 { add_check("{number}-part") }
    on_disk(() => io.sync_tree("ex"))
    scene()
  })
}

fn pass(stage: Int) { save("answers", "solved {stage}") }

fn files_alongside() -> List<Text> {
  var names = List<Text>()
  on_disk(() => { names = io.list_names("work") })
  names.filter(name => name.contains(".stage-"))
}

// Saves and checks.

test "an interview goes from the first stage to the last" with scenarios {
  with_exercise(() => {
    watcher = start_watcher()
    expect read_file("work/a.py") == stage_one and read_file("work/TASK") is none
    save("a.py", "def a():\n  wrong\n")
    expect times_in_timeline("1-part: in progress, with 1 failed run (+1 -1)") == 1
    expect times_in_timeline("exit code 1 (2 times") == 1

    save("a.py", solved_one)
    expect read_file("work/a.py") == merged_two and read_file("work/TASK") == "Write b.\n"
    save("a.py", merged_two.replace("todo", "solved 2, solved 3"))
    expect watcher.wait_for_exit(1m) == 0 and watcher.stderr() == ""
    expect watcher.stdout().ends_with("== Every stage is passed ==\n")
    expect times_in_timeline("Passed 3 of 3 stages") == 1
  })
}

test "a burst of saves is checked once, as it ends up" with scenarios {
  with_exercise(() => {
    _ = start_watcher()
    write_file("work/a.py", solved_one)
    wait(100ms)
    save("a.py", "def a():\n  wrong\n")
    expect times_in_timeline("1-part: in progress, with 1 failed run (+1 -1)") == 1
    expect times_in_timeline("exit code 1 (2 times") == 1
  })
}

test "a save during the checks doesn't change their copy, and isn't lost in the merge"
    with scenarios {
  with_exercise(() => {
    _ = start_watcher()
    write_file("work/a.py", solved_one)
    wait(1s)
    save("a.py", "def a():\n  typed later\n")
    expect read_file("work/a.py") == "def a():\n  typed later\n\ndef b():\n  todo\n"
  })
}

test "checks that pass on two different copies unlock nothing" with scenarios {
  with_exercise(() => {
    add_check("1-part", "meddle")
    _ = start_watcher()
    expect times_in_timeline("a check altered the private copy") == 1
    expect times_in_timeline("Passed 0 of 3") == 1 and read_file("work/a.py") == stage_one
  })
}

test "nothing that's done to an ignored file delays the checks, whenever it comes" with scenarios {
  set_time_limit(300s)
  (operation, action) = (each(1..=80), each(0..3))
  with_exercise(() => {
    _ = start_command("watch ex work session --settle 5s")
    wait(20s)
    write_file("work/db/old.log", "")
    wait(20s)

    // There's time to settle once, and not twice.
    (_, interruption) = sim.pause_at_file_operation(
      operation,
      1m,
      () => {
        write_file("work/a.py", solved_one)
        wait(8s)
      },
      _ => on_disk(() => match action {
        0 => io.save("work/db/new.log", "")
        1 => io.rename("work/db/old.log", "work/db/new.log")
        else => io.remove("work/db/old.log")
      }),
    )

    expect interruption is not none and times_in_timeline("Passed 1 of 3") == 1
  })
}

test "work that can't be read unlocks nothing, and is waited for" with scenarios {
  path: Path = each("work", "work/notes")
  with_exercise(() => {
    watcher = start_watcher()
    save("notes", "")
    write_file("work/a.py", solved_one)
    on_disk(() => file_details.chmod(path, 0))
    wait(1m)
    expect watcher.stderr().count("access is denied") == 1
    expect times_in_timeline("Passed 0 of 3") == 1

    on_disk(() => file_details.chmod(path, 0o700))
    wait(20s)
    expect read_file("work/a.py") == merged_two
  })
}

test "the session keeps each stage's latest copy, and no earlier one" with scenarios {
  with_exercise(() => {
    _ = start_watcher()
    for text in ["first try", "second try", solved_one] { save("a.py", text) }
    var kept = List<Text>()
    on_disk(() => {
      for name in io.list_names("session/copies") {
        kept.push(io.read("session/copies/{name}").utf8_lossy())
      }
    })

    expect kept.has(solved_one) and kept.has(merged_two)
    expect not kept.any(text => text.ends_with(" try"))
  })
}

// Starting, resuming and ending.

test "the watcher refuses folders that it shouldn't use" with scenarios {
  (arguments, exit_code, words) = each(
    ("ex other session", 2, "another watcher is using"),
    ("ex work other", 2, "another watcher is using"),
    ("ex other other/session", 2, "separate folders"),
    ("ex ex/1-part other", 2, "separate folders"),
    ("work one two", 2, "it has no stages"),
    ("ex one two --settle 0s", 2, "more than 0s"),
    ("missing one two", 1, "no such file"),
  )

  with_exercise(() => {
    _ = start_watcher()
    result = run_command("watch {arguments}")
    expect result.exit_code == exit_code and result.stderr.contains(words)
  })
}

test "a misnamed last stage is refused, though another folder isn't" with scenarios {
  with_cart(() => {
    on_disk(() => io.rename("ex/3-part", "ex/3_receipt"))
    watcher = start_watcher()
    expect watcher.wait_for_exit(1s) == 2 and watcher.stderr().contains("3_receipt")
    on_disk(() => { expect not io.exists("work") and not io.exists("session") })

    on_disk(() => io.rename("ex/3_receipt", "ex/drafts"))
    expect start_watcher().stdout().starts_with("== Stage 1 of 2")
  })
}

test "a restarted watcher checks what was saved while it was away" with scenarios {
  with_exercise(() => {
    watcher = start_watcher()
    watcher.signal(:term)
    expect watcher.wait_for_exit(1s) == 143
    save("a.py", solved_one)
    _ = start_watcher()
    expect read_file("work/a.py") == merged_two and times_in_timeline("added a.py") == 1
  })
}

test "a session that's damaged, or has other stages, isn't resumed" with scenarios {
  with_exercise(() => {
    start_watcher().signal(:kill)
    on_disk(() => io.remove_tree("ex/3-part"))
    expect run_command("watch ex work session").stderr.contains("other stages")
    write_file("session/state", "?")
    expect run_command("watch ex work session").stderr.contains("damaged")
    expect read_file("session/state") == "?"
  })
}

test "a session under way refuses a missing or empty folder, and resumes in one that was moved"
    with scenarios {
  with_cart(() => {
    watcher = start_watcher()
    pass(1)
    watcher.signal(:kill)
    timeline = run_command("timeline session").stdout
    on_disk(() => io.make_folders("empty"))
    for folder in ["missing", "empty"] {
      refused = start_command("watch ex {folder} session")
      expect refused.wait_for_exit(10s) == 1 and refused.stderr().contains("missing or empty")
      expect run_command("timeline session").stdout == timeline
    }

    on_disk(() => {
      expect not io.exists("missing") and io.list_names("empty").is_empty()
    })

    on_disk(() => io.rename("work", "moved"))
    resumed = start_command("watch ex moved session")
    wait(10s)
    expect resumed.stdout().starts_with("== Stage 2 of 3") and resumed.stdout().contains("running")
  })
}

test "a session resumes in a folder that has anything in it" with scenarios {
  with_cart(() => {
    start_watcher().signal(:kill)
    write_file("other/.DS_Store", "")
    expect start_command("watch ex other session").wait_for_exit(10s) is none
  })
}

test "a new folder gets the first stage's files or is refused, wherever the session stopped"
    with scenarios {
  set_time_limit(300s)
  (operation, is_made) = (each(1..=250), each(false, true))
  with_cart(() => {
    watcher = start_command("watch ex work session")
    _ = sim.pause_at_file_operation(operation, 1m, () => wait(10s), _ => watcher.signal(:kill))
    has_delivered = times_in_timeline("added cart.py") == 1
    if operation is 1 | 250 { expect has_delivered == (operation == 250) }

    state = read_file_bytes("session/state")
    if is_made { on_disk(() => io.make_folders("new")) }
    next = start_command("watch ex new session")
    if has_delivered {
      expect next.wait_for_exit(10s) == 1 and read_file_bytes("session/state") == state
      on_disk(() => { expect io.exists("new") == is_made })
    } else {
      wait(10s)
      expect read_file("new/cart.py") == cart.first
    }
  })
}

test "the watcher ends if the candidate's folder is removed" with scenarios {
  with_exercise(() => {
    watcher = start_watcher()
    on_disk(() => io.remove_tree("work"))
    expect watcher.wait_for_exit(1m) == 1 and watcher.stderr().contains("moved or removed")
  })
}

// Renames.

test "additions follow a file through renames, even while the watcher is away" with scenarios {
  with_exercise(() => {
    watcher = start_watcher()
    on_disk(() => io.rename("work/a.py", "work/b.py"))
    save("b.py", solved_one)
    expect read_file("work/b.py") == merged_two and read_file("work/a.py") is none

    watcher.signal(:kill)
    on_disk(() => io.remove("work/b.py"))
    save("c.py", merged_two.replace("todo", "solved 2"))
    _ = start_watcher()
    expect read_file("work/c.py") == "{merged_two.replace("todo", "solved 2")}\ndef c():\n  todo\n"
    expect times_in_timeline("a.py is now b.py") == 1 and times_in_timeline("b.py is now c.py") == 1
  })
}

test "a file that's renamed back is followed" with scenarios {
  with_cart(() => {
    _ = start_watcher()
    rename("cart.py", "old.py")
    rename("old.py", "cart.py")
    pass(1)
    expect read_file("work/cart.py") == cart.second
    expect times_in_timeline("old.py is now cart.py") == 1
  })
}

test "an editor's backup isn't taken for a renamed file" with scenarios {
  with_exercise(() => {
    _ = start_watcher()
    on_disk(() => io.rename("work/a.py", "work/a.py~"))
    save("other.py", "solved 1")
    expect read_file("work/a.py~") == stage_one and read_file("work/a.py.stage-2") == stage_two
  })
}

test "a fresh file of the exercise's name gets the stage, and the renamed one is left alone"
    with scenarios {
  with_cart(() => {
    _ = start_watcher()
    rename("cart.py", "old.py")
    expect times_in_timeline("cart.py is now old.py") == 1
    save("cart.py", cart.solved)
    pass(1)
    expect read_file("work/cart.py") == cart.merged and read_file("work/old.py") == cart.first
    expect files_alongside().is_empty() and times_in_timeline("old.py is left alone") == 1
  })
}

test "a fresh file of the exercise's name gets the additions that the renamed one had"
    with scenarios {
  with_cart(() => {
    _ = start_watcher()
    save("cart.py", cart.solved)
    rename("cart.py", "old.py")
    pass(1)
    expect read_file("work/old.py") == cart.merged
    save("cart.py", cart.solved)
    expect read_file("work/cart.py") == cart.merged and read_file("work/old.py") == cart.merged
    expect files_alongside().is_empty()
  })
}

test "a file of the exercise's name gets the additions, though it only imports the renamed one"
    with scenarios {
  with_cart(() => {
    _ = start_watcher()
    rename("cart.py", "shop.py")
    save("cart.py", "from shop import *\n")
    pass(1)
    expect read_file("work/cart.py") == "from shop import *\n{cart.stub}"
    expect read_file("work/shop.py") == cart.first
  })
}

// Old buffers, lost files and the candidate's own lines.

test "an old buffer gets the additions back, even after a restart" with scenarios {
  with_exercise(() => {
    watcher = start_watcher()
    save("a.py", solved_one)
    save("a.py", "# typed\n{solved_one}")
    expect read_file("work/a.py") == "# typed\n{merged_two}"

    watcher.signal(:kill)
    save("a.py", solved_one)
    save("TASK", "an unsaved buffer that had this name")
    _ = start_watcher()
    expect read_file("work/a.py") == merged_two and read_file("work/TASK.stage-2") == "Write b.\n"
    expect times_in_timeline("merged again") == 2 and times_in_timeline("missing from TASK") == 1
  })
}

test "a stub that's lost with its file goes alongside, once" with scenarios {
  with_cart(() => {
    watcher = start_watcher()
    save("cart.py", cart.solved)
    pass(1)
    on_disk(() => io.remove("work/cart.py"))
    save("shop.py", cart.solved)
    expect read_file("work/shop.py") == cart.solved
    expect files_alongside() == ["cart.py.stage-2", "cart.py.stage-2.note"]
    expect read_file("work/cart.py.stage-2") == cart.second

    watcher.signal(:kill)
    for name in files_alongside() { on_disk(() => io.remove("work/{name}")) }
    _ = start_watcher()
    expect files_alongside().is_empty()
  })
}

test "deleting a file that a stage was the first to give brings no note" with scenarios {
  with_cart(() => {
    _ = start_watcher()
    pass(1)
    expect read_file("work/coupons.py") is not none
    on_disk(() => io.remove("work/coupons.py"))
    wait(10s)
    expect files_alongside().is_empty()
  })
}

const tax_stub = "\n\ndef tax(cart):\n    raise NotImplementedError\n"
const fee_stub = "\n\ndef fee(cart):\n    raise NotImplementedError\n"
const with_import = "import math\n{cart.solved}{tax_stub}"
const without_import = "{cart.solved}{tax_stub}{fee_stub}"

// Stage 2 adds an import that the candidate may have written already, and stage 3 removes it.
fn with_passing_import(scene: fn()) {
  files: List<(Str, [u8])> = [
    ("ex/1-part/files/cart.py", cart.solved),
    ("ex/2-part/files/cart.py", with_import),
    ("ex/3-part/files/cart.py", without_import),
  ]

  with_files(files, scene)
}

fn expect_third_stage(name: Str, is_touched: Bool) {
  if is_touched {
    expect read_file("work/{name}") == "{with_import}{fee_stub}"
    expect files_alongside() == ["{name}.stage-3", "{name}.stage-3.note"]
    expect read_file("work/{name}.stage-3") == without_import
  } else {
    expect read_file("work/{name}") == without_import and files_alongside().is_empty()
  }
}

test "a line that the candidate wrote stays, though a merge made the file the stage's version"
    with scenarios {
  is_touched = each(true, false)
  with_passing_import(() => {
    watcher = start_watcher()
    if is_touched { save("cart.py", "import math\n{cart.solved}") }
    pass(1)
    expect read_file("work/cart.py") == with_import and files_alongside().is_empty()

    watcher.signal(:kill)
    _ = start_watcher()
    save("cart.py", with_import)
    pass(2)
    expect run_command("diff session 3").stdout == "== 3-part ==\nno changes\n"
    expect_third_stage("cart.py", is_touched)
  })
}

// An older build saved these in stage 2 of that exercise, once cart.py had become shop.py.
const renamed_own = embed "older/renamed/own/"
const renamed_given = embed "older/renamed/given/"

fn restore_renamed_session(is_touched: Bool) {
  start_watcher().signal(:kill)
  on_disk(() => {
    io.remove("work/cart.py")
    io.remove_tree("session/copies")
  })

  saved = if is_touched { renamed_own[..] } else { renamed_given[..] }
  for (name, contents) in saved { write_file("session/{name}", contents) }
  write_file("work/shop.py", with_import)
  write_file("work/answers", "solved 1")
}

test "an older session still knows whose a renamed file is" with scenarios {
  is_touched = each(true, false)
  with_passing_import(() => {
    restore_renamed_session(is_touched)
    _ = start_watcher()
    pass(2)
    expect_third_stage("shop.py", is_touched)
  })
}

test "an older session's start can still gain a file from a mended exercise" with scenarios {
  with_passing_import(() => {
    restore_renamed_session(is_touched: true)
    write_file("ex/2-part/files/codes.txt", "SPRING\n")
    _ = start_watcher()
    expect read_file("work/codes.txt") == "SPRING\n"
    expect run_command("diff session 2").stdout == "== 2-part ==\n--- a/cart.py\n+++ b/shop.py\n"
  })
}

// Races and crashes.

// More than the watcher makes between a passing save and its next wait for one.
const file_operations = 750

// Saves a solution, and calls `meanwhile` just before one of the file operations that follow.
// Returns false if there weren't that many.
fn solve_and_interrupt(operation: Int, meanwhile: concurrent fn()) -> Bool {
  (_, interruption) =
    sim.pause_at_file_operation(operation, 1m, () => save("a.py", solved_one), _ => meanwhile())
  if operation == 250 { expect interruption is not none }
  if operation == file_operations { expect interruption is none }
  wait(20s)
  interruption is not none
}

const racing = "def a():\n  solved 1\n  racing\n"
const racing_merged = "{racing}\ndef b():\n  todo\n"

test "a save at any moment of a merge is kept, and gets the additions" with scenarios {
  set_time_limit(300s)
  (operation, is_in_place) = (each(1..=file_operations), each(false, true))
  with_exercise(() => {
    _ = start_watcher()
    has_raced = solve_and_interrupt(operation, () => on_disk(() => {
      if is_in_place { write_file("work/a.py", racing) } else { io.save("work/a.py", racing) }
    }))

    expect read_file("work/a.py") == if has_raced { racing_merged } else { merged_two }
    expect times_in_timeline("unlocked") == 2
  })
}

test "a stage unlocks and is merged once, wherever the watcher is killed" with scenarios {
  set_time_limit(300s)
  operation = each(1..=file_operations)
  with_exercise(() => {
    watcher = start_watcher()
    if solve_and_interrupt(operation, () => watcher.signal(:kill)) { _ = start_watcher() }
    expect read_file("work/a.py") == merged_two and read_file("work/TASK") == "Write b.\n"
    for words in ["merged", "added TASK", "2-part: in progress"] {
      expect times_in_timeline(words) == 1
    }

    on_disk(() => { expect io.list_names("work") == ["TASK", "a.py"] })
  })
}

test "a kill, a power cut or a failing disk loses no work and no stage" with scenarios {
  set_time_limit(300s)
  with_exercise(() => {
    watcher = start_watcher()
    on_disk(() => io.save("work/a.py", solved_one))
    simulate(() => wait(10s))
    watcher.signal(:kill)
    _ = start_watcher()
    expect read_file("work/a.py") == merged_two and read_file("work/TASK") == "Write b.\n"
    for words in ["merged", "added TASK", "2-part: in progress"] {
      expect times_in_timeline(words) == 1
    }
  })
}
