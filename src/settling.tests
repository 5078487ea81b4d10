import io
import system { Disks, FakeDisk }
import unix { FakeWatch }

with Fs, Disk, Disks, FileInfo, FileControl = FakeDisk.new(), Watch = FakeWatch.new()

// Returns how many whole seconds the folder takes to settle while `editor` runs.
fn seconds_to_settle(editor: concurrent fn() fails io.Error) -> Int {
  io.make_folders("work/.git")
  (elapsed, _) = tasks.all(
    () => {
      var saves = Saves.watch("work", Ignored())
      start = Clock.monotonic()
      saves.settle(2s)
      Clock.monotonic() - start
    },
    () => {
      _ = tasks.sleep(1s)
      editor()
    },
  )

  elapsed.seconds()
}

test "each save starts the wait again" {
  expect seconds_to_settle(
    () => for name in ["a", "b", "c"] {
      io.save("work/{name}", "")
      _ = tasks.sleep(1s)
    }
  ) == 5
}

test "swap files and version control don't count" {
  expect seconds_to_settle(() => {
    io.open_to_write("work/.a.swp").add("x")
    io.save("work/.git/index", "")
  }) == 2
}

test "a slow save is waited for, but not a file that stays open" {
  (pause, expected) = each((4s, 7), (1h, 8))
  expect seconds_to_settle(() => {
    file = io.open_to_write("work/a")
    file.add("first half")
    _ = tasks.sleep(pause)
    file.add("second half")
    file.close()  // The fake disk reports no close for a file that is only dropped.
  }) == expected
}
