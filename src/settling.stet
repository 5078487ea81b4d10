// Waits for saves, and for the folder to hold still after them. One save is often several writes
// and renames, and "save all" is several saves.
import file_watch
import system
import tasks
import unix
import ./ignored { Ignored }

// How much longer to wait for a file that was written to and is still open. It can't be for ever,
// since a program of the candidate's may keep a file open all day.
pub const open_file_patience = 5s

const warn_after = 15s

pub data FolderGone {}

pub type Saves { watch: file_watch.TreeWatch, ignored: Ignored, open_files: Set<Text> = Set() }

pub fn Saves.watch(folder: Path, ignored: Ignored) -> Saves {
  watch = file_watch.watch_tree_filtered(folder, [], (path, is_folder) => {
    ignored.has(system.decode_file_name(path), is_folder)
  })

  Saves { watch, ignored }
}

// Waits for a change, which may have come since the last call, and returns its path. Returns none
// once the time is up, or the task is canceled.
pub fn Saves.next_change(edit self, limit: Duration) -> Text? {
  tasks.limit_waits(limit, () => {
    loop {
      changes = try @watch.next_skipping((path, is_folder) => {
        @ignored.has(system.decode_file_name(path), is_folder)
      })

      for change in changes { @note(change) }
      if changes.last() is some(last) { return system.decode_file_name(last.name) }
    }
  })
}

fn Saves.note(edit self, change: unix.Change) {
  path = system.decode_file_name(change.name)
  match change.kind {
    :written => @open_files.add(path)
    :closed_after_write | :removed | :moved_away | :moved_here => _ = @open_files.swap_remove(path)
    :events_lost => @open_files.clear()
    :watch_ended => fail FolderGone {}
    :created | :metadata_changed | :unreadable => {}
  }
}

// Returns once nothing has changed for `quiet`, or the task is canceled.
pub fn Saves.settle(edit self, quiet: Duration) {
  var warn_at = Clock.monotonic() + warn_after + quiet
  loop {
    needed = if @open_files.is_empty() { quiet } else { quiet + open_file_patience }
    path = @next_change(needed) else break
    if Clock.monotonic() >= warn_at {
      Console.line("waiting for {path} to stop changing")
      warn_at = Clock.monotonic() + warn_after
    }
  }

  @open_files.clear()
}
