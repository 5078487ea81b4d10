// Every write to the candidate's folder. An editor may save at any moment and takes no lock, so
// nothing here overwrites a file. A new file needs a free name, and a merged one is *swapped* with
// the old, which can then be inspected to see whether a save slipped in just before.
import file_changes
import io
import system
import tasks
import ./exercise { File }
import ./paths
import ./settling
import ./track { Found }

// Holds the merged file before a swap, and what it displaced afterward.
pub const draft = ".unfold-draft"

pub fn look(folder: io.Folder, path: Str) -> Found {
  Found.file(folder.read(path)) catch e {
    match e.reason {
      :missing => :missing
      :is_folder | :not_folder | :link | :not_file => :other
      else => fail e
    }
  }
}

fn holds(folder: io.Folder, path: Str, contents: [u8]) -> Bool {
  look(folder, path) is :file(found) and found == contents
}

// Whether a failure comes from how the candidate has arranged things, so that a retry won't help.
fn is_refusal(reason: system.FsError) -> Bool {
  reason is :exists | :not_folder | :is_folder | :not_file | :link | :denied | :invalid
    | :cross_device | :read_only
}

// Returns false if the name is taken, or can't be written.
pub fn create(folder: io.Folder, path: Str, file: File) -> Bool {
  claim if succeeds and result { io.Folder.save_new(folder, path, file.contents) returned _ }

  {
    if path.cut_last('/') is (parent, some(_)) { folder.make_folders(parent) }
    folder.save_new(path, file.contents, mode: if file.is_executable { 0o777 } else { 0o666 })
    true
  } catch e {
    if is_refusal(e.reason) { false } else { fail e }
  }
}

// A file that's found in place may be from an attempt that was killed or failed before it synced.
// This has to come before the session says that it's there.
pub fn make_durable(folder: io.Folder, path: Str) {
  ends: List<Text> = ["", path]  // the folder itself, and the file
  file_changes.sync_reachable(folder, ends + paths.folders_above(path))
}

// Puts `contents` in a file that's named after `path`, and returns its path. It goes at the top of
// the folder if it can't go beside `path`. Doing this twice, as after a crash, makes just one file.
pub fn place_beside(folder: io.Folder, path: Str, suffix: Str, contents: [u8]) -> Text {
  claim if succeeds {
    io.Folder.save_new(folder, result, contents) returned _
      or holds(folder, result, contents) returned true
  }

  for stem in [path, short_name(path)] {
    var placed = "{stem}.{suffix}", number = 1
    while is_named(folder, placed) {
      is_placed = holds(folder, placed, contents) catch io.Error { reason: :denied, .. } { false }
      if is_placed {
        make_durable(folder, placed)
        return placed
      }

      number += 1
      placed = "{stem}.{suffix}-{number}"
    }

    if create(folder, placed, File { contents: copy contents }) { return placed }
  }

  fail folder.error(path, :denied)
}

// Leaves room for a suffix within the system's limit on a name.
fn short_name(path: Str) -> Str { paths.file_name(path).first_bytes(100) }

fn is_named(folder: io.Folder, path: Str) -> Bool {
  folder.exists(path) catch e {
    if is_refusal(e.reason) { false } else { fail e }
  }
}

// Writes the draft, with the permissions of the file that it's to replace. Returns false if it
// can't.
pub fn write_draft(folder: io.Folder, path: Str, after: [u8]) -> Bool {
  folder.stage(path, after, at: draft) catch e {
    if is_refusal(e.reason) { return false }
    fail e
  }

  true
}

// Only call this once `conclude` has looked at the draft, or if it was never swapped.
pub fn discard_draft(folder: io.Folder) {
  if folder.exists(draft) { folder.remove(draft) }
}

// Tries to swap the draft with `path`, which should still hold `before`. Returns false if the file
// can't be written. Otherwise `conclude` says how it went, as it does after a crash in here.
pub fn swap_in(folder: io.Folder, path: Str, before: [u8]) -> Bool {
  give_up_at = Clock.monotonic() + settling.open_file_patience
  loop {
    if not holds(folder, path, before) { return true }
    was_swapped = folder.swap(draft, path) catch e {
      if e.reason is :missing { return true }
      if is_refusal(e.reason) { return false }
      if e.reason is not :busy { fail e }
      if Clock.monotonic() >= give_up_at { return false }
      if tasks.sleep(100ms) is not :woke { fail folder.error(path, :canceled) }
      continue
    }

    // If a save slipped in, put it back.
    if was_swapped and not is_spent(folder, before) { _ = folder.swap(draft, path) }
    return was_swapped
  }
}

// Whether the draft holds just `contents`, and no editor can still write to it.
fn is_spent(folder: io.Folder, contents: [u8]) -> Bool {
  folder.is_open_for_writing(draft) != true and holds(folder, draft, contents)
}

// `rescued` is where a save was kept that got displaced and couldn't be put back.
pub data Conclusion { has_landed: Bool, rescued: Text? = none }

// Works out from the disk alone whether `after` took the place of `before`.
pub fn conclude(folder: io.Folder, path: Str, before: [u8], after: [u8]) -> Conclusion {
  if is_spent(folder, before) { return Conclusion { has_landed: true } }
  if is_spent(folder, after) { return Conclusion { has_landed: false } }
  rescued = if folder.exists(draft) { some(rescue(folder, path)) } else { none }
  Conclusion { has_landed: holds(folder, path, after), rescued }
}

// It's renamed and not copied, so that an editor which still has it open loses nothing.
fn rescue(folder: io.Folder, path: Str) -> Text {
  var number = 1
  loop {
    kept_as = "{short_name(path)}.rescued-{number}"
    if not folder.exists(kept_as) {
      folder.rename_new(draft, kept_as)
      return kept_as
    }

    number += 1
  }
}

// NFS and some shared folders can't swap. It's better to learn that before the interview starts.
pub fn can_swap(folder: io.Folder) -> Bool {
  names = [".unfold-probe-1", ".unfold-probe-2"]
  for name in names { folder.save(name, [], durable: false) }
  can = folder.swap(names[0], names[1], durable: false)
  for name in names { folder.remove(name) }
  can
}
