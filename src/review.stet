// What the interviewer sees of the candidate's work. It comes from the session alone, and takes no
// lock, so the watcher may be running.
import codec
import file_details
import io
import printf
import ./changes { Changes }
import ./session { Session }
import ./snapshot { Item, Manifest }
import ./store { Store }

pub data NoEnd {}

// Returns none if the stage lacks its start or its end.
pub fn changes_in(session_folder: io.Folder, saved: Session, stage: Int) -> Changes? {
  claim before changes.between(_, start, end, _) {
    any Store.verify(_, verified) returned _ { verified.has(start) and verified.has(end) }
  }

  store = Store { session_folder }
  with_latest(session_folder, saved, stage, latest => {
    copies = latest.copies.get(stage) else {
      is_just_unlocked = latest.keeps_copies and stage == latest.progress.stage()
      return if is_just_unlocked { some(Changes {}) } else { none }
    }

    (start, end) = (store.manifest(try copies.start), store.manifest(copies.end))
    store.verify([start, end])
    changes.between(store, start, end, copies.renames)
  })
}

// For the timeline, which prints whatever has become of the copies.
pub fn readable_changes(session_folder: io.Folder, saved: Session) -> Map<Int, Changes> {
  var readable = Map<Int, Changes>()
  for stage, _ in saved.unlocked_names() {
    found = changes_in(session_folder, saved, stage) catch _ { continue }
    if found is some(each) { readable[stage] = each }
  }

  readable
}

pub fn render(stage_name: Str, changes: Changes?) -> Text {
  heading = "== {printf.replace_control_chars(stage_name)} ==\n"
  text = changes?.text else return "{heading}no copy was kept\n"
  if text.is_empty() { "{heading}no changes\n" } else { heading + text }
}

// Writes the stage's end into `target`, which has to be missing or empty.
pub fn export(session_folder: io.Folder, saved: Session, stage: Int, target: Path) {
  claim before write_copy(_, manifest, _) {
    any Store.verify(_, verified) returned _ { verified.has(manifest) }
  }

  store = Store { session_folder }
  with_latest(session_folder, saved, stage, latest => {
    copies = latest.copies.get(stage) else fail NoEnd {}
    manifest = store.manifest(copies.end)
    store.verify([manifest])
    write_copy(store, manifest, target)
  })
}

// The watcher removes an end once it has kept a later one. To a reader who was partway through it,
// that looks like damage, so `read` is then tried again on the session as it has become.
fn with_latest<T: Owned, E>(
  session_folder: io.Folder,
  saved: Session,
  stage: Int,
  read: fn(Session) -> T fails store.Damaged | E,
) -> T {
  var latest = saved
  loop {
    return read(latest) catch store.Damaged(damage) {
      later = session.load(session_folder)
      if later.copies.get(stage) == latest.copies.get(stage) { fail damage }
      latest = later
      continue
    }
  }
}

// If it fails, it removes what it made, and nothing that anyone else has put there meanwhile.
fn write_copy(store: Store, manifest: Manifest, target: Path) {
  // None of these replaces a file.
  claim never uses files except [
    files.read,
    io.Folder.open_or_create,
    io.Folder.make_folders,
    io.Folder.create_new,
    io.File.add,
    file_details.make_symlink_below,
    remove_item,
    io.remove_folder_if_empty,
  ]
  claim if succeeds { remove_item never called and write_item never failed }

  was_there = io.exists(target)
  folder = io.Folder.open_or_create(target)
  var made = List<Item>()
  for item in manifest.items {
    write_item(store, item, folder, edit made) catch e {
      as_cleanup(() => {
        for each in reverse made { remove_item(each, folder) }
        if not was_there { _ = io.remove_folder_if_empty(target) }
      })

      fail e
    }
  }
}

fn write_item(store: Store, item: Item, folder: io.Folder, edit made: List<Item>) {
  match item.kind {
    :folder => {
      folder.make_folders(item.name, durable: false)
      made.push(item)
    }
    :link(target) => {
      file_details.make_symlink_below(folder, item.name, target)
      made.push(item)
    }
    :file(mode, hash) => {
      file = folder.create_new(item.name, replacing: none, mode: mode)
      made.push(item)
      store.read_with(codec.hex(hash), chunk => file.add(chunk))
    }
  }
}

fn remove_item(item: Item, folder: io.Folder) {
  if item.kind is :folder {
    _ = folder.remove_folder_if_empty(item.name, durable: false)
  } else {
    folder.remove(item.name, durable: false)
  }
}
