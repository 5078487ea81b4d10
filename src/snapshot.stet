// Private copies of the candidate's folder. No link is followed, in either folder.
import bytes { Bytes }
import codec
import file_details
import io
import sha256
import system
import ./exercise
import ./hashed { HashedFile }
import ./ignored { Ignored }

// One thing that a copy holds.
pub data Item { name: Text, kind: Kind }
pub type Kind = folder | file(mode: Int, hash: [u8; 32]) | link(target: Text)

// The items are in order of name, so that equal copies have equal manifests.
pub data Manifest { items: List<Item> }

pub Manifest is Bytes

// Copies that differ are hashed from different bytes.
claim every manifest: Manifest {
  bytes.try_decode<Manifest>(bytes.encode(manifest)) == manifest
}

pub fn Manifest.without_folders(self) -> Manifest {
  Manifest { items: @items.filter(item => item.kind is not :folder) }
}

// Lists what a copy would hold, in order of name, which puts each folder before its contents.
pub fn list(folder: io.Folder, ignored: Ignored) -> List<io.Entry> {
  folder
    .walk(enter: path => not ignored.has(path, true))
    .filter(entry => not ignored.has(entry.name, entry.stat.kind is :folder))
    .sorted_by(entry => entry.name[..])
}

// The size of each plain file, by its path.
pub fn sizes_of(entries: [io.Entry]) -> Map<Text, Int> {
  Map.of(entries.filter(entry => entry.stat.kind is :file), entry => (entry.name, entry.stat.size))
}

// Whether nothing was saved between two listings.
pub fn is_unchanged(earlier: [io.Entry], later: [io.Entry]) -> Bool {
  earlier.map(stamp) == later.map(stamp)
}

// A folder's time and size are left out, since an ignored file changes them too.
fn stamp(entry: io.Entry) -> (Text, system.Stat?) {
  (entry.name, if entry.stat.kind is :folder { none } else { entry.stat })
}

// Copies the listed entries into the empty folder `to`. Returns the names, hashes and executable
// bits that it wrote. Files are streamed, since a candidate's may be of any size.
//
// Each keeps its time, which build tools go by. The manifest has no times, so that a save which
// changes nothing else is no change to the reviewer.
pub fn copy_entries(from: io.Folder, entries: [io.Entry], to: io.Folder) -> Manifest {
  claim never uses files except [copy_entry, file_details.set_metadata]
  claim before file_details.set_metadata(_, _, mode, _, _, _, _) { mode is none }
  claim if succeeds { copy_entry never failed }

  // It lists all that was put in `to`, and nothing else.
  claim if succeeds { is_all_copied(result.items, to) }

  var items = List<Item>(), copied = List<io.Entry>()
  for entry in entries {
    items.push(copy_entry(from, entry, to) else continue)
    copied.push(entry)
  }

  // This comes last, since filling a folder changes its time.
  for entry in copied {
    file_details.set_metadata(to, entry.name, modified: entry.stat.modified)
  }

  Manifest { items }
}

spec fn is_all_copied(items: [Item], to: io.Folder) -> Bool {
  (every item in items { copy_entry(to: to) returned some(item) })
    and every copy_entry(_, _, _) returned copied {
      if copied is some(item) { items.has(item) }
    }
}

pub fn digest_of(manifest: Manifest) -> Text {
  claim result == codec.hex(sha256.sha256(bytes.encode(manifest)))

  codec.hex(sha256.sha256(bytes.encode(manifest)))
}

// Returns what it put in `to`, or none for an entry that's left out.
fn copy_entry(from: io.Folder, entry: io.Entry, to: io.Folder) -> Item? {
  claim never uses files except [
    files.read,
    io.Folder.make_folders,
    copy_file,
    file_details.make_symlink_below,
  ]
  claim io.Folder.make_folders.calls.size
      + copy_file.calls.size
      + file_details.make_symlink_below.calls.size
    <= 1
  claim if succeeds and result is some(item) { was_made(item, to) }
  claim if succeeds and result is none {
    io.Folder.make_folders never called
      and copy_file never called
      and file_details.make_symlink_below never returned _
  }

  kind: Kind = match entry.stat.kind {
    :folder => {
      to.make_folders(entry.name, durable: false)
      :folder
    }
    :file => {
      mode = mode_of(exercise.is_executable(from, entry.name))
      :file(mode, copy_file(from, entry.name, to, mode))
    }
    :link => :link(try copy_link(from, entry.name, to))
    :pipe | :socket | :char_device | :block_device | :unknown => return none
  }

  Item { name: entry.name, kind }
}

pub fn mode_of(is_executable: Bool) -> Int {
  if is_executable { 0o755 } else { 0o644 }
}

spec fn was_made(item: Item, to: io.Folder) -> Bool {
  (item.kind is :folder and io.Folder.make_folders(to, item.name) returned _)
    or (item.kind is :file(mode, hash) and copy_file(_, item.name, to, mode) returned hash)
    or (item.kind is :link(target)
      and file_details.make_symlink_below(to, item.name, target) returned _)
}

// Returns the hash of what it wrote.
fn copy_file(from: io.Folder, path: Str, to: io.Folder, mode: Int) -> [u8; 32] {
  claim never uses files except [files.read, HashedFile.create, HashedFile.add]
  claim HashedFile.create.calls.size <= 1
  claim if succeeds {
    HashedFile.create(to, path, mode) returned _
      and HashedFile.add never failed
      and HashedFile.finish returned result
  }

  var target = HashedFile.create(to, path, mode)
  from.open(path).read_with(chunk => target.add(chunk))
  target.finish()
}

// Returns the link's target, or none if that leads out of the folder. Such a link is left out,
// since through it a check could read or change the live files.
fn copy_link(from: io.Folder, path: Str, to: io.Folder) -> Text? {
  target = system.decode_file_name(file_details.link_target_in(from, path))
  file_details.make_symlink_below(to, path, target) catch io.Error { reason: :invalid, .. } {
    return none
  }

  target
}
