// Private copies of the candidate's folder. No link is followed, in either folder.
import codec
import file_details
import io
import sha256
import system
import ./exercise
import ./ignored { Ignored }

// Lists what a copy would hold. Two listings differ if something was saved in between.
pub fn list(folder: io.Folder, ignored: Ignored) -> List<io.Entry> {
  folder
    .walk(enter: path => not ignored.has(path, true))
    .filter(entry => not ignored.has(entry.name, entry.stat.kind is :folder))
}

// Copies the listed entries into the empty folder `to`. Returns a digest of the names, contents and
// executable bits that it wrote. Files are streamed, since a candidate's may be of any size.
pub fn copy_entries(from: io.Folder, entries: [io.Entry], to: io.Folder) -> Text {
  var digest = sha256.Sha256.new()
  for entry in entries {
    description: Text = match entry.stat.kind {
      :folder => {
        to.make_folders(entry.name, durable: false)
        "folder"
      }
      :file => copy_file(from, entry.name, to)
      :link => copy_link(from, entry.name, to) else continue
      :pipe | :socket | :char_device | :block_device | :unknown => continue
    }

    digest.add("{entry.name}\0{description}\0")
  }

  codec.hex(digest.digest())
}

fn copy_file(from: io.Folder, path: Str, to: io.Folder) -> Text {
  mode = if exercise.is_executable(from, path) { 0o755 } else { 0o644 }
  var digest = sha256.Sha256.new()
  target = to.create_new(path, replacing: none, mode: mode)
  from.open(path).read_with(chunk => {
    digest.add(chunk)
    target.add(chunk)
  })

  "file {mode} {codec.hex(digest.digest())}"
}

// Returns none for a link that leads out of the folder. It's left out, since through it a check
// could read or change the live files.
fn copy_link(from: io.Folder, path: Str, to: io.Folder) -> Text? {
  target = system.decode_file_name(file_details.link_target_in(from, path))
  file_details.make_symlink_below(to, path, target) catch io.Error { reason: :invalid, .. } {
    return none
  }

  "link {target}"
}
