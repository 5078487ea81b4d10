// Where a session keeps its copies. Each file and each manifest is stored once, named by its
// SHA-256, so copies share what they have in common and damage is found when it's read.
import bytes
import codec
import file_changes { SaveOptions }
import io
import sha256 { Sha256 }
import system
import ./snapshot { Manifest }

const folder_name = "copies"
const over_damage = SaveOptions { overwrite: :anything }

pub data Store { session_folder: read io.Folder }

// Something that was stored is gone, or isn't what it was.
pub data Damaged {}

pub fn digest_of(contents: [u8]) -> Text { codec.hex(sha256.sha256(contents)) }

// Durably keeps the copy that's in `from`, and returns its digest.
pub fn Store.keep(self, from: io.Folder, manifest: Manifest) -> Text {
  claim if succeeds { result == snapshot.digest_of(manifest) }

  folder = @open()
  file_changes.save_many((edit batch) => {
    for digest, path in files_of(manifest) {
      if @has(digest) { continue }
      batch.stage(folder, digest, over_damage, add => {
        if read_hashing(from, path, add) != digest { fail from.error(path, :changed) }
      })
    }
  })

  @put(bytes.encode(manifest))
}

// Durably stores `contents`, and returns its digest.
pub fn Store.put(self, take contents: List<u8>) -> Text {
  digest = digest_of(contents)
  @add([contents])
  digest
}

// Durably stores each of `all` under its digest.
pub fn Store.add(self, all: [List<u8>]) {
  folder = @open()
  file_changes.save_many((edit batch) => {
    for contents in all {
      digest = digest_of(contents)
      if not @has(digest) {
        batch.stage(folder, digest, over_damage, add => add(contents))
      }
    }
  })

  folder.sync()  // What was there already may be from an attempt that was killed before it synced.
}

fn Store.open(self) -> io.Folder {
  @session_folder.make_folders(folder_name)
  @session_folder.subfolder(folder_name)
}

// It's read through, since a new copy that shared a damaged file would be damaged from the start.
fn Store.has(self, digest: Str) -> Bool {
  @read_with(digest, _ => {}) catch _ { return false }
  true
}

pub fn Store.read(self, digest: Str, max_bytes: Int = system.no_limit) -> List<u8> {
  claim if succeeds { digest_of(result) == digest }

  contents = @session_folder.read(path_of(digest), max_bytes) catch e {
    if is_gone(e) { fail Damaged {} }
    fail e
  }

  if digest_of(contents) != digest { fail Damaged {} }
  contents
}

// For a file of any size. Damage is only found after `add` has been given all of it.
pub fn Store.read_with(self, digest: Str, add: fn([u8]) fails io.Error) {
  found = read_hashing(@session_folder, path_of(digest), add) catch e {
    if is_gone(e) { fail Damaged {} }
    fail e
  }

  if found != digest { fail Damaged {} }
}

pub fn Store.manifest(self, digest: Str) -> Manifest {
  bytes.try_decode<Manifest>(@read(digest)) else fail Damaged {}
}

// Fails unless every file of these copies is whole.
pub fn Store.verify(self, manifests: [Manifest]) {
  for digest in Set.of(manifests.flat_map(manifest => files_of(manifest).keys())) {
    @read_with(digest, _ => {})
  }
}

// Removes everything but these copies and one other file, even what a killed save left behind.
pub fn Store.retain(self, copies: [Text], also: Text? = none) {
  var needed = Set.of(copies)
  for digest in copies {
    manifest = @manifest(digest) catch Damaged(_) { continue }
    needed.extend(files_of(manifest).keys())
  }

  for name in @session_folder.list_names(folder_name) {
    if not needed.has(name) and also != name {
      @session_folder.remove_tree(path_of(name), durable: false)
    }
  }
}

// The digest of each distinct file, and a path that has it.
fn files_of(manifest: Manifest) -> Map<Text, Text> {
  var files = Map<Text, Text>()
  for item in manifest.items {
    if item.kind is :file(_, hash) { files[codec.hex(hash)] = item.name }
  }

  files
}

fn path_of(digest: Str) -> Text { "{folder_name}/{digest}" }

fn is_gone(failure: io.Error) -> Bool {
  failure.reason is :missing | :is_folder | :not_folder | :link | :not_file
}

// Passes the file to `add`, and returns its digest.
fn read_hashing(folder: io.Folder, path: Str, add: fn([u8]) fails io.Error) -> Text {
  var hash = Sha256.new()
  folder.open(path).read_with(chunk => {
    hash.add(chunk)
    add(chunk)
  })

  codec.hex(hash.digest())
}
