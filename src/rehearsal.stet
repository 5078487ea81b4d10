// Works out a stage's start: what delivery would make of a copy if the candidate saved nothing.
// The real delivery can't show that, since it goes by whatever has been saved since. This takes the
// same steps, in the same rounds, on a listing in memory.
import bytes { Bytes }
import codec
import sha256
import ./checks { PrivateCopy }
import ./delivery
import ./exercise { Exercise, File, Version }
import ./paths
import ./session { Session }
import ./snapshot { Item, Kind, Manifest }
import ./store { Store }
import ./track { Found, Track }

// A copy, and what the session knew of its files. The sizes are those of its plain files.
pub data Rehearsal {
  listing: Listing = Map(),
  sizes: Map<Text, Int> = Map(),
  tracks: Map<Text, Track> = Map(),
  given_up: Map<Text, List<u8>> = Map(),
}

pub Rehearsal is Bytes { is_saved = true }

// What a rehearsal has to take from the real delivery of a file. Its versions are by stage, as they
// were then, since the exercise may be mended. And something that no copy shows, such as a
// read-only folder, may have kept it from its place.
pub data Offered { versions: List<(Int, File)>, is_writable: Bool }

pub fn Offered.new(versions: [Version], is_writable: Bool) -> Offered {
  Offered { versions: versions.map(version => (version.stage, copy version.file)), is_writable }
}

type Listing = Map<Text, Kind>

// Contents by their hashes. Any others are in the store.
type Texts = Map<[u8; 32], List<u8>>

// `session` has to have delivered all that it can to `save`.
pub fn Rehearsal.from(save: PrivateCopy, session: Session) -> Rehearsal {
  Rehearsal {
    listing: Map.of(save.manifest.items, item => (item.name, item.kind)),
    sizes: snapshot.sizes_of(save.entries),
    tracks: session.tracks,
    given_up: session.given_up,
  }
}

// It has no folders, since placing a file alongside can make one at any time, with no save.
pub fn Rehearsal.manifest(self) -> Manifest {
  items = @listing.map((name, kind) => Item { name, kind }).sorted_by(item => item.name[..])
  Manifest { items }.without_folders()
}

// Brings in what's left of the first `unlocked` stages, and stores the files that this writes.
pub fn Rehearsal.deliver(
  edit self,
  exercise: Exercise,
  unlocked: Int,
  offered: Map<Text, Offered>,
  store: Store,
) {
  before = copy @listing
  var texts: Texts =
    Map.of_pairs(@tracks.map((_, each) => (sha256.sha256(each.last), copy each.last)))
  var has_written = true
  while has_written {
    save = copy @listing
    _ = delivery.follow_renames(edit @tracks, edit @given_up, @sizes, path => {
      :file(_, hash) = save[path] else panic("only a plain file has a size")
      read(hash, texts, store)
    })

    for source in offered.keys()
        + exercise.stages[..unlocked].flat_map(stage => stage.files.keys()) {
      _ = @tracks.get_or_insert(source, Track(source))
    }

    has_written = false
    for source in @tracks.keys() {
      real = offered.get(source)
      versions = if real is some(given) {
        given.versions.map(((stage, file)) => Version { stage, file })
      } else {
        exercise.versions(source, unlocked)
      }

      found = look(save, @tracks[source].path, texts, store)
      if @deliver_file(source, versions, found, real?.is_writable else true, edit texts) {
        has_written = true
      }
    }
  }

  store.add(@listing.filter_map((path, kind) => {
    if kind is :file(_, hash) and before.get(path) != kind { texts[hash] } else { none }
  }))
}

// Takes the file's steps, as far as the first that writes to it.
fn Rehearsal.deliver_file(
  edit self,
  source: Str,
  versions: [Version],
  found: Found,
  is_writable: Bool,
  edit texts: Texts,
) -> Bool {
  @tracks[source].observe(versions, found)
  var can_write = is_writable
  while @tracks[source].next_step(versions, found, can_write) is some(step) {
    path = step.track.path
    match step.write {
      :nothing => {}
      :create(file) => {
        can_write = not @listing.has(path) and not is_blocked(@listing, path)
        if not can_write { continue }
        @put(path, snapshot.mode_of(file.is_executable), file.contents, edit texts)
      }
      :rewrite(before, after) => {
        // Two tracks can share a path. The second's turn then comes in the next round.
        :file(mode, hash) = @listing[path] else panic("only a file is rewritten")
        if hash != sha256.sha256(before) { return true }
        @put(path, mode, after, edit texts)
      }
    }

    @tracks[source] = step.track
    if step.write is not :nothing { return true }
  }

  false
}

fn Rehearsal.put(edit self, path: Str, mode: Int, contents: [u8], edit texts: Texts) {
  hash = sha256.sha256(contents)
  texts[hash] = copy contents
  for parent in paths.folders_above(path) { @listing[parent] = :folder }
  @listing[path] = :file(mode, hash)
  @sizes[path] = contents.size
}

fn look(listing: Listing, path: Str, texts: Texts, store: Store) -> Found {
  match listing.get(path) {
    some(:file(_, hash)) => :file(read(hash, texts, store))
    some(_) => :other
    none => if is_blocked(listing, path) { :other } else { :missing }
  }
}

fn read(hash: [u8; 32], texts: Texts, store: Store) -> List<u8> {
  texts.get(hash) else store.read(codec.hex(hash))
}

// Whether a file or a link is in the place of a folder above `path`.
fn is_blocked(listing: Listing, path: Str) -> Bool {
  paths.folders_above(path).any(parent => listing.get(parent) is some(:file(_, _) | :link(_)))
}
