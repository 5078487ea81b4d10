// Brings the candidate's folder up to date with the unlocked stages. It goes by the saved session
// and the folder alone, so it's also what finishes the job after a crash. rehearsal.stet takes the
// same steps in memory, and has to change along with this.
import io
import ./exercise { Exercise, Version }
import ./ignored { Ignored }
import ./notes
import ./rehearsal { Offered }
import ./renames { Named }
import ./session { Journal }
import ./snapshot
import ./timeline { Happening }
import ./track { Step, Track }
import ./workspace

// `save` is a settled copy of `work`. Returns true if `work` may now differ from it, in which case
// there may be more to do once it has settled again.
pub fn deliver(
  edit journal: Journal,
  exercise: Exercise,
  save: io.Folder,
  work: io.Folder,
) -> Bool {
  claim before deliver_file(_, source, versions, _, _) {
    versions == exercise.versions(source, (old journal).session.progress.stage() + 1)
  }

  // If it returns false, there was no step left to take for any file of an unlocked stage.
  claim if succeeds and not result {
    every stage in 0..=(old journal).session.progress.stage() {
      every source, _ in exercise.stages[stage].files { is_caught_up(source, stage) }
    }
  }

  note_renames(edit journal, save, exercise.ignored)
  unlocked = journal.session.progress.stage() + 1
  for done, stage in exercise.stages[..unlocked] {
    invariant every earlier in 0..done {
      every source, _ in exercise.stages[earlier].files { journal.session.tracks.has(source) }
    }

    for source, _ in stage.files {
      _ = journal.session.tracks.get_or_insert(source, Track(source))
    }
  }

  var has_written = false
  sources = journal.session.tracks.keys()
  for done, source in sources {
    invariant has_written or every earlier in sources[..done] {
      every stage in 0..unlocked {
        if exercise.stages[stage].files.has(earlier) { is_caught_up(earlier, stage) }
      }
    }

    versions = exercise.versions(source, unlocked)
    if deliver_file(edit journal, source, versions, save, work) { has_written = true }
  }

  journal.save()
  has_written
}

fn note_renames(edit journal: Journal, save: io.Folder, ignored: Ignored) {
  sizes = snapshot.sizes_of(snapshot.list(save, ignored))
  moves = follow_renames(
    edit journal.session.tracks,
    edit journal.session.given_up,
    sizes,
    path => save.read(path),
  )
  for happening in moves { journal.note(happening) }
}

// Points each track at its file, in a folder whose files have these `sizes`. Returns what moved.
pub fn follow_renames<E>(
  edit tracks: Map<Text, Track>,
  edit given_up: Map<Text, List<u8>>,
  sizes: Map<Text, Int>,
  read: fn(Str) -> List<u8> fails E,
) -> List<Happening> {
  var moves = return_to_own_names(edit tracks, edit given_up, sizes, read)
  lost = tracks.filter_map((_, each) => if sizes.has(each.path) { none } else { each })
  largest = lost.map(each => each.last.size).max() else return moves

  taken = Set.of(tracks.map((_, each) => each.path))
  others = sizes.keys()
    .filter(path => not taken.has(path) and renames.is_plausible_size(sizes[path], largest))
    .map(path => Named { path, contents: read(path) })
    .filter(other => given_up.get(other.path) != other.contents)
  for rename in renames.find(
    lost.map(each => Named { path: each.path, contents: each.last }),
    others,
  ) {
    (moved, path) = (lost[rename.gone], others[rename.other].path)
    tracks[moved.source].path = path
    moves.push(:renamed(moved.path, path))
  }

  moves
}

// A file that has the exercise's own name is the exercise's, though another was renamed from it.
fn return_to_own_names<E>(
  edit tracks: Map<Text, Track>,
  edit given_up: Map<Text, List<u8>>,
  sizes: Map<Text, Int>,
  read: fn(Str) -> List<u8> fails E,
) -> List<Happening> {
  var moves = List<Happening>()
  for source in tracks.keys() {
    renamed = tracks[source].path
    if renamed == source or not sizes.has(source) { continue }
    tracks[source].path = source
    if sizes.has(renamed) {
      given_up[renamed] = read(renamed)
      moves.push(:started_over(source, renamed))
    } else {
      moves.push(:renamed(renamed, source))
    }
  }

  moves
}

// Takes the file's steps, as far as the first that writes to it.
fn deliver_file(
  edit journal: Journal,
  source: Str,
  versions: [Version],
  save: io.Folder,
  work: io.Folder,
) -> Bool {
  proved require exercise.are_in_order(versions)
  claim before carry_out(_, step, _, _) { was_decided(step, versions, save) }
  claim if succeeds and not result { was_decided(none, versions, save) }
  claim journal.session.tracks.get(source)?.next_stage
      == (old journal).session.tracks.get(source)?.next_stage
    or record returned _

  found = workspace.look(save, journal.session.tracks[source].path)
  journal.session.tracks[source].observe(versions, found)
  var can_write = true
  while journal.session.tracks[source].next_step(versions, found, can_write) is some(step) {
    if step.track.next_stage > journal.session.tracks[source].next_stage {
      is_blocked = not can_write or (found is :other and is_bare_folder(save, step.track.path))
      journal.session.offered[source] = Offered(versions, is_writable: not is_blocked)
    }

    if not carry_out(edit journal, step, versions, work) {
      can_write = false
    } else if step.write is not :nothing {
      return true
    }
  }

  false
}

// A folder with no files needn't be the candidate's doing, since placing a file alongside makes
// one.
fn is_bare_folder(save: io.Folder, path: Str) -> Bool {
  kind = save.stat(path)?.kind catch io.Error { reason: :link, .. } { return false }
  kind == :folder and save.walk(path, enter: _ => true).all(entry => entry.stat.kind is :folder)
}

// Returns false if the file can't be written.
fn carry_out(edit journal: Journal, step: Step, versions: [Version], work: io.Folder) -> Bool {
  proved require track.is_safe(step.write, versions)
  claim before workspace.write_draft(_, _, text) {
    step.write is :rewrite(_, after) and text == after
  }

  claim before workspace.swap_in(_, _, text) {
    step.write is :rewrite(before, _) and text == before
  }

  claim before record(_, done, _) { has_landed(done) }
  claim identical(journal.session.tracks, old journal.session.tracks) or record returned _

  path = step.track.path
  match step.write {
    :nothing => {}
    :create(file) => if not workspace.create(work, path, file) { return false }
    :rewrite(before, after) => {
      if not workspace.write_draft(work, path, after) { return false }
      journal.session.pending = step
      journal.save()
      could_write = workspace.swap_in(work, path, before)
      finish_pending(edit journal, work)
      return could_write
    }
  }

  record(edit journal, step, work)
  true
}

// Records how the pending rewrite went, if there is one, and clears away the draft. The draft is
// the only evidence of that, so it stays until the session is saved.
pub fn finish_pending(edit journal: Journal, work: io.Folder) {
  claim before record(_, step, _) { has_landed(step) }
  claim identical(journal.session.tracks, old journal.session.tracks) or record returned _

  if journal.session.pending.take() is some(step) {
    :rewrite(before, after) = step.write else panic("only a rewrite is ever pending")
    path = step.track.path
    conclusion = workspace.conclude(work, path, before, after)
    if conclusion.has_landed { record(edit journal, step, work) }
    if conclusion.rescued is some(kept_as) {
      _ = workspace.place_beside(work, kept_as, "note", notes.about_rescue(path, kept_as))
      journal.note(:rescued(path, kept_as))
    }

    journal.save()
  }

  workspace.discard_draft(work)
}

// Does the rest of a step whose write has landed.
fn record(edit journal: Journal, step: Step, work: io.Folder) {
  // It only counts as done once what goes alongside is there, with its note.
  claim if fails {
    identical(journal.session.tracks, old journal.session.tracks)
  }

  claim if succeeds and step.aside is some(aside) {
    any workspace.place_beside(_, path, _, contents) returned placed {
      path == step.track.path
        and contents == aside.contents
        and any notes.whole(_, _, named, body) returned note {
          named == placed
            and body == aside.note
            and workspace.place_beside(path: path, contents: note.bytes) returned _
        }
    }
  }

  path = step.track.path
  if step.happening is some(happening) {
    workspace.make_durable(work, path)
    journal.note(happening)
  }

  if step.aside is some(aside) {
    suffix = "stage-{aside.stage + 1}"
    placed = workspace.place_beside(work, path, suffix, aside.contents)
    note = notes.whole(path, aside.stage, placed, aside.note)
    note_path = workspace.place_beside(work, path, "{suffix}.note", note)
    journal.note(
      if aside.is_repeat { :offered_again(path, note_path) } else { :clashed(path, note_path) }
    )
  }

  journal.session.tracks[step.track.source] = step.track
}

// This is the latest answer to what should be done about the file, as it is in `save`.
spec fn was_decided(step: Step?, versions: [Version], save: io.Folder) -> Bool {
  last Track.next_step(_, given, found, _) returned answer
    and answer == step
    and given == versions
    and workspace.look(save) returned found
}

spec fn is_caught_up(source: Str, stage: Int) -> Bool {
  any deliver_file(_, name, versions, _, _) returned false {
    name == source and versions.any(version => version.stage == stage)
  }
}

// The disk has just been found to have the step's write.
spec fn has_landed(step: Step) -> Bool {
  path = step.track.path
  step.write is :nothing
    or (step.write is :create(file) and last workspace.create(_, path, file) returned true)
    or (step.write is :rewrite(before, after)
      and last workspace.conclude(_, path, before, after) returned conclusion
      and conclusion.has_landed)
}
