// Keeps what the interviewer will need to review each stage.
import bytes { Bytes }
import ./checks { PrivateCopy }
import ./exercise { Exercise }
import ./rehearsal { Rehearsal }
import ./session { Journal, Session }
import ./snapshot
import ./store { Damaged, Store }
import ./timeline { Event }

// One stage's copies, by their digests in the store. A stage has them once its checks have begun.
pub data Copies {
  start: Text?,  // none if an older build unlocked the stage, or what it needed was damaged
  end: Text,
  renames: Map<Text, Text>,  // for a path in `end`, the path that its file was followed from
  runs: Int,  // how often the checks have begun, which tells a reader that `end` was replaced
}

pub Copies is Bytes

// Makes `save` the current stage's end. This comes before the checks, which could alter it.
pub fn keep(edit journal: Journal, exercise: Exercise, store: Store, save: PrivateCopy) {
  claim before Journal.save(_) { Store.keep(manifest: save.manifest) returned _ }
  claim if succeeds {
    journal.session.copies.get(journal.session.progress.stage())?.end
      == snapshot.digest_of(save.manifest)
  }

  // Nothing is cleared away until the session is saved, and no copy that it names is.
  claim before Store.retain(_, retained, _) {
    last Journal.save(saved) returned _ and every _, each in saved.session.copies {
      retained.has(each.end) and (if each.start is some(digest) { retained.has(digest) })
    }
  }

  stage = journal.session.progress.stage()
  earlier = copy journal.session.copies.get(stage)
  end = store.keep(save.folder, save.manifest)

  // Only a mended exercise has a first offer to make once the checks have begun.
  is_start_due = earlier is none or not journal.session.offered.is_empty()
  start = if is_start_due {
    keep_start(edit journal.session, exercise, store)
  } else {
    earlier?.start
  }

  renames = renames_in(journal.session.events.filter(event => event.stage == stage))
  journal.session.copies[stage] = Copies { start, end, renames, runs: (earlier?.runs else 0) + 1 }
  journal.session.offered.clear()
  journal.session.keeps_copies = true
  journal.save()

  // Until that save, a crash would have gone back to the earlier end.
  var needed = List<Text>()
  for _, each in journal.session.copies {
    needed.push(each.end)
    if each.start is some(digest) { needed.push(digest) }
  }

  store.retain(needed, also: journal.session.rehearsal)
}

// Whether `save` has just the files of the current stage's start.
pub fn is_start(saved: Session, save: PrivateCopy) -> Bool {
  saved.copies.get(saved.progress.stage())?.start
    == snapshot.digest_of(save.manifest.without_folders())
}

// Has the next stage start from `save`, which has just passed.
pub fn hand_on(edit saved: Session, store: Store, save: PrivateCopy) {
  saved.rehearsal = store.put(bytes.encode(Rehearsal.from(save, saved)))
}

// Returns the digest of the current stage's start. Damage doesn't hold up the interview.
fn keep_start(edit saved: Session, exercise: Exercise, store: Store) -> Text? {
  stage = saved.progress.stage()
  stored = saved.rehearsal.take()
  if stored is none and stage > 0 { return none }
  {
    var rehearsal = if stored is some(digest) {
      bytes.try_decode<Rehearsal>(store.read(digest)) else fail Damaged {}
    } else {
      Rehearsal {}
    }

    rehearsal.deliver(exercise, stage + 1, saved.offered, store)
    saved.rehearsal = store.put(bytes.encode(rehearsal))
    some(store.put(bytes.encode(rehearsal.manifest())))
  } catch Damaged(_) {
    none
  }
}

// Returns the first path of each file that these events moved, by its last.
fn renames_in(events: [Event]) -> Map<Text, Text> {
  var renames = Map<Text, Text>()
  for event in events {
    if event.what is :renamed(from, to) {
      first = renames.swap_remove(from) else from
      renames[to] = first
    } else if event.what is :started_over(_, given_up) {
      _ = renames.swap_remove(given_up)
    }
  }

  renames
}
