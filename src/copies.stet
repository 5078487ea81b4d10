// Keeps what the interviewer will need to review each stage.
import bytes { Bytes }
import ./checks { PrivateCopy }
import ./session { Journal }
import ./store { Store }

// One stage's copies, by their digests in the store. A stage has them once its checks have begun.
pub data Copies {
  end: Text,
  runs: Int,  // how often the checks have begun, which tells a reader that `end` was replaced
}

pub Copies is Bytes

// Makes `save` the current stage's end. This comes before the checks, which could alter it.
pub fn keep(edit journal: Journal, store: Store, save: PrivateCopy) {
  stage = journal.session.progress.stage()
  end = store.keep(save.folder, save.manifest)
  runs = (journal.session.copies.get(stage)?.runs else 0) + 1
  journal.session.copies[stage] = Copies { end, runs }
  journal.save()

  // Until that save, a crash would have gone back to the earlier end.
  store.retain(journal.session.copies.map((_, each) => each.end))
}
