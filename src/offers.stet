// A stage's write to a file, and what has become of it in the candidate's later saves.
//
// What's missing from a save is asked in two ways. traces.stet knows classes, overloads and lines
// that define nothing, but can be wrong. names.stet goes by names alone, and is proved. So traces
// are tried first, for the more exact note, and `missing_names` catches what they let through.
part offers_saved

import bytes { Bytes }
import ./definitions { Name }
import ./exercise { Version }
import ./names
import ./traces { Fate, Finding, Unseen }

// The write turned the candidate's file from `before` into `after`. An old buffer could undo it.
pub data Offer {
  stage: Int,
  before: List<u8>,
  after: List<u8>,
  standing: Standing = :unseen,
  repeats: Int = 0,
}

// What has become of an offer's additions.
// - `unseen`: the candidate may not know of them, so an old buffer gets them again.
// - `unseen_but_noted`: the same, but a note has told of a lost definition, and once is enough.
// - `known`: a save has had them all, or a note has said that some are missing. So any that the
//   candidate removes now are their own tidying.
// - `alongside`: all went missing and were placed there. They're known if a save has them again.
// - `closed`: they're known or alongside, and a note has told of a lost definition. That's final.
pub table Standing | is_unseen: Bool | is_noted: Bool | can_go_alongside: Bool {
  unseen           | true            | false          | true
  unseen_but_noted | true            | true           | false
  known            | false           | false          | true
  alongside        | false           | false          | false
  closed           | false           | true           | false
}

// Takes note of a save that changed the file.
pub fn Offer.observe(edit self, mine: [u8], versions: [Version]) {
  claim every name: Name {
    if is_owed(old self, name, versions) { self == old self or supplies(mine, name, old self) }
  }

  claim @stage == old @stage

  if @find_in(mine, versions).fate is :kept {
    @standing = if @standing.is_noted { :closed } else { :known }
  }
}

// The stage's version has gone alongside, because a save had this `fate`.
pub fn Offer.note_missing(edit self, fate: Fate, has_lost_definition: Bool) {
  @standing = if has_lost_definition {
    :closed
  } else if fate is :lost {
    :alongside
  } else {
    :known
  }
}

// The stage's version has gone alongside, because of `losses` alone. That doesn't make the
// additions known, so they're still merged again if the file comes back.
pub fn Offer.note_losses(edit self) {
  @standing = if @standing.is_unseen { :unseen_but_noted } else { :closed }
}

// Returns what has become of the additions in `mine`.
pub fn Offer.find_in(self, mine: [u8], versions: [Version]) -> Finding {
  claim if mine == @before and mine != @after { result.fate is :lost }
  claim every name: Name {
    if is_owed(self, name, versions) and not supplies(mine, name, self) { result.fate is not :kept }
  }

  unseen = if @standing is :known | :closed { none } else { @as_unseen(versions) }
  finding = traces.find(@before, @after, mine, unseen)
  if unseen is none or finding.fate is not :kept or mine == @after { return finding }

  // Traces go by added lines, and a name can be new without one, as when a comment is removed.
  missing = @missing_names(mine, versions).values()
  if missing.is_empty() { finding } else { Finding { fate: :doubtful, missing } }
}

// Returns the first line of each definition that's due a note, seen or not, because `mine` lacks
// it. A file that this stage was the first to give has none.
pub fn Offer.losses(self, mine: [u8], versions: [Version]) -> List<List<u8>> {
  claim every name: Name {
    if is_watched(self, name, versions) { supplies(mine, name, self) or not result.is_empty() }
  }

  if not @standing.can_go_alongside { return [] }
  if versions.first()?.stage == @stage or mine == @after { return [] }
  lost = traces.undefined(@before, @after, mine, @as_unseen(versions) else return [])
  if lost.is_empty() { @missing_names(mine, versions).values() } else { lost }
}

// Returns the first line of each definition that `mine` has lost, and that `merged` doesn't
// restore.
pub fn Offer.unrestored(self, mine: [u8], merged: [u8], versions: [Version]) -> List<List<u8>> {
  claim every name: Name {
    if result.is_empty() and is_owed(self, name, versions) {
      supplies(mine, name, self) or names.is_new(name, mine, merged)
    }
  }

  restored = names.missing(mine, merged, latest(versions), mine)
  @missing_names(mine, versions).filter_map((name, line) => {
    if restored.has(name) { none } else { line }
  })
}

// Whether the offer still has to be followed once a later stage has made the file `next`. Additions
// that the stage takes away again aren't lost.
pub fn Offer.outlasts(self, next: [u8], versions: [Version]) -> Bool {
  claim every name: Name {
    if brings(self, name) and names.defines(next, name) { result }
  }

  if @standing.is_unseen and not names.missing(@before, @after, next, @before).is_empty() {
    return true
  }

  has_any_left = traces.find(@before, @after, next).fate is not :lost
  has_any_left and @find_in(next, versions).fate is :kept
}

// Returns each name that the write brought in, that the exercise still has and that `mine` doesn't
// supply, with the line that defines it.
fn Offer.missing_names(self, mine: [u8], versions: [Version]) -> Map<Name, List<u8>> {
  names.missing(@before, @after, latest(versions), mine)
}

// The rule by which traces look for these additions as unseen ones. There's none if a mended
// exercise no longer has this stage's version.
fn Offer.as_unseen(self, versions: [Version]) -> Unseen? {
  given = try versions.first_where(version => version.stage == @stage)
  Unseen(given.file.contents, latest(versions))
}

fn latest(versions: [Version]) -> [u8] { versions[versions.size - 1].file.contents }

// The terms of the claims about an offer. None of these runs.

// The save defines the name, or has the candidate's own import of it.
pub spec fn supplies(mine: [u8], name: Name, offer: Offer) -> Bool {
  names.supplies(mine, name, offer.before, offer.after)
}

// The offer's write brought in a definition that the candidate hasn't seen.
pub spec fn brings(offer: Offer, name: Name) -> Bool {
  offer.standing is :unseen and names.is_new(name, offer.before, offer.after)
}

// The candidate is owed it for as long as the exercise still has it.
pub spec fn is_owed(offer: Offer, name: Name, versions: [Version]) -> Bool {
  brings(offer, name)
    and versions.any(version => version.stage == offer.stage)
    and names.defines(versions[versions.size - 1].file.contents, name)
}

// The offer's write brought a definition into a file that was there, and it hasn't gone alongside.
pub spec fn is_watched(offer: Offer, name: Name, versions: [Version]) -> Bool {
  offer.standing is :unseen | :known
    and names.is_new(name, offer.before, offer.after)
    and versions.any(version => version.stage == offer.stage)
    and versions[0].stage != offer.stage
    and names.defines(versions[versions.size - 1].file.contents, name)
}

// The file is back to just what it was before a stage's write, which isn't alongside yet.
pub spec fn is_undone(offer: Offer, versions: [Version], mine: [u8]) -> Bool {
  mine == offer.before
    and mine != offer.after
    and offer.standing is :unseen | :known
    and versions.any(version => version.stage == offer.stage)
}
