// Chooses the next step for a file: a write, a version to place alongside, or both.
part of track

// After this many old buffers the additions go alongside, so that the watcher doesn't fight an
// editor that never reloads, or a candidate who really wants them gone.
const max_repeats = 3

pub type Write = nothing | create(File) | rewrite(before: List<u8>, after: List<u8>)

// A stage's version of a file, to be placed alongside the candidate's with a note.
pub data Aside { stage: Int, contents: List<u8>, note: Text, is_repeat: Bool = false }

// `track` is how things stand once the step has been carried out, and `happening` tells of `write`.
pub data Step {
  track: Track,
  write: Write = :nothing,
  happening: Happening? = none,
  aside: Aside? = none,
}

pub Step is Bytes

// `versions` are those of the unlocked stages. Returns none if there's nothing left to offer.
// Without `can_write`, everything goes alongside.
pub fn Track.next_step(self, versions: [Version], found: Found, can_write: Bool) -> Step? {
  claim if result is some(step) { is_safe(step.write, versions) }
  claim if result is some(step) and not can_write { step.write is :nothing }
  claim if result is some(step) and not only_adds(step.write) {
    @ownership is :given | :unknown and step.track.next_stage > @next_stage
  }

  // Once the file has been delivered, no step makes the candidate's own work the exercise's.
  claim if result is some(step) and @ownership is :own {
    step.track.ownership is :own or versions[0].stage >= @next_stage
  }

  claim if result is none { versions.all(version => version.stage < @next_stage) }
  claim if found is :file(mine) and @offers.any(offer => is_undone(offer, versions, mine)) {
    result is some(step) and is_offer(step)
  }

  // A stage counts as dealt with only by a step that puts it in the file, or alongside.
  claim if result is some(step) and exercise.are_in_order(versions) {
    every index, version in versions {
      if @next_stage <= version.stage < step.track.next_stage {
        delivers(step, versions, index, found)
      }
    }
  }

  claim if result is some(step) { step.track.path == @path and step.track.source == @source }

  // Whatever was typed, the watcher doesn't rest while a save lacks a definition that's owed.
  claim every offer in @offers {
    every name: Name {
      if is_owed(offer, name, versions)
          and found is :file(mine)
          and not supplies(mine, name, offer) {
        result is some(step) and is_offer(step)
      }
    }
  }

  // Seen or not, a definition that the latest stage added isn't lost without a note.
  claim every name: Name {
    if @offers.last() is some(offer) and is_watched(offer, name, versions) {
      found is :file(mine) and supplies(mine, name, offer)
        or result is some(step) and is_offer(step)
    }
  }

  claim if result is some(step) { notes_truly(self, step) }

  // Each write after the first stage's is remembered, and what's owed isn't forgotten.
  claim if result is some(step) and step.write is not :nothing {
    versions.any(version => is_remembered(step, version.stage) or is_first_file(step, version))
  }

  claim if result is some(step) { forgets_nothing(self, step, versions) }

  // What was lost comes first, since a later stage's additions may build on it.
  if found is :file(mine) {
    for position, _ in @offers {
      if @offer_again(position, versions, mine, can_write) is some(step) { return step }
    }
  }

  if @note_loss(versions, found) is some(step) { return step }
  index = try versions.find_where(version => version.stage >= @next_stage)
  Track { ..self, next_stage: versions[index].stage + 1 }.offer(versions, index, found, can_write)
}

// Offers `versions[index]` for the first time.
fn Track.offer(self, versions: [Version], index: Int, found: Found, can_write: Bool) -> Step {
  proved require 0 <= index < versions.size and versions[index].stage < @next_stage
  proved require every offer in @offers { offer.stage < versions[index].stage }
  claim is_safe(result.write, versions)
  claim only_adds(result.write) or @ownership is :given | :unknown
  claim if @ownership is :own and index > 0 { result.track.ownership is :own }
  claim forgets_nothing(self, result, versions) and notes_truly(self, result)
  claim result.write is :nothing
    or is_remembered(result, versions[index].stage)
    or is_first_file(result, versions[index])
  claim can_write or result.write is :nothing
  claim delivers(result, versions, index, found) and is_same_place(result.track, self)

  version = versions[index]
  next = version.file.contents
  if index > 0 and versions[index - 1].file.contents == next { return Step { track: self } }
  if found is :file(mine) and mine == next {
    return if index == 0 { @added(version, :nothing) } else { Step { track: self } }
  }

  if not can_write { return @set_aside(version, notes.not_writable) }
  match found {
    :other => @set_aside(version, notes.name_taken)
    :missing if index > 0 => @set_aside(version, notes.file_gone)
    :missing => @added(version, :create(version.file))
    :file(_) if index == 0 => @set_aside(version, notes.name_taken)
    :file(mine) => {
      change = Offer {
        stage: version.stage,
        before: versions[index - 1].file.contents,
        after: next,
      }

      may_replace = @ownership.allows_replacing(mine, versions[..index])
      @bring_in(versions, index, change, mine, may_replace)
    }
  }
}

// Returns none unless the additions of `@offers[position]` need offering again.
fn Track.offer_again(
  self,
  position: Int,
  versions: [Version],
  mine: [u8],
  can_write: Bool,
) -> Step? {
  claim if result is some(step) { only_adds(step.write) }
  claim if result is some(step) and @ownership is :own { step.track.ownership is :own }
  claim if result is some(step) and not can_write { step.write is :nothing }
  claim if result is some(step) { is_offer(step) and is_same_place(step.track, self) }
  claim if is_undone(@offers[position], versions, mine) { result is not none }
  claim every name: Name {
    if is_owed(@offers[position], name, versions) and not supplies(mine, name, @offers[position]) {
      result is not none
    }
  }

  claim if result is some(step) { forgets_nothing(self, step, versions) }
  claim if result is some(step) { notes_truly(self, step) }
  claim if result is some(step) and step.write is not :nothing {
    versions.any(version => is_remembered(step, version.stage))
  }

  offer = @offers[position]
  if offer.standing is :alongside | :closed { return none }
  index = try versions.find_where(version => version.stage == offer.stage)
  finding = offer.find_in(mine, versions)

  // Once they're known, additions that are partly gone are the candidate's own tidying.
  if finding.fate is :kept or (finding.fate is :doubtful and offer.standing is :known) {
    return none
  }

  is_old_buffer = finding.fate is :lost and offer.standing.is_unseen
  if is_old_buffer and offer.repeats < max_repeats and index > 0 and can_write {
    if @merge_again(offer, versions, index, mine) is some(step) { return step }
  }

  if not offer.standing.can_go_alongside { return none }
  var track = self
  has_lost_definition = not @losses(position, versions, mine).is_empty()
  track.offers[position].note_missing(finding.fate, has_lost_definition)
  track.set_aside(versions[index], notes.about_missing(finding.missing), is_repeat: true)
}

// Merges an offer from `versions[index]` into an old buffer. Returns none if none of it goes in.
fn Track.merge_again(self, offer: Offer, versions: [Version], index: Int, mine: [u8]) -> Step? {
  proved require 0 < index < versions.size and offer.stage == versions[index].stage < @next_stage
  proved require offer.standing.is_unseen and offer.repeats < max_repeats

  again = Offer { ..offer, repeats: offer.repeats + 1 }
  var step = @bring_in(versions, index, again, mine, may_replace: false)
  :rewrite(_, merged) = step.write else return none

  // A merge leaves out lines that the file has already, even if they're in a comment there.
  left_out = offer.unrestored(mine, merged, versions)
  if step.aside is none and not left_out.is_empty() {
    step.aside = Aside(versions[index], notes.about_missing(left_out), is_repeat: true)
  }

  Step { ..step, happening: :merged_again(@path) }
}

// Returns none unless a definition of the latest stage's is gone, and no note has said so.
fn Track.note_loss(self, versions: [Version], found: Found) -> Step? {
  position = try Size.of(@offers.size - 1)
  lost = @losses(position, versions, if found is :file(mine) { mine } else { [] })
  if lost.is_empty() { return none }
  given = try versions.first_where(version => version.stage == @offers[position].stage)
  var track = self
  track.offers[position].note_losses()
  reason = if found is :missing { notes.file_gone } else { "" }
  track.set_aside(given, "{reason}{notes.about_missing(lost)}", is_repeat: true)
}

// Only the latest offer's definitions are watched once they've been seen.
fn Track.losses(self, position: Int, versions: [Version], mine: [u8]) -> List<List<u8>> {
  claim every name: Name {
    if position == @offers.size - 1 and is_watched(@offers[position], name, versions) {
      supplies(mine, name, @offers[position]) or not result.is_empty()
    }
  }

  if position < @offers.size - 1 { [] } else { @offers[position].losses(mine, versions) }
}

fn Track.added(self, version: Version, write: Write) -> Step {
  proved require version.stage < @next_stage

  var track = Track { ..self, last: version.file.contents, ownership: :given }

  // An editor may have a buffer of this name, from before the file was there.
  if version.stage > 0 {
    track.remember(Offer { stage: version.stage, before: [], after: track.last })
  }

  Step { track, write, happening: :added(@path) }
}

fn Track.set_aside(self, version: Version, note: Str, is_repeat: Bool = false) -> Step {
  Step { track: self, aside: Aside(version, note, is_repeat) }
}

fn Aside.new(version: Version, note: Str, is_repeat: Bool) -> Aside {
  Aside { stage: version.stage, contents: version.file.contents, note, is_repeat }
}

// Brings `change`, which comes from `versions[index]`, into `mine`. Without `may_replace`, it only
// adds lines.
fn Track.bring_in(
  self,
  versions: [Version],
  index: Int,
  change: Offer,
  mine: [u8],
  may_replace: Bool,
) -> Step {
  require 0 < index < versions.size
  proved require change.stage == versions[index].stage < @next_stage and change.standing.is_unseen
  claim may_replace or only_adds(result.write)
  claim if @ownership is :own and not may_replace { result.track.ownership is :own }
  claim result.write is :nothing
    or (result.write is :rewrite(before, _)
      and before == mine
      and is_remembered(result, change.stage))
  claim is_same_place(result.track, self)
  claim is_alongside(result, versions[index])
    or (result.aside is none
      and is_in_file(result, change.before, change.after, versions[index], mine))
  claim every offer in @offers {
    every name: Name {
      if offer.stage != change.stage and brings(offer, name) {
        result.track.offers.has(offer)
          or (change.stage > offer.stage and takes_away(result, versions[index], name))
      }
    }
  }

  version = versions[index]
  next = version.file.contents
  is_as_before = mine == change.before and next == change.after
  if may_replace or (is_as_before and lines.is_extended(mine, next)) {
    var track = self
    track.ownership = if may_replace {
      ownership.of_untouched(next, @delivered(versions))
    } else {
      @ownership.after_adding(next, @delivered(versions))
    }

    track.offers.retain(offer => offer.stage >= version.stage or offer.outlasts(next, versions))
    track.remember(Offer { ..change, before: mine, after: next })
    return Step { track, write: :rewrite(mine, next), happening: :updated(@path) }
  }

  merged = merge.merge(change.before, change.after, mine)
  var step = if merged.clashes.is_empty() {
    Step { track: self }
  } else {
    @set_aside(version, notes.about_clashes(merged.clashes))
  }

  if merged.text != mine {
    step.track.remember(Offer { ..change, before: mine, after: merged.text })
    step.track.ownership = @ownership.after_adding(merged.text, @delivered(versions))
    step.write = :rewrite(mine, merged.text)
    step.happening = :merged(@path)
  }

  step
}
