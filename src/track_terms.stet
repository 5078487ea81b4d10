// The terms in which the claims about a track and its steps are stated. Nothing here runs.
part of track

// A file may be rewritten with all of its lines kept, or if it's just as the exercise gave it.
pub spec fn is_safe(write: Write, versions: [Version]) -> Bool {
  :rewrite(before, after) = write else return true
  lines.loses_no_line(before, after) or versions.any(version => version.file.contents == before)
}

spec fn only_adds(write: Write) -> Bool {
  :rewrite(before, after) = write else return true
  lines.loses_no_line(before, after)
}

// The stage changes nothing, or its version goes alongside, or the step leaves it in the file.
spec fn delivers(step: Step, versions: [Version], index: Int, found: Found) -> Bool {
  version = versions.get(index) else return false
  next = version.file.contents
  earlier = versions.get(index - 1)?.file.contents
  if earlier == next or is_alongside(step, version) { return true }
  match found {
    :other => false
    :missing => step.write is :create(file) and file == version.file
    :file(mine) => (mine == next and step.write is :nothing)
      or (earlier is some(base) and is_in_file(step, base, next, version, mine))
  }
}

// The step turns `mine` into the stage's version, or into a file with all that `next` adds to
// `base`.
spec fn is_in_file(step: Step, base: [u8], next: [u8], version: Version, mine: [u8]) -> Bool {
  match step.write {
    :nothing => merge.has_additions(base, next, mine, mine)
    :create(_) => false
    :rewrite(before, after) => before == mine
      and (after == version.file.contents or merge.has_additions(base, next, mine, after))
  }
}

spec fn is_same_place(track: Track, other: Track) -> Bool {
  track.source == other.source and track.path == other.path and track.next_stage == other.next_stage
}

spec fn is_offer(step: Step) -> Bool { step.write is not :nothing or step.aside is not none }

// An offer only comes to count as noted in a step that places its stage alongside.
spec fn notes_truly(track: Track, step: Step) -> Bool {
  every offer in step.track.offers {
    not offer.standing.is_noted
      or track.offers.any(earlier => earlier.stage == offer.stage and earlier.standing.is_noted)
      or step.aside?.stage == offer.stage
  }
}

// After the step, a name that the stage brought is still looked for in each save, unless it was
// merged again into a save that supplies it, or is alongside, or a later stage has taken it away.
spec fn keeps_owing(step: Step, owed: Offer, name: Name, versions: [Version]) -> Bool {
  stage = owed.stage
  step.track.offers.any(offer => offer.stage == stage and brings(offer, name))
    or is_merged_over(step, owed, name)
    or versions.any(version => version.stage == stage and is_alongside(step, version))
    or versions.any(version => version.stage > stage and takes_away(step, version, name))
}

spec fn forgets_nothing(track: Track, step: Step, versions: [Version]) -> Bool {
  every offer in track.offers {
    every name: Name {
      if is_owed(offer, name, versions) { keeps_owing(step, offer, name, versions) }
    }
  }
}

// No editor can have a buffer from before the first stage.
spec fn is_first_file(step: Step, version: Version) -> Bool {
  version.stage <= 0 and step.write is :create(file) and file == version.file
}

spec fn is_merged_over(step: Step, offer: Offer, name: Name) -> Bool {
  step.write is :rewrite(mine, _)
    and supplies(mine, name, offer)
    and is_remembered(step, offer.stage)
}

spec fn is_alongside(step: Step, version: Version) -> Bool {
  step.aside is some(aside)
    and aside.stage == version.stage
    and aside.contents == version.file.contents
}

spec fn takes_away(step: Step, version: Version, name: Name) -> Bool {
  step.write is :rewrite(_, after)
    and after == version.file.contents
    and not names.defines(after, name)
}

// The step's write is on record as the stage's, and as unseen.
spec fn is_remembered(step: Step, stage: Int) -> Bool {
  step.track.offers.any(offer => {
    offer.stage == stage and offer.standing.is_unseen and match step.write {
      :nothing => false
      :create(file) => offer.before.is_empty() and offer.after == file.contents
      :rewrite(before, after) => offer.before == before and offer.after == after
    }
  })
}
