// Follows one of the exercise's files in the candidate's folder, and decides what to do to it next.
// Nothing here touches the disk.
import bytes { Bytes }
import ./exercise { File, Version }
import ./lines
import ./merge
import ./notes
import ./timeline { Happening }

pub data Track {
  source: Text,         // the file's path in the exercise
  path: Text,           // its path in the candidate's folder
  last: List<u8> = [],  // its contents when it was last seen or written
  next_stage: Int = 0,  // the stages before this one have been dealt with
}

// What's at a path. `other` is a folder, a link or the like.
pub type Found = missing | other | file(List<u8>)

pub type Write = nothing | create(File) | rewrite(before: List<u8>, after: List<u8>)

// A stage's version of a file, to be placed alongside the candidate's with a note.
pub data Aside { stage: Int, contents: List<u8>, note: Text }

// `track` is how things stand once the step has been carried out, and `happening` tells of `write`.
pub data Step {
  track: Track,
  write: Write = :nothing,
  happening: Happening? = none,
  aside: Aside? = none,
}

pub Step is Bytes

// A file may be rewritten with all of its lines kept, or if it's just as the exercise gave it.
pub spec fn is_safe(write: Write, versions: [Version]) -> Bool {
  :rewrite(before, after) = write else return true
  lines.loses_no_line(before, after) or versions.any(version => version.file.contents == before)
}

// Takes note of a settled save.
pub fn Track.observe(edit self, found: Found) {
  if found is :file(mine) { @last = mine }
}

// `versions` are those of the unlocked stages. Returns none if there's nothing left to offer.
// Without `can_write`, everything goes alongside.
pub fn Track.next_step(self, versions: [Version], found: Found, can_write: Bool) -> Step? {
  claim if result is some(step) { is_safe(step.write, versions) }
  claim if result is some(step) and not can_write { step.write is :nothing }
  claim if result is none { versions.all(version => version.stage < @next_stage) }

  index = try versions.find_where(version => version.stage >= @next_stage)
  version = versions[index]
  track = Track { ..self, next_stage: version.stage + 1 }
  if found is :file(mine) and mine == version.file.contents {
    return Step {
      track: Track { ..track, last: mine },
      happening: if index == 0 { :added(@path) } else { none },
    }
  }

  if index > 0 and versions[index - 1].file.contents == version.file.contents {
    return Step { track }
  }

  if not can_write { return track.set_aside(version, notes.not_writable) }
  match found {
    :other => track.set_aside(version, notes.name_taken)
    :missing if index > 0 => track.set_aside(version, notes.file_gone)
    :missing => Step {
      track: Track { ..track, last: version.file.contents },
      write: :create(version.file),
      happening: :added(@path),
    }
    :file(_) if index == 0 => track.set_aside(version, notes.name_taken)
    :file(mine) => track.bring_in(versions, index, mine)
  }
}

fn Track.set_aside(self, version: Version, note: Str) -> Step {
  Step { track: self, aside: Aside { stage: version.stage, contents: version.file.contents, note } }
}

// Brings what `versions[index]` changes into `mine`.
fn Track.bring_in(self, versions: [Version], index: Int, mine: [u8]) -> Step {
  require 0 < index < versions.size
  claim is_safe(result.write, versions)

  version = versions[index]
  next = version.file.contents
  if versions[..index].any(earlier => earlier.file.contents == mine) {
    return Step {
      track: Track { ..self, last: next },
      write: :rewrite(mine, next),
      happening: :updated(@path),
    }
  }

  merged = merge.merge(versions[index - 1].file.contents, next, mine)
  var step = if merged.clashes.is_empty() {
    Step { track: self }
  } else {
    @set_aside(version, notes.about_clashes(merged.clashes))
  }

  if merged.text != mine {
    step.track.last = merged.text
    step.write = :rewrite(mine, merged.text)
    step.happening = :merged(@path)
  }

  step
}
