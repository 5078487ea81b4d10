// Follows one of the exercise's files in the candidate's folder. This file keeps up with their
// saves, and track_steps.stet decides what to do next. Nothing here touches the disk.
part track_saved, track_steps, track_terms

import bytes { Bytes }
import ./definitions { Name }
import ./exercise { File, Version }
import ./lines
import ./merge
import ./names
import ./notes
import ./offers { Offer, brings, is_owed, is_undone, is_watched, supplies }
import ./ownership { Ownership }
import ./timeline { Happening }

pub type Track {
  pub readonly source: Text,         // the file's path in the exercise
  pub path: Text,                    // its path in the candidate's folder
  pub readonly last: List<u8> = [],  // its contents when it was last seen or written
  pub readonly next_stage: Int = 0,  // the stages before this one have been dealt with
  ownership: Ownership = :unknown,   // whose `last` is
  offers: List<Offer> = [],
}
  // A stage has one offer at most, and none until it has been dealt with.
  claim every offer in @offers { offer.stage < @next_stage }
  // allow(slow-guard): an exercise has only a few stages.
  claim every j in 0..@offers.size {
    every i in 0..j { @offers[i].stage != @offers[j].stage }
  }

pub fn Track.new(source: Str) -> Track {
  claim result.next_stage == 0

  Track { source, path: source }
}

// What's at a path. `other` is a folder, a link or the like.
pub type Found = missing | other | file(List<u8>)

// Takes note of a settled save.
pub fn Track.observe(edit self, versions: [Version], found: Found) {
  claim @next_stage == old @next_stage and @offers.size == (old @offers).size

  // An earlier version that the candidate saves is their own.
  claim if found is :file(mine) and mine != old @last {
    if ownership.is_newest(mine, @delivered(versions)) {
      @ownership is :given
    } else {
      @ownership is :behind | :own
    }
  }

  // Any change makes the file their own, unless it leaves one of the exercise's versions.
  claim if found is :file(mine) and mine != old @last {
    @ownership is :own or versions.any(version => version.file.contents == mine)
  }

  // Their own work is handed back only by a save that changes it into the newest version.
  claim if old @ownership is :own and @ownership is not :own {
    found is :file(mine) and mine != old @last and ownership.is_newest(mine, @delivered(versions))
  }

  // Only a save that supplies the name can make it count as seen.
  claim every position, offer in old @offers {
    every name: Name {
      if is_owed(offer, name, versions) {
        @offers[position] == offer or found is :file(mine) and supplies(mine, name, offer)
      }
    }
  }

  :file(mine) = found else return
  if mine == @last { return }
  @last = mine
  @ownership = @ownership.after_save(mine, @delivered(versions))
  for edit offer in @offers { offer.observe(mine, versions) }
}

// The versions that have been dealt with.
fn Track.delivered(self, versions: [Version]) -> [Version] {
  newest = versions.find_last_where(version => version.stage < @next_stage) else return []
  versions[..=newest]
}

// Records a write, in place of the same stage's earlier one.
fn Track.remember(edit self, take offer: Offer) {
  proved require offer.stage < @next_stage
  claim @offers.has(old offer) and is_same_place(self, old self)
  claim every other in old @offers { other.stage == (old offer).stage or @offers.has(other) }

  @last = offer.after
  if @offers.find_where(earlier => earlier.stage == offer.stage) is some(position) {
    @offers[position] = offer
  } else {
    @offers.push(offer)
  }
}
