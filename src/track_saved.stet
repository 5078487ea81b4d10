// How a track is saved, and how one that an older build saved is read.
part of track

pub Track is Bytes {
  version = 2

  fn upgrade(take old: TrackV1) -> Track {
    Track {
      ownership: ownership_from(old.is_given, old.is_behind),
      source: old.source,
      path: old.path,
      last: old.last,
      next_stage: old.next_stage,
      offers: old.offers,
    }
  }
}

type TrackV1 {
  source: Text,
  path: Text,
  last: List<u8> = [],
  next_stage: Int = 0,
  offers: List<Offer> = [],
  is_given: Bool? = none,
  is_behind: Bool = false,
}
  claim every offer in @offers { offer.stage < @next_stage }
  // allow(slow-guard): an exercise has only a few stages.
  claim every j in 0..@offers.size {
    every i in 0..j { @offers[i].stage != @offers[j].stage }
  }

pub TrackV1 is Bytes

table ownership_from(is_given: Bool?, is_behind: Bool) -> Ownership {
  some(true)  | _     => :given
  _           | true  => :behind
  some(false) | false => :own
  none        | false => :unknown
}
