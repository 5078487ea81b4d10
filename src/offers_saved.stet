// How an offer is saved, and how one that an older build saved is read.
part of offers

pub Offer is Bytes {
  version = 2

  fn upgrade(take old: OfferV1) -> Offer {
    Offer {
      standing: standing_from(old.standing, old.is_noted),
      stage: old.stage,
      before: old.before,
      after: old.after,
      repeats: old.repeats,
    }
  }
}

data OfferV1 {
  stage: Int,
  before: List<u8>,
  after: List<u8>,
  standing: StandingV1 = :unseen,
  repeats: Int = 0,
  is_noted: Bool = false,
}

pub OfferV1 is Bytes

type StandingV1 = unseen | seen | alongside

table standing_from(standing: StandingV1, is_noted: Bool) -> Standing {
  :unseen    | false => :unseen
  :unseen    | true  => :unseen_but_noted
  :seen      | false => :known
  :alongside | false => :alongside
  _          | true  => :closed
}
