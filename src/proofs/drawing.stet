// What's true between one card of a draw and the next. The store's rules compare only the start of
// a change with its end, and these carry their proofs through `fill_hand`'s loop.
part of hands

spec fn only_adds_deals(before: State, after: State, reviewer: Str) -> Bool {
  deals = every key: DealKey {
    after.deals.row(key) == before.deals.row(key)
      or (before.deals.row(key) is none and key.0 == reviewer)
  }

  pictures = every id: Text {
    after.pictures.row(id)?.is_open == before.pictures.row(id)?.is_open
      and after.pictures.row(id)?.is_removed == before.pictures.row(id)?.is_removed
      and after.pictures.row(id)?.photographer == before.pictures.row(id)?.photographer
      and after.pictures.row(id)?.reference == before.pictures.row(id)?.reference
      and (after.deals.row((reviewer, id)) is not none
        or after.pictures.row(id) == before.pictures.row(id))
  }

  deals
    and pictures
    and identical(after.sighted, before.sighted)
    and identical(after.older_sightings, before.older_sightings)
    and identical(after.kept_references, before.kept_references)
}

spec fn new_deals_are_allowed(before: State, after: State, reviewer: Str, now: Moment) -> Bool {
  every key: DealKey {
    if before.deals.row(key) is none and after.deals.row(key) is some(deal) {
      key == (deal.reviewer, deal.picture)
        and before.pictures.row(deal.picture) is some(was)
        and after.pictures.row(deal.picture) is some(picture)
        and was.is_open
        and was.photographer == deal.photographer
        and deal.is_paid == (was.credit > 0 and was.finished + was.pending > 0)
        and picture.credit == was.credit - Int(deal.is_paid)
        and (pairs.reviews(after, reviewer, deal.photographer, now) <= 3
          or pairs.reviews(after, deal.photographer, reviewer, now) < 3)
    }
  }
}

spec fn new_deals_are_unseen(before: State, after: State, reviewer: Str) -> Bool {
  every id: Text {
    if before.deals.row((reviewer, id)) is none and after.deals.row((reviewer, id)) is not none {
      before.pictures.row(id) is some(was)
        and not sightings.has_had(before, reviewer, was.reference)
    }
  }
}

spec fn reviews_only_grow(before: State, after: State, now: Moment) -> Bool {
  every a: Text, b: Text {
    pairs.reviews(before, a, b, now) <= pairs.reviews(after, a, b, now)
  }
}

spec fn remembers_the_same(before: State, after: State, reviewer: Str) -> Bool {
  every fingerprint: Text {
    sightings.is_remembered(after, reviewer, fingerprint)
      == sightings.is_remembered(before, reviewer, fingerprint)
  }
}
