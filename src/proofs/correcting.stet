// What a correction records, for the proofs that pass through `record`'s loop.
part of sightings

pub spec fn is_recorded(
  before: State,
  after: State,
  id: Text,
  picture: Picture,
  next: Str,
) -> Bool {
  cards = every key: DealKey { is_card_updated(before, after, key, id, picture, next) }
  cards and every key: (Text, Text) { is_sighted(before, after, key, id, picture) }
}

// The card follows or keeps its reference if it's for this picture, and is otherwise as it was.
spec fn is_card_updated(
  before: State,
  after: State,
  key: DealKey,
  id: Str,
  picture: Picture,
  next: Str,
) -> Bool {
  (was, new) = (before.kept_references.row(key), after.kept_references.row(key))
  deal = before.deals.row(key) else return new == was
  if key.1 != id { return new == was }
  is_unseen = (before.sighted.row((key.0, spec_address(next))) else id) == id
  new
    == if deal.outcome is :pending and is_unseen { none } else { some(was else picture.reference) }
}

// The row is added if it's missing and its member had the picture's reference.
spec fn is_sighted(
  before: State,
  after: State,
  key: (Text, Text),
  id: Text,
  picture: Picture,
) -> Bool {
  (member, address) = (key.0, key.1)
  had_it = member == picture.photographer
    or (before.deals.row((member, id)) is not none
      and before.kept_references.row((member, id)) is none)
  is_due = had_it and address == spec_address(picture.reference) and before.sighted.row(key) is none
  after.sighted.row(key) == if is_due { some(id) } else { before.sighted.row(key) }
}
