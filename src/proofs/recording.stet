// What a correction records, for the proofs that pass through `record`'s loop.
part of sightings

pub spec fn is_recorded(
  before: State,
  after: State,
  id: Text,
  picture: Picture,
  next: Str,
) -> Bool {
  cards = every key: DealKey { is_card_updated(before, after, key, id, picture, next) }
  cards and every key: (Text, Text) {
    had_it = key.0 == picture.photographer or has_followed(before, (key.0, id))
    is_sighted(before, after, key, id, picture, had_it)
  }
}

// The card follows or keeps its reference if it's for this picture, and is otherwise as it was.
spec fn is_card_updated(
  before: State,
  after: State,
  key: DealKey,
  id: Str,
  picture: Picture,
  next: Str,
) -> Bool {
  (was, new) = (before.kept_references.row(key), after.kept_references.row(key))
  deal = before.deals.row(key) else return new == was
  if key.1 != id { return new == was }
  is_unseen = not is_repeat(before, key, spec_fingerprint(next))
  new
    == if deal.outcome is :pending and is_unseen { none } else { some(was else picture.reference) }
}

spec fn has_followed(state: State, card: DealKey) -> Bool {
  state.deals.row(card) is not none and state.kept_references.row(card) is none
}

// The row is added if it's missing and its member had the picture's reference.
spec fn is_sighted(
  before: State,
  after: State,
  key: (Text, Text),
  id: Text,
  picture: Picture,
  had_it: Bool,
) -> Bool {
  is_due =
    had_it and key.1 == spec_fingerprint(picture.reference) and before.sighted.row(key) is none
  after.sighted.row(key) == if is_due { some(id) } else { before.sighted.row(key) }
}
