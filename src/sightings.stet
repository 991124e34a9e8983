// A correction frees a reference, so another picture may come to have it. This remembers who has
// had it already, so that they aren't dealt their own picture, or the same picture twice.
part proofs/correcting

import ./references { address_of, spec_address }
import ./state { DealKey, Picture, State }

// Whether the member posted this reference or had it on a card, before a correction freed it.
// promises.stet says why this has `returns`.
pub spec fn has_had(state: State, member: Str, reference: Str) -> Bool {
  if address_of(reference) returns address { state.sightings.row((member, address)) is not none }
}

pub fn is_new_to(state: State, member: Str, reference: Str) -> Bool {
  claim result == not has_had(state, member, reference)

  not state.sightings.has((member, address_of(reference)))
}

// Call this when a picture's reference changes to `next`. `picture` is the row as it was.
pub fn record(edit state: State, id: Str, picture: Picture, next: Str) {
  claim is_recorded(old state, state, id, picture, next)

  (address, next_address) = (address_of(picture.reference), address_of(next))
  remember(edit state, picture.photographer, address, id)

  keys = state.deals_of(id)
  for done, key in keys {
    invariant every other: DealKey {
      if keys[..done].has(other) {
        is_card_updated(old state, state, other, id, picture, next)
      } else {
        state.kept_references.row(other) == (old state).kept_references.row(other)
      }
    }

    invariant every other: (Text, Text) {
      if other.0 == picture.photographer or keys[..done].has((other.0, id)) {
        is_sighted(old state, state, other, id, picture)
      } else {
        state.sightings.row(other) == (old state).sightings.row(other)
      }
    }

    deal = state.deal(key) else panic("a deal is never removed")
    is_kept = state.kept_references.has(key)
    if not is_kept { remember(edit state, deal.reviewer, address, id) }

    // A card in a hand follows the correction, unless it would then repeat another picture.
    if deal.outcome is :pending and not would_repeat(state, key, next_address) {
      state.kept_references.remove(key)
    } else if not is_kept {
      state.kept_references.put(key, picture.reference)
    }
  }
}

fn would_repeat(state: State, card: DealKey, address: Str) -> Bool {
  state.sightings.get((card.0, address)) is some(picture) and picture != card.1
}

fn remember(edit state: State, member: Str, address: Str, picture: Str) {
  if not state.sightings.has((member, address)) { state.sightings.put((member, address), picture) }
}
