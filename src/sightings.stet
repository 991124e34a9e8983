// A correction frees a reference, so another picture may come to have it. This remembers who has
// had it already, so that they aren't dealt their own picture, or the same picture twice.
import ./references { address_of }
import ./state { DealKey, Picture, State }

// Whether the member posted this reference or had it on a card, before a correction freed it.
pub fn has_had(state: State, member: Str, reference: Str) -> Bool {
  state.sightings.has((member, address_of(reference)))
}

// The picture is about to change from one reference to another.
pub fn record(edit state: State, id: Str, picture: Picture, next: Str) {
  (address, next_address) = (address_of(picture.reference), address_of(next))
  remember(edit state, picture.photographer, address, id)

  for key in state.deals.all_with_key(it => it.picture, id).keys() {
    deal = state.deal(key) else panic("a deal is never removed")
    is_kept = state.kept_references.has(key)
    if not is_kept { remember(edit state, deal.reviewer, address, id) }

    // A card in a hand follows the correction, unless it would then repeat another picture.
    if deal.outcome is :pending and not would_repeat(state, key, next_address) {
      state.kept_references.remove(key)
    } else if not is_kept {
      state.kept_references.put(key, picture.reference)
    }
  }
}

fn would_repeat(state: State, card: DealKey, address: Str) -> Bool {
  state.sightings.get((card.0, address)) is some(picture) and picture != card.1
}

fn remember(edit state: State, member: Str, address: Str, picture: Str) {
  if not state.sightings.has((member, address)) { state.sightings.put((member, address), picture) }
}
