// A correction frees a reference, so another picture may come to have it. This remembers who has
// had it already, so that they aren't dealt their own picture, or the same picture twice.
import ./references { address_of }
import ./state { Picture, State }

// Whether the member posted this reference or had it on a card, before a correction freed it.
pub fn has_had(state: State, member: Str, reference: Str) -> Bool {
  state.sightings.has((member, address_of(reference)))
}

// The picture is about to lose its reference.
pub fn record(edit state: State, id: Str, picture: Picture) {
  address = address_of(picture.reference)
  remember(edit state, picture.photographer, address, id)

  for key in state.deals.all_with_key(it => it.picture, id).keys() {
    if state.kept_references.has(key) { continue }  // It never showed this one.
    remember(edit state, key.0, address, id)
    deal = state.deal(key) else panic("a deal is never removed")
    if deal.outcome is not :pending { state.kept_references.put(key, picture.reference) }
  }
}

fn remember(edit state: State, member: Str, address: Str, picture: Str) {
  if not state.sightings.has((member, address)) { state.sightings.put((member, address), picture) }
}
