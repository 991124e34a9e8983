// A correction or a removal frees a reference, so another picture may come to have it. This
// remembers who has had it already, so that they aren't dealt their own picture, or the same
// picture twice. A removal has nothing to record, since its picture and cards keep the reference
// for good.
part proofs/correcting

import ./references { address_of, has_address, spec_address }
import ./state { DealKey, OlderKey, Picture, State }

// Whether the member posted this reference or had it on a card, before it was freed.
// promises.stet says why this has `returns`.
pub spec fn has_had(state: State, member: Str, reference: Str) -> Bool {
  if address_of(reference) returns address { is_remembered(state, member, address) }
}

pub fn is_new_to(state: State, member: Str, reference: Str) -> Bool {
  claim result == not has_had(state, member, reference)

  not remembers(state, member, address_of(reference))
}

pub spec fn is_remembered(state: State, member: Str, address: Str) -> Bool {
  opaque

  claim if state.sighted.row((member, address)) is not none { result }
  claim every id: Text {
    if had_removed(state, id, member, address) { result }
  }

  state.sighted.row((member, address)) is not none
    or (any key: OlderKey { older_picture(state, key, member, address) is not none })
    or any id: Text { had_removed(state, id, member, address) }
}

spec fn had_removed(state: State, id: Text, member: Str, address: Str) -> Bool {
  state.pictures.row(id) is some(picture)
    and picture.is_removed
    and has_address(picture.reference, address)
    and (picture.photographer == member or has_followed(state, (member, id)))
}

spec fn older_picture(state: State, key: OlderKey, member: Str, address: Str) -> Text? {
  if key.0 == member and key.1 == address { state.older_sightings.row(key) } else { none }
}

fn remembers(state: State, member: Str, address: Str) -> Bool {
  claim result == is_remembered(state, member, address)

  state.sighted.has((member, address))
    or state.older_sightings.count_under((member, address)) > 0
    or state.removed_with(address).any(id => {
      state.pictures.get(id)?.photographer == some(member)
        or (state.deals.has((member, id)) and not state.kept_references.has((member, id)))
    })
}

// Call this when a picture's reference changes to `next`. `picture` is the row as it was.
pub fn record(edit state: State, id: Str, picture: Picture, next: Str) {
  claim is_recorded(old state, state, id, picture, next)

  (address, next_address) = (address_of(picture.reference), address_of(next))
  keys = state.deals_of(id)
  for done, key in keys {
    invariant every other: DealKey {
      if keys[..done].has(other) {
        is_card_updated(old state, state, other, id, picture, next)
      } else {
        state.kept_references.row(other) == (old state).kept_references.row(other)
      }
    }

    invariant every other: (Text, Text) {
      had_it = keys[..done].has((other.0, id)) and has_followed(old state, (other.0, id))
      is_sighted(old state, state, other, id, picture, had_it)
    }

    deal = state.deal(key) else panic("a deal is never removed")
    is_kept = state.kept_references.has(key)

    prove is_remembered(state, key.0, next_address) == is_remembered(old state, key.0, next_address)

    // A card in a hand follows the correction, unless it would then repeat another picture.
    follows = deal.outcome is :pending and not would_repeat(state, key, next_address)
    if not is_kept { remember(edit state, deal.reviewer, address, id) }
    if follows {
      state.kept_references.remove(key)
    } else if not is_kept {
      state.kept_references.put(key, picture.reference)
    }
  }

  remember(edit state, picture.photographer, address, id)
}

// A card may go back to a reference that it showed itself.
pub spec fn is_repeat(state: State, card: DealKey, address: Str) -> Bool {
  is_remembered(state, card.0, address)
    and state.sighted.row((card.0, address)) != some(card.1)
    and every key: OlderKey { older_picture(state, key, card.0, address) != some(card.1) }
}

pub fn would_repeat(state: State, card: DealKey, address: Str) -> Bool {
  claim result == is_repeat(state, card, address)

  key = (card.0, copy address)
  remembers(state, card.0, address)
    and state.sighted.get(key) != some(card.1)
    and not state.older_sightings.all().under(key).values().has(card.1)
}

fn remember(edit state: State, member: Str, address: Str, picture: Str) {
  if not state.sighted.has((member, address)) { state.sighted.put((member, address), picture) }
}
