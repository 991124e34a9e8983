// A correction or a removal frees a reference, so another picture may come to have it. This
// remembers who has had it already, so that they aren't dealt their own picture, or the same
// picture twice. A removal has nothing to record, since its picture and cards keep the reference
// for good.
part proofs/correcting

import ./references { fingerprint_of, has_fingerprint, spec_fingerprint }
import ./state { DealKey, OlderKey, Picture, State }

// Whether the member posted this reference or had it on a card, before it was freed.
// promises.stet says why this has `returns`.
pub spec fn has_had(state: State, member: Str, reference: Str) -> Bool {
  if fingerprint_of(reference) returns fingerprint { is_remembered(state, member, fingerprint) }
}

pub fn is_new_to(state: State, member: Str, reference: Str) -> Bool {
  claim result == not has_had(state, member, reference)

  not remembers(state, member, fingerprint_of(reference))
}

pub spec fn is_remembered(state: State, member: Str, fingerprint: Str) -> Bool {
  opaque

  claim if state.sighted.row((member, fingerprint)) is not none { result }
  claim every id: Text {
    if had_removed(state, id, member, fingerprint) { result }
  }

  state.sighted.row((member, fingerprint)) is not none
    or (any key: OlderKey { older_picture(state, key, member, fingerprint) is not none })
    or any id: Text { had_removed(state, id, member, fingerprint) }
}

spec fn had_removed(state: State, id: Text, member: Str, fingerprint: Str) -> Bool {
  state.pictures.row(id) is some(picture)
    and picture.is_removed
    and has_fingerprint(picture.reference, fingerprint)
    and (picture.photographer == member or has_followed(state, (member, id)))
}

spec fn older_picture(state: State, key: OlderKey, member: Str, fingerprint: Str) -> Text? {
  if key.0 == member and key.1 == fingerprint { state.older_sightings.row(key) } else { none }
}

fn remembers(state: State, member: Str, fingerprint: Str) -> Bool {
  claim result == is_remembered(state, member, fingerprint)

  state.sighted.has((member, fingerprint))
    or state.older_sightings.count_under((member, fingerprint)) > 0
    or state.removed_with(fingerprint).any(id => {
      state.pictures.get(id)?.photographer == some(member)
        or (state.deals.has((member, id)) and not state.kept_references.has((member, id)))
    })
}

// Call this when a picture's reference changes to `next`. `picture` is the row as it was.
pub fn record(edit state: State, id: Str, picture: Picture, next: Str) {
  claim is_recorded(old state, state, id, picture, next)

  (fingerprint, next_fingerprint) = (fingerprint_of(picture.reference), fingerprint_of(next))
  keys = state.deals_of(id)
  for done, key in keys {
    invariant every other: DealKey {
      if keys[..done].has(other) {
        is_card_updated(old state, state, other, id, picture, next)
      } else {
        state.kept_references.row(other) == (old state).kept_references.row(other)
      }
    }

    invariant every other: (Text, Text) {
      had_it = keys[..done].has((other.0, id)) and has_followed(old state, (other.0, id))
      is_sighted(old state, state, other, id, picture, had_it)
    }

    deal = state.deal(key) else panic("a deal is never removed")
    is_kept = state.kept_references.has(key)

    prove is_remembered(state, key.0, next_fingerprint)
      == is_remembered(old state, key.0, next_fingerprint)

    // A card in a hand follows the correction, unless it would then repeat another picture.
    follows = deal.outcome is :pending and not would_repeat(state, key, next_fingerprint)
    if not is_kept { remember(edit state, deal.reviewer, fingerprint, id) }
    if follows {
      state.kept_references.remove(key)
    } else if not is_kept {
      state.kept_references.put(key, picture.reference)
    }
  }

  remember(edit state, picture.photographer, fingerprint, id)
}

// A card may go back to a reference that it showed itself.
pub spec fn is_repeat(state: State, card: DealKey, fingerprint: Str) -> Bool {
  is_remembered(state, card.0, fingerprint)
    and state.sighted.row((card.0, fingerprint)) != some(card.1)
    and every key: OlderKey {
      older_picture(state, key, card.0, fingerprint) != some(card.1)
    }
}

pub fn would_repeat(state: State, card: DealKey, fingerprint: Str) -> Bool {
  claim result == is_repeat(state, card, fingerprint)

  key = (card.0, copy fingerprint)
  remembers(state, card.0, fingerprint)
    and state.sighted.get(key) != some(card.1)
    and not state.older_sightings.all().under(key).values().has(card.1)
}

fn remember(edit state: State, member: Str, fingerprint: Str, picture: Str) {
  if not state.sighted.has((member, fingerprint)) {
    state.sighted.put((member, fingerprint), picture)
  }
}
