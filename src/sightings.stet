// A correction or a removal frees a reference, so another picture may come to have it. This
// remembers who has had it already, so that they aren't dealt their own picture, or the same
// picture twice.
part proofs/recording

import ./older_sightings
import ./references { fingerprint_of, has_fingerprint, spec_fingerprint }
import ./state { DealKey, Picture, State }

// The pictures on which the member had this reference before it was freed, whether they posted it
// or had it on a card. A correction has to record that. A removal needn't, since its picture and
// cards keep the reference for good.
fn had_on(state: State, member: Str, fingerprint: Str) -> List<Text> {
  claim every id: Text { result.has(id) == was_had_on(state, id, member, fingerprint) }
  claim result.is_empty() == not is_remembered(state, member, fingerprint)

  var pictures = older_sightings.had_on(state, member, fingerprint)
  if state.sighted.get((member, fingerprint)) is some(corrected) { pictures.push(corrected) }
  pictures + state.removed_with(fingerprint).filter(id => has_seen_latest(state, member, id))
}

// Whether the member posted the picture, or has a card with its latest reference.
fn has_seen_latest(state: State, member: Str, id: Str) -> Bool {
  state.pictures.get(id)?.photographer == some(member)
    or (state.deals.has((member, id)) and not state.kept_references.has((member, id)))
}

pub fn is_new_to(state: State, member: Str, reference: Str) -> Bool {
  claim result == not has_had(state, member, reference)

  had_on(state, member, fingerprint_of(reference)).is_empty()
}

// A card may go back to a reference that it showed itself.
pub fn would_repeat(state: State, card: DealKey, fingerprint: Str) -> Bool {
  claim result == is_repeat(state, card, fingerprint)

  // This shortcut is for speed, since a correction asks about each of a picture's holders.
  (member, picture) = card
  if state.sighted.get((member, fingerprint)) == some(picture) { return false }

  pictures = had_on(state, member, fingerprint)
  not pictures.is_empty() and not pictures.has(picture)
}

// Call this before a picture's reference changes to `next`.
pub fn record(edit state: State, id: Str, picture: Picture, next: Str) {
  claim is_recorded(old state, state, id, picture, next)

  (fingerprint, next_fingerprint) = (fingerprint_of(picture.reference), fingerprint_of(next))
  keys = state.deals_of(id)
  for done, key in keys {
    invariant every other: DealKey {
      if keys[..done].has(other) {
        is_card_updated(old state, state, other, id, picture, next)
      } else {
        state.kept_references.row(other) == (old state).kept_references.row(other)
      }
    }

    invariant every other: (Text, Text) {
      had_it = keys[..done].has((other.0, id)) and has_followed(old state, (other.0, id))
      is_sighted(old state, state, other, id, picture, had_it)
    }

    deal = state.deal(key) else panic("a deal is never removed")
    is_kept = state.kept_references.has(key)

    prove is_remembered(state, key.0, next_fingerprint)
      == is_remembered(old state, key.0, next_fingerprint)

    // A card in a hand follows the correction, unless it would then repeat another picture.
    follows = deal.outcome is :pending and not would_repeat(state, key, next_fingerprint)
    if not is_kept { remember(edit state, deal.reviewer, fingerprint, id) }
    if follows {
      state.kept_references.remove(key)
    } else if not is_kept {
      state.kept_references.put(key, picture.reference)
    }
  }

  remember(edit state, picture.photographer, fingerprint, id)
}

fn remember(edit state: State, member: Str, fingerprint: Str, picture: Str) {
  if not state.sighted.has((member, fingerprint)) {
    state.sighted.put((member, fingerprint), picture)
  }
}

// ## The same, for claims

// A proof can't show that `fingerprint_of` has the memory to return, so this has to say `returns`.
pub spec fn has_had(state: State, member: Str, reference: Str) -> Bool {
  if fingerprint_of(reference) returns fingerprint { is_remembered(state, member, fingerprint) }
}

pub spec fn is_remembered(state: State, member: Str, fingerprint: Str) -> Bool {
  opaque

  claim if state.sighted.row((member, fingerprint)) is some(id) {
    was_had_on(state, id, member, fingerprint) and result
  }

  claim every id: Text {
    if had_removed(state, id, member, fingerprint) { result }
  }

  any id: Text { was_had_on(state, id, member, fingerprint) }
}

spec fn was_had_on(state: State, id: Text, member: Str, fingerprint: Str) -> Bool {
  state.sighted.row((member, fingerprint)) == some(id)
    or older_sightings.records(state, id, member, fingerprint)
    or had_removed(state, id, member, fingerprint)
}

spec fn had_removed(state: State, id: Text, member: Str, fingerprint: Str) -> Bool {
  state.pictures.row(id) is some(picture)
    and picture.is_removed
    and has_fingerprint(picture.reference, fingerprint)
    and (picture.photographer == member or has_followed(state, (member, id)))
}

pub spec fn is_repeat(state: State, card: DealKey, fingerprint: Str) -> Bool {
  is_remembered(state, card.0, fingerprint) and not was_had_on(state, card.1, card.0, fingerprint)
}
