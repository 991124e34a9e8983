// A removal frees its picture's reference for everyone but the photographer, who is barred from it.
part proofs/barring

import ./references { fingerprint_of, spec_fingerprint }
import ./state { State }

// Whether the reference is that of one of the member's removed pictures, or of a flag that was
// upheld on one.
pub fn is_barred(state: State, member: Str, reference: Str) -> Bool {
  claim result == spec_is_barred(state, member, spec_fingerprint(reference))

  fingerprint = fingerprint_of(reference)
  state.bars.count_by(it => it.fingerprint, (member, fingerprint)) > 0
    or state.removed_with(fingerprint)
      .any(id => state.pictures.get(id)?.photographer == some(member))
}

pub spec fn spec_is_barred(state: State, member: Str, fingerprint: Str) -> Bool {
  opaque
  not state.bars.rows_with(it => it.fingerprint, (member, fingerprint)).is_empty() or any id: Text {
    state.pictures.row(id) is some(picture)
      and picture.is_removed
      and spec_fingerprint(picture.reference) == fingerprint
      and picture.photographer == member
  }
}

// The picture may have been corrected since it was flagged, so its own reference isn't enough.
pub fn bar_flagged(edit state: State, picture: Str, photographer: Str) {
  claim every id: Text { is_barred_for(old state, state, id, picture, photographer) }
  claim only_adds_bars(old state, state, picture, photographer)

  ids = state.flags.all_with_key(it => it.open_on, picture).keys()
  for done, id in ids {
    invariant every other in ids[..done] {
      is_barred_for(old state, state, other, picture, photographer)
    }

    invariant only_adds_bars(old state, state, picture, photographer)

    flag = state.flags.get(id) else panic("an index finds only rows that exist")
    key: (Text, Text) = (photographer, state.flagged_reference(flag))
    if not state.bars.has(key) { state.bars.put(key, id) }
  }
}
