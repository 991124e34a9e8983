// Earlier versions recorded a correction under a spelling of the reference that it freed, in a
// table that's saved as "sightings". Nothing writes it now, and only `sightings.had_on` reads it.
import ./references { Fingerprint, fingerprint_of }
import ./state { State }

// A member, a fingerprint, and a digest of the spelling that was saved in its place. That keeps
// apart two spellings that now have one fingerprint.
pub type Key = (Text, Fingerprint, Text)

pub fn upgrade_key(key: (Text, Text)) -> Key? {
  (key.0, fingerprint_of(key.1), references.digest(key.1))
}

// The pictures on which the member had this reference, under any spelling.
pub fn had_on(state: State, member: Str, fingerprint: Str) -> List<Text> {
  claim every id: Text { result.has(id) == records(state, id, member, fingerprint) }

  if state.older_sightings.size() == 0 { return [] }  // Most circles have none.
  pictures = state.older_sightings.all().under((member, fingerprint)).values()
  prove every id in pictures { records(state, id, member, fingerprint) }
  pictures
}

pub spec fn records(state: State, picture: Text, member: Str, fingerprint: Str) -> Bool {
  any key: Key {
    key.0 == member and key.1 == fingerprint and state.older_sightings.row(key) == some(picture)
  }
}
