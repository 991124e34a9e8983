// Correcting a picture's reference.
part proofs/correcting

import error
import json { Json }
import server/http { Request, Response, SignedIn }
import server/verbs { Verbs }
import ./access
import ./pictures { check_available, is_available, PictureView, read_reference, view }
import ./references { fingerprint_of, Reference, spec_fingerprint }
import ./sightings
import ./state { database, max_corrections, Picture, Replaced, State }

pub fn add_routes(edit router: http.Router<Text>) {
  router.write("POST /pictures/:id/reference", create)
}

data Correction is Json { reference: Text }

fn create(caller: SignedIn<Text>, request: Request, id: Str, sent: Correction) -> Response {
  reference = read_reference(sent.reference)
  database.write(request, caller, (state, tx) => {
    http.json_of(200, set_reference(edit state, tx.user_id, id, reference))
  })
}

pub fn set_reference(edit state: State, member: Str, id: Str, reference: Reference) -> PictureView {
  claim succeeds == may_correct(old state, member, id, reference)
  claim if succeeds { is_corrected(old state, state, id, reference, result) }
  claim if succeeds { is_ready_for_rules(old state, state, id, reference) }
  claim if fails { identical(state, old state) }

  picture = access.own_picture(state, member, id)
  access.check_not_removed(picture)
  if reference == picture.reference { return view(id, picture) }
  check_available(state, member, reference, own: picture.reference)
  prove has_fingerprints(picture.reference, reference)
  replaced = Replaced.of(state.replaced_in(id) + [picture.reference]) else fail error.conflict(
    "A picture can be corrected {max_corrections} times.",
    code: "too_many_corrections",
  )

  sightings.record(edit state, id, picture, reference)
  corrected = Picture { ..picture, reference }
  state.pictures.put(id, corrected)
  state.replaced.put(id, replaced)
  view(id, corrected)
}

// Its photographer can correct it 5 times. Sending what's already saved isn't a correction.
spec fn may_correct(state: State, member: Str, id: Str, reference: Reference) -> Bool {
  own = state.pictures.row(id) else return false
  has_room = (state.replaced.row(id)?.size else 0) < 5
  own.photographer == member
    and not own.is_removed
    and (reference == own.reference
      or (has_room and is_available(state, member, reference, own.reference)))
}

// The picture has the reference, and no count, credit or deadline has changed, for anyone.
spec fn is_corrected(
  before: State,
  after: State,
  id: Str,
  reference: Reference,
  reply: PictureView,
) -> Bool {
  was = before.pictures.row(id) else return false
  after.pictures.row(id) == some(Picture { ..was, reference })
    and reply == view(id, Picture { ..was, reference })
    and (reference != was.reference or identical(after, before))
    and after.pictures.differs_only_at(before.pictures, id)
    and identical(after.deals, before.deals)
    and identical(after.critiques, before.critiques)
    and identical(after.wallets, before.wallets)
    and identical(after.flags, before.flags)
}
