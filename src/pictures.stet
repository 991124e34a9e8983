// A member's own pictures.
import error
import json { Json }
import server/http { Created, Reply, Request, Response, SignedIn }
import server/verbs { Verbs }
import ./access
import ./allowance
import ./bars
import ./credit
import ./paging { Listing, Wanted }
import ./references { fingerprint_of, Reference, spec_fingerprint }
import ./state { database, Picture, State }
import ./texts { Caption }

pub fn add_routes(edit router: http.Router<Text>) {
  router.write("POST /pictures", create)
  router.read("GET /pictures", list)
  router.read("GET /pictures/:id", show)
  router.write("POST /pictures/:id/close", close)
  router.write("POST /pictures/:id/reopen", reopen)
}

// What a picture's photographer sees of it.
pub data PictureView is Json {
  id: Text,
  reference: Text,
  caption: Text,
  posted_at: Moment,
  is_open: Bool,
  is_removed: Bool,
  finished: Int,
  pending: Int,
  credit: Int,
}

pub fn view(id: Str, picture: Picture) -> PictureView {
  PictureView {
    id,
    reference: picture.reference,
    caption: picture.caption,
    posted_at: picture.posted_at,
    is_open: picture.is_open,
    is_removed: picture.is_removed,
    finished: picture.finished,
    pending: picture.pending,
    credit: picture.credit,
  }
}

// These are for each member. allowance.stet limits how fast they post.
const max_pictures = 10_000
const max_open_pictures = 20

fn check_room_to_open(state: State, member: Str) {
  if state.pictures.count_by(it => it.open_by, member) >= max_open_pictures {
    fail error.conflict(
      "Close one of your {max_open_pictures} open pictures first.",
      code: "too_many_open",
    )
  }
}

data Posting is Json { reference: Text, caption: Caption }
pub data NewPicture { reference: Reference, caption: Caption }

pub fn read_reference(sent: Str) -> Reference {
  error.check_field(
    "reference",
    references.read(sent),
    "must be an http or https URL with an ASCII host, a path or an id, of up to 2,000 bytes",
  )
}

// Refuses a reference that another picture has, or that the member is barred from. A correction
// passes the picture's `own` reference, which it may respell.
pub fn check_available(state: State, member: Str, reference: Reference, own: Reference? = none) {
  claim succeeds == is_available(state, member, reference, own)
  claim if succeeds { is_respelling(reference, own) or is_unused(state, reference) }

  fingerprint = fingerprint_of(reference)
  is_own = own is some(present) and fingerprint_of(present) == fingerprint
  is_taken = not is_own and state.pictures.count_by(it => it.in_use, fingerprint) > 0
  if is_taken or bars.is_barred(state, member, reference) {
    fail error.conflict("That picture has already been posted.", code: "already_posted")
  }
}

pub spec fn is_available(state: State, member: Str, reference: Str, own: Reference?) -> Bool {
  fingerprint = spec_fingerprint(reference)
  is_free = state.pictures.rows_with(it => it.in_use, fingerprint).is_empty()
  (is_free or is_respelling(reference, own)) and not bars.spec_is_barred(state, member, fingerprint)
}

pub spec fn is_respelling(reference: Str, own: Reference?) -> Bool {
  own is some(present) and spec_fingerprint(present) == spec_fingerprint(reference)
}

pub spec fn is_unused(state: State, reference: Str) -> Bool {
  every id: Text {
    if state.pictures.row(id) is some(picture) and not picture.is_removed {
      spec_fingerprint(picture.reference) != spec_fingerprint(reference)
    }
  }
}

fn create(caller: SignedIn<Text>, request: Request, sent: Posting) -> Response {
  new = NewPicture { reference: read_reference(sent.reference), caption: sent.caption }
  database.write(request, caller, (state, tx) => {
    id = tx.new_id()
    Created(add_picture(edit state, tx.user_id, id, new, tx.now)).respond()
  })
}

pub fn add_picture(
  edit state: State,
  member: Str,
  id: Str,
  new: NewPicture,
  now: Moment,
) -> PictureView {
  // A picture is refused only for one of these reasons.
  claim succeeds
    == (is_available(old state, member, new.reference, none)
      and (old state).pictures.rows_with(it => it.photographer, member).size() < 10_000
      and allowance.posts_after(old state, member, now - 7 * 24h).size() < 5
      and (old state).pictures.rows_with(it => it.open_by, member).size() < 20)

  check_available(state, member, new.reference)
  if state.pictures.count_by(it => it.photographer, member) >= max_pictures {
    fail error.conflict("A member can post {max_pictures} pictures.", code: "too_many_pictures")
  }

  // This comes first, so that nobody closes a picture for nothing.
  allowance.check_room_to_post(state, member, now)
  check_room_to_open(state, member)
  picture = Picture {
    photographer: member,
    reference: new.reference,
    caption: new.caption,
    posted_at: now,
  }

  state.pictures.insert(id, picture)
  proof allowance.a_post_counts_once(old state, state, id, member, now - 7 * 24h)
  view(id, picture)
}

fn list(caller: SignedIn<Text>, request: Request, wanted: Wanted) -> Listing<PictureView> {
  database.read(request, state => {
    newest_first = state.pictures.all_with_key(it => it.photographer, caller.id).reversed()
    page = newest_first.page(wanted.from, wanted.limit, (id, picture) => view(id, picture))
    Listing { items: page.items, next: page.next }
  })
}

fn show(caller: SignedIn<Text>, request: Request, id: Str) -> PictureView {
  database.read(request, state => look_up(state, caller.id, id))
}

pub fn look_up(state: State, member: Str, id: Str) -> PictureView {
  view(id, access.own_picture(state, member, id))
}

fn close(caller: SignedIn<Text>, request: Request, id: Str) -> Response {
  database.write(request, caller, (state, tx) => {
    http.json_of(200, stop_dealing(edit state, tx.user_id, id))
  })
}

// Reviewers who already hold the picture may still finish, so what's held for them stays held.
pub fn stop_dealing(edit state: State, member: Str, id: Str) -> PictureView {
  _ = access.own_picture(state, member, id)
  credit.return_waiting(edit state, id)
  var picture = state.picture(id)
  picture.is_open = false
  state.pictures.put(id, picture)
  view(id, picture)
}

fn reopen(caller: SignedIn<Text>, request: Request, id: Str) -> Response {
  database.write(request, caller, (state, tx) => {
    http.json_of(200, resume_dealing(edit state, tx.user_id, id))
  })
}

pub fn resume_dealing(edit state: State, member: Str, id: Str) -> PictureView {
  var picture = access.own_picture(state, member, id)
  access.check_not_removed(picture)
  if not picture.is_open { check_room_to_open(state, member) }
  picture.is_open = true
  state.pictures.put(id, picture)
  view(id, picture)
}
