// Writing critiques, reading them and finding them useful.
import error
import json { Json }
import server/http { Created, Reply, Request, Response, SignedIn }
import server/verbs { Verbs }
import ./access
import ./paging { Listing, Wanted }
import ./state { Critique, database, State }
import ./texts { NewCritiqueText }

pub fn add_routes(edit router: http.Router<Text>) {
  router.write("POST /pictures/:id/critiques", create)
  router.read("GET /pictures/:id/critiques", list_received)
  router.read("GET /critiques", list_written)
  router.write("POST /critiques/:id/useful", mark_useful)
}

// It doesn't name its writer, so that they can be honest.
pub data CritiqueView {
  id: Text,
  picture: Text,
  text: Text,
  written_at: Moment,
  is_useful: Bool,
  flag: Text?,
}

pub CritiqueView is Json { writes_null = true }

fn view(member: Str, id: Str, critique: Critique) -> CritiqueView? {
  claim (result is not none) == (member == critique.reviewer or member == critique.photographer)

  if not access.may_read(member, critique) { return none }
  CritiqueView {
    id,
    picture: critique.picture,
    text: critique.text,
    written_at: critique.written_at,
    is_useful: critique.is_useful,
    flag: critique.flag.map(status => copy status.word()),
  }
}

// A critique looks the same to one of its two readers, whoever the other is.
pub proof fn a_view_names_nobody(id: Text, critique: Critique, other: Text, is_paid: Bool) {
  claim view(critique.photographer, id, critique)
    == view(critique.photographer, id, Critique { ..critique, reviewer: other })
  claim view(critique.reviewer, id, critique)
    == view(critique.reviewer, id, Critique { ..critique, photographer: other, is_paid })
}

data NewCritique is Json { text: NewCritiqueText }

fn create(caller: SignedIn<Text>, request: Request, id: Str, new: NewCritique) -> Response {
  database.write(request, caller, (state, tx) => {
    critique_id = tx.new_id()
    Created(write(edit state, tx.user_id, id, critique_id, new.text, tx.now)).respond()
  })
}

pub fn write(
  edit state: State,
  reviewer: Str,
  picture_id: Str,
  id: Str,
  text: NewCritiqueText,
  now: Moment,
) -> CritiqueView {
  // A critique that's in time is always accepted, and is saved as it was sent.
  claim succeeds
    == ((old state).deals.row((reviewer, picture_id)) is some(held)
      and held.outcome is :pending
      and now < held.due_at)
  claim if succeeds {
    state.critiques.row(id) is some(saved) and saved.picture == picture_id and saved.text == text
  }

  var deal = error.found(state.deal((reviewer, picture_id)))
  match deal.outcome {
    :pending if now < deal.due_at => {}
    :pending | :ignored =>
      fail error.conflict("The time for that critique is up.", code: "too_late")
    :withdrawn => fail access.removed()
    :critiqued(_) =>
      fail error.conflict("You've critiqued that picture.", code: "already_critiqued")
  }

  critique = Critique {
    reviewer,
    picture: picture_id,
    photographer: deal.photographer,
    text,
    written_at: now,
    is_paid: deal.is_paid,
  }

  state.critiques.insert(id, critique)
  deal.outcome = :critiqued(id)
  state.deals.put((reviewer, picture_id), deal)

  var picture = state.picture(picture_id)
  picture.pending -= 1
  picture.finished += 1
  state.pictures.put(picture_id, picture)
  if deal.is_paid {
    state.edit_wallet(deal.photographer, wallet => {
      wallet.held -= 1
      wallet.spent += 1
    })
  }

  view(reviewer, id, critique) else panic("its writer may read it")
}

fn list_received(
  caller: SignedIn<Text>,
  request: Request,
  id: Str,
  wanted: Wanted,
) -> Listing<CritiqueView> {
  database.read(request, state => received(state, caller.id, id, wanted))
}

fn received(state: State, member: Str, picture: Str, wanted: Wanted) -> Listing<CritiqueView> {
  claim if succeeds {
    every item in result.items { is_fit_to_show(state, member, item) }
  }

  _ = access.own_picture(state, member, picture)
  newest_first = state.critiques.all_with_key(it => it.picture, picture).reversed()
  page = newest_first.page(wanted.from, wanted.limit, (key, row) => view(member, key, row))
  Listing { items: page.items, next: page.next }
}

fn list_written(caller: SignedIn<Text>, request: Request, wanted: Wanted) -> Listing<CritiqueView> {
  database.read(request, state => written(state, caller.id, wanted))
}

fn written(state: State, member: Str, wanted: Wanted) -> Listing<CritiqueView> {
  claim every item in result.items { is_fit_to_show(state, member, item) }

  newest_first = state.critiques.all_with_key(it => it.reviewer, member).reversed()
  page = newest_first.page(wanted.from, wanted.limit, (key, row) => view(member, key, row))
  Listing { items: page.items, next: page.next }
}

spec fn is_fit_to_show(state: State, member: Str, item: CritiqueView) -> Bool {
  state.critiques.row(item.id) is some(critique)
    and (member == critique.reviewer or member == critique.photographer)
    and view(member, item.id, critique) == some(item)
}

fn mark_useful(caller: SignedIn<Text>, request: Request, id: Str) -> Response {
  database.write(request, caller, (state, tx) => {
    http.json_of(200, find_useful(edit state, tx.user_id, id))
  })
}

// This can't be undone, since the writer may spend the credit at once.
pub fn find_useful(edit state: State, member: Str, id: Str) -> CritiqueView {
  claim succeeds
    == ((old state).critiques.row(id) is some(own)
      and own.photographer == member
      and own.flag is none | some(:dismissed))
  claim if succeeds and (old state).critiques.row(id) is some(was) {
    state.balance_of(was.reviewer) == (old state).balance_of(was.reviewer) + Int(not was.is_useful)
  }

  var critique = access.received_critique(state, member, id)
  if critique.is_flagged() {
    fail error.conflict("You've flagged that critique.", code: "flagged")
  }

  if not critique.is_useful {
    critique.is_useful = true
    state.critiques.put(id, critique)
    state.edit_wallet(critique.reviewer, wallet => { wallet.earned += 1 })
  }

  view(member, id, critique) else panic("its recipient may read it")
}
