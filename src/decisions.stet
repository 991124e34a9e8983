// What hosts do about flags.
import error
import json { Json }
import server/http { Request, Response, Staff }
import server/verbs { Verbs }
import ./access
import ./paging { Listing, Wanted }
import ./removals
import ./state { database, Flag, FlagStatus, State }

pub fn add_routes(edit router: http.Router<Text>) {
  router.read("GET /flags", list)
  router.write("POST /flags/:id/uphold", uphold)
  router.write("POST /flags/:id/dismiss", dismiss)
}

type Kind = critique | picture

// It names nobody, so that a name can't sway a host.
data FlagView {
  id: Text,
  kind: Kind,
  reason: Text,
  flagged_at: Moment,
  reference: Text,
  caption: Text,
  text: Text?,
}

FlagView is Json { writes_null = true }

fn view(state: State, host: Str, id: Str, flag: Flag) -> FlagView? {
  if flag.status is not :open or access.has_part_in(state, host, flag) { return none }
  (kind, picture_id, text): (Kind, Text, Text?) = match flag.subject {
    :picture(picture_id) => (:picture, picture_id, none)
    :critique(critique_id) => {
      critique = state.critique(critique_id)
      (:critique, critique.picture, critique.text)
    }
  }

  picture = state.picture(picture_id)
  FlagView {
    id,
    kind,
    reason: flag.reason,
    flagged_at: flag.flagged_at,
    reference: picture.reference,
    caption: picture.caption,
    text,
  }
}

fn list(caller: Staff<Text>, request: Request, wanted: Wanted) -> Listing<FlagView> {
  database.read(request, state => open_flags(state, caller.id, wanted))
}

fn open_flags(state: State, host: Str, wanted: Wanted) -> Listing<FlagView> {
  newest_first = state.flags.all_with_key(it => it.is_open, true).reversed()
  page = newest_first.page(wanted.from, wanted.limit, (id, flag) => view(state, host, id, flag))
  Listing { items: page.items, next: page.next }
}

// The flag is no longer open, so this has none of what it was about.
pub data Decision is Json { id: Text, status: Text }

fn uphold(caller: Staff<Text>, request: Request, id: Str) -> Response {
  database.write(request, caller, (state, tx) => {
    http.json_of(200, decide(edit state, tx.user_id, tx.role, id, :upheld(tx.now)))
  })
}

fn dismiss(caller: Staff<Text>, request: Request, id: Str) -> Response {
  database.write(request, caller, (state, tx) => {
    http.json_of(200, decide(edit state, tx.user_id, tx.role, id, :dismissed))
  })
}

type Verdict = FlagStatus where it is not :open

pub fn decide(edit state: State, host: Str, role: Int, id: Str, verdict: Verdict) -> Decision {
  flag = access.flag_to_decide(state, host, role, id)
  if flag.status is not :open {
    fail error.conflict("That flag has been decided.", code: "already_decided")
  }

  state.flags.put(id, Flag { ..flag, status: verdict })
  match flag.subject {
    :critique(critique_id) => decide_critique(edit state, critique_id, verdict)
    :picture(picture) => if verdict is :upheld(now) { removals.remove(edit state, picture, now) }
  }

  Decision { id, status: verdict.word() }
}

fn decide_critique(edit state: State, id: Str, verdict: Verdict) {
  var critique = state.critique(id)
  if critique.flag is not some(:open) { panic("a critique follows its flag") }
  critique.flag = verdict
  state.critiques.put(id, critique)
  if not critique.is_struck() { return }

  // Its deal is left alone, so it's still a recent review, and its writer isn't dealt it again.
  var picture = state.picture(critique.picture)
  picture.finished -= 1
  state.pictures.put(critique.picture, picture)
  if critique.is_paid {
    state.edit_wallet(critique.photographer, wallet => { wallet.spent -= 1 })
  }
}
