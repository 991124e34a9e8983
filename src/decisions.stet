// What hosts do about flags.
import error
import json { Json }
import server/http { Request, Response, Staff }
import server/verbs { Verbs }
import ./access
import ./paging { Listing, Wanted }
import ./removals
import ./state { database, Flag, FlagStatus, is_impartial, is_removed, State }

pub fn add_routes(edit router: http.Router<Text>) {
  router.read("GET /flags", list)
  router.write("POST /flags/:id/uphold", uphold)
  router.write("POST /flags/:id/dismiss", dismiss)
}

type Kind = critique | picture

// It names nobody, so that a name can't sway a host.
data FlagView {
  id: Text,
  kind: Kind,
  reason: Text,
  flagged_at: Moment,
  reference: Text,
  corrected_to: Text?,
  caption: Text,
  text: Text?,
}

FlagView is Json { writes_null = true }

fn view(state: State, host: Str, id: Str) -> FlagView? {
  claim if result is some(item) { is_fit_to_show(state, host, item) }

  flag = state.flags.get(id) else panic("an index finds only rows that exist")
  if flag.status is not :open or access.has_part_in(state, host, flag) { return none }
  (kind, picture_id, text): (Kind, Text, Text?) = match flag.subject {
    :picture(picture_id) => (:picture, picture_id, none)
    :critique(critique_id) => {
      critique = state.critique(critique_id)
      (:critique, critique.picture, critique.text)
    }
  }

  picture = state.picture(picture_id)
  reference = state.flagged_reference(flag)
  FlagView {
    id,
    kind,
    reason: flag.reason,
    flagged_at: flag.flagged_at,
    reference,
    corrected_to: if picture.reference == reference { none } else { picture.reference },
    caption: picture.caption,
    text,
  }
}

fn list(caller: Staff<Text>, request: Request, wanted: Wanted) -> Listing<FlagView> {
  database.read(request, state => open_flags(state, caller.id, wanted))
}

fn open_flags(state: State, host: Str, wanted: Wanted) -> Listing<FlagView> {
  claim every item in result.items { is_fit_to_show(state, host, item) }

  newest_first = state.flags.all_with_key(it => it.is_open, true).reversed()
  page = newest_first.page(wanted.from, wanted.limit, (id, _) => view(state, host, id))
  Listing { items: page.items, next: page.next }
}

// This gives every field, so an item has nothing from a row's names.
spec fn is_fit_to_show(state: State, host: Str, item: FlagView) -> Bool {
  opaque
  flag = state.flags.row(item.id) else return false
  is_about = match flag.subject {
    :picture(id) => item.kind is :picture and item.text is none and shows_picture(state, id, item)
    :critique(id) => item.kind is :critique
      and state.critiques.row(id) is some(critique)
      and item.text == some(critique.text)
      and shows_picture(state, critique.picture, item)
  }

  FlagView { id: _, kind: _, reason, flagged_at, reference, corrected_to: _, caption: _, text: _ } =
    item
  flag.status is :open
    and is_impartial(state, host, flag)
    and reason == flag.reason
    and flagged_at == flag.flagged_at
    and state.reference_for(flag) == some(reference)
    and is_about
}

spec fn shows_picture(state: State, id: Str, item: FlagView) -> Bool {
  state.pictures.row(id) is some(picture)
    and (item.corrected_to else item.reference) == picture.reference
    and item.corrected_to != some(item.reference)
    and item.caption == picture.caption
}

// The flag is no longer open, so this has none of what it was about.
pub data Decision is Json { id: Text, status: Text }

fn uphold(caller: Staff<Text>, request: Request, id: Str) -> Response {
  database.write(request, caller, (state, tx) => {
    http.json_of(200, decide(edit state, tx.user_id, tx.role, id, :upheld(tx.now)))
  })
}

fn dismiss(caller: Staff<Text>, request: Request, id: Str) -> Response {
  database.write(request, caller, (state, tx) => {
    http.json_of(200, decide(edit state, tx.user_id, tx.role, id, :dismissed))
  })
}

pub type Verdict = FlagStatus where it is not :open

pub fn decide(edit state: State, host: Str, role: Int, id: Str, verdict: Verdict) -> Decision {
  // A host with no part in an open flag can always decide it.
  claim succeeds
    == (role >= 1
      and (old state).flags.row(id) is some(was)
      and was.status is :open
      and is_impartial(old state, host, was))
  claim if succeeds { state.flags.row(id)?.status == some(verdict) }
  claim if fails or verdict is :dismissed { state.has_same_standing(old state) }

  // It removes the picture that an upheld flag is on, and no other.
  claim every picture: Text {
    if succeeds and (old state).flags.row(id) is some(was) {
      is_removed(state, picture)
        == (is_removed(old state, picture)
          or (verdict is :upheld(_) and was.subject == :picture(picture)))
    }
  }

  // Whatever is decided, nobody is the poorer for it.
  claim every member: Text {
    state.balance_of(member) >= (old state).balance_of(member)
      and (state.wallets.row(member)?.earned else 0)
        == ((old state).wallets.row(member)?.earned else 0)
  }

  flag = access.flag_to_decide(state, host, role, id)
  if flag.status is not :open {
    fail error.conflict("That flag has been decided.", code: "already_decided")
  }

  match flag.subject {
    :critique(critique_id) => decide_critique(edit state, critique_id, verdict)
    :picture(picture) => if verdict is :upheld(now) { removals.remove(edit state, picture, now) }
  }

  // This comes last, since a removal acts on the flags that are open.
  state.flags.put(id, Flag { ..flag, status: verdict })
  Decision { id, status: verdict.word() }
}

fn decide_critique(edit state: State, id: Str, verdict: Verdict) {
  claim if (old state).critiques.row(id) is some(was) {
    state.balance_of(was.photographer)
      == (old state).balance_of(was.photographer) + Int(was.is_paid and verdict is :upheld(_))
  }

  var critique = state.critique(id)
  if critique.flag is not some(:open) { panic("a critique follows its flag") }
  critique.flag = verdict
  state.critiques.put(id, critique)
  if not critique.is_struck() { return }

  // Its deal is left alone, so it's still a recent review, and its writer isn't dealt it again.
  var picture = state.picture(critique.picture)
  picture.finished -= 1
  state.pictures.put(critique.picture, picture)
  if critique.is_paid {
    state.edit_wallet(critique.photographer, wallet => { wallet.spent -= 1 })
  }
}
