// Raising flags. A flag only asks a host to look, so raising one changes no count, hand or credit.
import error
import json { Json }
import server/http { Created, Reply, Request, Response, SignedIn }
import server/verbs { Verbs }
import ./access
import ./state { database, Flag, State }
import ./texts { Reason }

pub fn add_routes(edit router: http.Router<Text>) {
  router.write("POST /critiques/:id/flag", flag_critique)
  router.write("POST /pictures/:id/flag", flag_picture)
}

data NewFlag is Json { reason: Reason }

// Only hosts see a reason, so it isn't sent back.
pub data Receipt is Json { id: Text }

fn flag_critique(caller: SignedIn<Text>, request: Request, id: Str, new: NewFlag) -> Response {
  database.write(request, caller, (state, tx) => {
    flag_id = tx.new_id()
    Created(raise_on_critique(edit state, tx.user_id, id, flag_id, new.reason, tx.now)).respond()
  })
}

pub fn raise_on_critique(
  edit state: State,
  member: Str,
  critique_id: Str,
  id: Str,
  reason: Reason,
  now: Moment,
) -> Receipt {
  claim succeeds
    == ((old state).critiques.row(critique_id) is some(own)
      and own.photographer == member
      and own.flag is none
      and not own.is_useful)
  claim state.has_same_standing(old state)

  var critique = access.received_critique(state, member, critique_id)
  if critique.flag is not none { fail already_flagged() }
  if critique.is_useful {
    fail error.conflict("You found that critique useful.", code: "found_useful")
  }

  critique.flag = some(:open)
  state.critiques.put(critique_id, critique)
  flag = Flag { raised_by: member, subject: :critique(critique_id), reason, flagged_at: now }
  state.flags.insert(id, flag)
  Receipt { id }
}

fn flag_picture(caller: SignedIn<Text>, request: Request, id: Str, new: NewFlag) -> Response {
  database.write(request, caller, (state, tx) => {
    flag_id = tx.new_id()
    Created(raise_on_picture(edit state, tx.user_id, id, flag_id, new.reason, tx.now)).respond()
  })
}

pub fn raise_on_picture(
  edit state: State,
  member: Str,
  picture_id: Str,
  id: Str,
  reason: Reason,
  now: Moment,
) -> Receipt {
  claim succeeds
    == ((old state).deals.row((member, picture_id)) is some(held)
      and held.outcome is :pending
      and now < held.due_at
      and (old state).flags.rows_with(it => it.card, (member, picture_id)).is_empty())
  claim state.has_same_standing(old state)

  access.check_holds_card(state, member, picture_id, now)
  if state.flags.count_by(it => it.card, (member, picture_id)) > 0 { fail already_flagged() }

  shown = state.shown_on((member, picture_id))
  flag = Flag { raised_by: member, subject: :picture(picture_id), reason, flagged_at: now, shown }
  state.flags.insert(id, flag)
  Receipt { id }
}

fn already_flagged() -> error.Error {
  error.conflict("You've flagged that before.", code: "already_flagged")
}
