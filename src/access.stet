// Who may see what. Handlers find rows by an id from outside only through these functions. Someone
// else's row gets 404, as if it didn't exist.
import error
import ./state { Critique, Flag, host_role, Picture, State }

pub fn own_picture(state: State, member: Str, id: Str) -> Picture {
  claim if succeeds {
    state.pictures.row(id) == some(result) and result.photographer == member
  }

  picture = error.found(state.pictures.get(id))
  if picture.photographer != member { fail error.not_found() }
  picture
}

pub fn check_not_removed(picture: Picture) {
  if picture.is_removed { fail removed() }
}

pub fn removed() -> error.Error {
  error.conflict("A host has removed that picture.", code: "removed")
}

pub fn may_read(member: Str, critique: Critique) -> Bool {
  member == critique.reviewer or member == critique.photographer
}

pub fn received_critique(state: State, member: Str, id: Str) -> Critique {
  claim if succeeds {
    state.critiques.row(id) == some(result) and result.photographer == member
  }

  critique = error.found(state.critiques.get(id))
  if critique.photographer != member { fail error.not_found() }
  critique
}

// A card that's past its deadline is gone, even if the job hasn't taken it back yet.
pub fn check_holds_card(state: State, member: Str, picture: Str, now: Moment) {
  deal = error.found(state.deal((member, picture)))
  if deal.outcome is not :pending or now >= deal.due_at { fail error.not_found() }
}

// Whether the member raised the flag, or it's about something of theirs.
pub fn has_part_in(state: State, member: Str, flag: Flag) -> Bool {
  member == flag.raised_by or match flag.subject {
    :critique(id) => may_read(member, state.critique(id))
    :picture(id) => member == state.picture(id).photographer
  }
}

// The route has tested the role too, but the rules' proofs can't see that.
pub fn flag_to_decide(state: State, member: Str, role: Int, id: Str) -> Flag {
  if role < host_role { fail error.forbidden() }
  flag = error.found(state.flags.get(id))
  if has_part_in(state, member, flag) { fail error.not_found() }
  flag
}
