// Who may see what. Handlers find rows by an id from outside only through these functions. Someone
// else's row gets 404, as if it didn't exist.
import error
import ./state { Critique, Picture, State }

pub fn own_picture(state: State, member: Str, id: Str) -> Picture {
  claim if succeeds {
    state.pictures.row(id) == some(result) and result.photographer == member
  }

  picture = error.found(state.pictures.get(id))
  if picture.photographer != member { fail error.not_found() }
  picture
}

pub fn may_read(member: Str, critique: Critique) -> Bool {
  member == critique.reviewer or member == critique.photographer
}

pub fn received_critique(state: State, member: Str, id: Str) -> Critique {
  claim if succeeds {
    state.critiques.row(id) == some(result) and result.photographer == member
  }

  critique = error.found(state.critiques.get(id))
  if critique.photographer != member { fail error.not_found() }
  critique
}
