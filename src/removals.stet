// Removing a picture, which upholding its flag does.
import ./credit
import ./hands
import ./state { Flag, State }

// Its finished critiques stay, and so do the flags on those.
pub fn remove(edit state: State, id: Str, now: Moment) {
  credit.return_waiting(edit state, id)
  var picture = state.picture(id)
  picture.is_open = false
  picture.is_removed = true
  state.pictures.put(id, picture)

  hands.withdraw(edit state, id, now)
  uphold_flags_on(edit state, id, now)
}

fn uphold_flags_on(edit state: State, picture: Str, now: Moment) {
  for id in state.flags.all_with_key(it => it.open_on, picture).keys() {
    flag = state.flags.get(id) else panic("an index finds only rows that exist")
    state.flags.put(id, Flag { ..flag, status: :upheld(now) })
  }
}
