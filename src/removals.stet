// Removing a picture, which upholding its flag does.
import ./bars
import ./credit
import ./hands
import ./state { Flag, State }
import ./tally

// Its finished critiques stay, and so do the flags on those.
pub fn remove(edit state: State, id: Str, now: Moment) {
  credit.return_waiting(edit state, id)
  var picture = state.picture(id)
  picture.is_open = false
  picture.is_removed = true
  state.pictures.put(id, picture)

  hands.withdraw(edit state, id, now)
  bars.bar_flagged(edit state, id, picture.photographer)
  uphold_flags_on(edit state, id, now)
}

fn uphold_flags_on(edit state: State, picture: Str, now: Moment) {
  claim every id: Text { is_swept(old state, state, id, picture, now) }
  claim state.flags.rows_with(it => it.open_on, picture).size() == 0 by {
    tally.no_keys_no_size(state.flags.rows_with(it => it.open_on, picture))
  }

  ids = state.flags.all_with_key(it => it.open_on, picture).keys()
  for done, id in ids {
    invariant every other: Text {
      if ids[..done].has(other) {
        is_swept(old state, state, other, picture, now)
      } else {
        state.flags.row(other) == (old state).flags.row(other)
      }
    }

    flag = state.flags.get(id) else panic("an index finds only rows that exist")
    state.flags.put(id, Flag { ..flag, status: :upheld(now) })
  }
}

// The flag is upheld if it was an open one on this picture, and is otherwise as it was.
spec fn is_swept(before: State, after: State, id: Str, picture: Str, now: Moment) -> Bool {
  was = before.flags.row(id) else return after.flags.row(id) is none
  is_due = was.subject is :picture(flagged) and flagged == picture and was.status is :open
  after.flags.row(id) == some(if is_due { Flag { ..was, status: :upheld(now) } } else { was })
}
