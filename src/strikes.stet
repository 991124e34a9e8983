// A struck critique counts against its writer for 30 days. While 3 count, they can't draw.
import error
import ./periods
import ./state { State }

const strikes_before_pause = 3
const memory = 30 * 24h

pub fn check_not_paused(state: State, member: Str, now: Moment) {
  claim succeeds == (periods.rows_after(state.critiques, member, now - 30 * 24h).size() < 3)

  // A pause ends when the third newest strike stops counting, so a fourth strike lengthens it.
  third = periods.nth_newest_after(
    state.critiques,
    it => it.strikes,
    member,
    now - memory,
    strikes_before_pause,
  ) else return
  fail error.conflict(
    "Too many of your critiques have been struck. You can draw again at {third + memory}.",
    code: "paused",
  )
}
