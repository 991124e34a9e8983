// A member may post 5 pictures in any 7 days, and closing one doesn't make room for another. Each
// new picture goes to the front of the line, so without this, one member could take every deal.
import error
import ./periods
import ./state { Picture, State }
import ./tally { same_keys_same_size }

const max_per_week = 5
const week = 7 * 24h

pub fn check_room_to_post(state: State, member: Str, now: Moment) {
  claim succeeds == (posts_after(state, member, now - 7 * 24h).size() < 5)

  fifth = fifth_newest(state, member, now) else return
  fail error.conflict(
    "A member can post {max_per_week} pictures in 7 days. You can post again at {fifth + week}.",
    code: "too_many_this_week",
  )
}

// A member may post again when this one of the week's pictures is a week old.
pub fn fifth_newest(state: State, member: Str, now: Moment) -> Moment? {
  periods.nth_newest_after(state.pictures, it => it.posted, member, now - week, max_per_week)
}

pub spec fn posts_after(state: State, member: Str, since: Moment) -> SpecMap<Text, Picture> {
  periods.rows_after(state.pictures, member, since)
}

pub proof fn a_post_counts_once(before: State, after: State, id: Text, member: Str, since: Moment) {
  require before.pictures.row(id) is none and after.pictures.differs_only_at(before.pictures, id)
  claim posts_after(after, member, since).size() <= posts_after(before, member, since).size() + 1

  others = posts_after(after, member, since).without(id)
  same_keys_same_size(posts_after(before, member, since), others)
}
