// A member may post 5 pictures in any 7 days, and closing one doesn't make room for another. Each
// new picture goes to the front of the line, so without this, one member could take every deal.
import error
import ./state { Picture, State }
import ./tally { list_has_size_of, nth_latest, once_each, same_keys_same_size }

const max_per_week = 5
const week = 7 * 24h

pub fn check_room_to_post(state: State, member: Str, now: Moment) {
  claim succeeds == (posts_after(state, member, now - 7 * 24h).size() < 5)

  fifth = fifth_newest_after(state, member, now - week) else return
  fail error.conflict(
    "A member can post {max_per_week} pictures in 7 days. You can post again at {fifth + week}.",
    code: "too_many_this_week",
  )
}

pub spec fn posts_after(state: State, member: Str, since: Moment) -> SpecMap<Text, Picture> {
  state.pictures.contents().filter((_, picture) => is_post_after(picture, member, since))
}

spec fn is_post_after(picture: Picture, member: Str, since: Moment) -> Bool {
  picture.photographer == member and picture.posted_at > since
}

pub fn ids_after(state: State, member: Str, since: Moment) -> List<Text> {
  claim result.all_distinct(id => id) and result.size == posts_after(state, member, since).size()
  claim every id: Text { result.has(id) == posts_after(state, member, since).has(id) }

  ids = once_each(indexed_after(state, member, since))
  proof list_has_size_of(posts_after(state, member, since), ids)
  ids
}

fn indexed_after(state: State, member: Str, since: Moment) -> List<Text> {
  claim every id: Text {
    result.has(id)
      == (state.pictures.row(id) is some(picture) and is_post_after(picture, member, since))
  }

  ids = state.pictures.all_by(it => it.posted).under(member).after((member, since)).keys()
  prove every id in ids {
    state.pictures.row(id) is some(picture) and is_post_after(picture, member, since)
  }

  prove every id: Text {
    if state.pictures.row(id) is some(picture) and is_post_after(picture, member, since) {
      ids.has(id)
    }
  } by {
    // The prover needs this hint for an index whose `add_keys` works out a fingerprint too.
    if state.pictures.row(id) is some(picture) {
      prove state.pictures
        .rows_with(it => it.posted, (picture.photographer, picture.posted_at))
        .has(id)
    }
  }

  ids
}

// A member may post again when the fifth newest of their pictures is a week old. That needn't be
// the oldest of the week, since older data may have more than 5.
pub fn fifth_newest_after(state: State, member: Str, since: Moment) -> Moment? {
  claim if result is some(fifth) { fifth > since }
  claim every later: Moment {
    if later >= since {
      (posts_after(state, member, later).size() >= 5) == (result is some(fifth) and fifth > later)
    }
  }

  nth_latest(dates_after(state, member, since), max_per_week)
}

fn dates_after(state: State, member: Str, since: Moment) -> List<Moment> {
  claim every date in result { date > since }
  claim every later: Moment {
    if later >= since {
      result.count(date => date > later) == posts_after(state, member, later).size()
    }
  }

  ids = ids_after(state, member, since)
  dates = ids.map(id => state.picture(id).posted_at)
  prove every later: Moment {
    if later >= since {
      dates.count(date => date > later) == posts_after(state, member, later).size()
    }
  } by {
    list_has_size_of(posts_after(state, member, later), ids)
  }

  dates
}

pub proof fn a_post_counts_once(before: State, after: State, id: Text, member: Str, since: Moment) {
  require before.pictures.row(id) is none and after.pictures.differs_only_at(before.pictures, id)
  claim posts_after(after, member, since).size() <= posts_after(before, member, since).size() + 1

  others = posts_after(after, member, since).without(id)
  same_keys_same_size(posts_after(before, member, since), others)
}
