// A struck critique counts against its writer for 30 days. While 3 count, they can't draw.
import error
import ./state { Critique, State }
import ./tally { list_has_size_of, nth_latest, once_each }

const strikes_before_pause = 3
const memory = 30 * 24h

pub fn check_not_paused(state: State, member: Str, now: Moment) {
  claim succeeds == (strikes_after(state, member, now - 30 * 24h).size() < 3)

  third = third_newest_after(state, member, now - memory) else return
  fail error.conflict(
    "Too many of your critiques have been struck. You can draw again at {third + memory}.",
    code: "paused",
  )
}

pub spec fn strikes_after(state: State, member: Str, since: Moment) -> SpecMap<Text, Critique> {
  state.critiques.contents().filter((_, critique) => is_strike_after(critique, member, since))
}

spec fn is_strike_after(critique: Critique, member: Str, since: Moment) -> Bool {
  critique.reviewer == member and critique.flag is some(:upheld(at)) and at > since
}

pub fn ids_after(state: State, member: Str, since: Moment) -> List<Text> {
  claim result.all_distinct(id => id) and result.size == strikes_after(state, member, since).size()
  claim every id: Text {
    result.has(id) == strikes_after(state, member, since).has(id)
  }

  ids = once_each(indexed_after(state, member, since))
  proof list_has_size_of(strikes_after(state, member, since), ids)
  ids
}

fn indexed_after(state: State, member: Str, since: Moment) -> List<Text> {
  claim every id: Text {
    result.has(id)
      == (state.critiques.row(id) is some(critique) and is_strike_after(critique, member, since))
  }

  ids = state.critiques.all_by(it => it.strikes).under(member).after((member, since)).keys()
  prove every id in ids {
    state.critiques.row(id) is some(critique) and is_strike_after(critique, member, since)
  }

  prove every id: Text {
    if state.critiques.row(id) is some(critique) and is_strike_after(critique, member, since) {
      ids.has(id)
    }
  } by {
    if state.critiques.row(id) is some(critique) and critique.flag is some(:upheld(at)) {
      prove state.critiques.rows_with(it => it.strikes, (critique.reviewer, at)).has(id)
    }
  }

  ids
}

// A pause ends when the third newest strike stops counting, so a fourth strike lengthens it.
fn third_newest_after(state: State, member: Str, since: Moment) -> Moment? {
  claim if result is some(third) { third > since }
  claim every later: Moment {
    if later >= since {
      (strikes_after(state, member, later).size() >= 3) == (result is some(third) and third > later)
    }
  }

  nth_latest(dates_after(state, member, since), strikes_before_pause)
}

fn dates_after(state: State, member: Str, since: Moment) -> List<Moment> {
  claim every date in result { date > since }
  claim every later: Moment {
    if later >= since {
      result.count(date => date > later) == strikes_after(state, member, later).size()
    }
  }

  ids = ids_after(state, member, since)
  dates = ids.map(id => struck_at(state.critique(id)))
  prove every later: Moment {
    if later >= since {
      dates.count(date => date > later) == strikes_after(state, member, later).size()
    }
  } by {
    list_has_size_of(strikes_after(state, member, later), ids)
  }

  dates
}

fn struck_at(critique: Critique) -> Moment {
  some(:upheld(at)) = critique.flag else panic("the index has only struck critiques")
  at
}
