// How often a reviewer and each other member have reviewed each other lately.
import ./state { State }

const memory = 14 * 24h
const reviews_before_rest = 3

// Both count finished and pending critiques, by the other member's id.
pub data History { given: Map<Text, Size> = Map(), received: Map<Text, Size> = Map() }

pub fn history_of(state: State, member: Str, now: Moment) -> History {
  var history = History {}
  since = (member, now - memory)
  for row in state.deals.all_by(it => it.given).under(member).after(since) {
    history.given.get_or_insert(row.value().photographer, 0) += 1
  }

  for row in state.deals.all_by(it => it.received).under(member).after(since) {
    history.received.get_or_insert(row.value().reviewer, 0) += 1
  }

  history
}

pub fn History.reviews_with(self, other: Str) -> Int {
  (@given.get(other) else 0) + (@received.get(other) else 0)
}

// A pair who keep reviewing each other aren't dealt each other's pictures. It takes both of them,
// so a keen reviewer can't be cut off from someone who doesn't return the favor.
pub fn History.is_resting_from(self, other: Str) -> Bool {
  claim result
    == (@given.get(other) is some(to)
      and to >= 3
      and @received.get(other) is some(back)
      and back >= 3)

  min(@given.get(other) else 0, @received.get(other) else 0) >= reviews_before_rest
}
