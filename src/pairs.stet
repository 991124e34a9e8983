// How often a reviewer and each other member have reviewed each other lately.
part proofs/counting

import ./tally { list_has_size_of, once_each, same_keys_same_size }
import ./state { Deal, DealKey, State }

const memory = 14 * 24h
const reviews_before_rest = 3

// Both count finished and pending critiques, by the other member's id.
pub data History { given: Map<Text, Size> = Map(), received: Map<Text, Size> = Map() }

pub fn history_of(state: State, member: Str, now: Moment) -> History {
  claim every other: Text {
    (result.given.get(other) else 0) == reviews(state, member, other, now)
      and (result.received.get(other) else 0) == reviews(state, other, member, now)
  }

  var history = History {}
  given = recently_given(state, member, now)
  for at, key in given {
    invariant every other: Text {
      (history.given.get(other) else 0) == listed_reviews(state, given[..at], member, other, now)
    }

    history.given.get_or_insert(indexed_deal(state, key).photographer, 0) += 1
  }

  received = recently_received(state, member, now)
  for at, key in received {
    invariant every other: Text {
      (history.received.get(other) else 0)
        == listed_reviews(state, received[..at], other, member, now)
    }

    history.received.get_or_insert(indexed_deal(state, key).reviewer, 0) += 1
  }

  prove every other: Text {
    listed_reviews(state, given, member, other, now) == reviews(state, member, other, now)
  } by {
    listed_reviews_add_up(state, given, member, other, now)
  }

  prove every other: Text {
    listed_reviews(state, received, other, member, now) == reviews(state, other, member, now)
  } by {
    listed_reviews_add_up(state, received, other, member, now)
  }

  history
}

fn recently_given(state: State, member: Str, now: Moment) -> List<DealKey> {
  claim result.all_distinct(key => key)
  claim every key: DealKey {
    result.has(key)
      == (state.deals.row(key) is some(deal) and is_review(deal, member, deal.photographer, now))
  }

  keys = state.deals.all_by(it => it.given).under(member).after((member, now - memory)).keys()
  prove every key in keys {
    state.deals.row(key) is some(deal) and is_review(deal, member, deal.photographer, now)
  }

  prove every key: DealKey {
    if state.deals.row(key) is some(deal) and is_review(deal, member, deal.photographer, now) {
      keys.has(key)
    }
  }

  once_each(keys)
}

fn recently_received(state: State, member: Str, now: Moment) -> List<DealKey> {
  claim result.all_distinct(key => key)
  claim every key: DealKey {
    result.has(key)
      == (state.deals.row(key) is some(deal) and is_review(deal, deal.reviewer, member, now))
  }

  keys = state.deals.all_by(it => it.received).under(member).after((member, now - memory)).keys()
  prove every key in keys {
    state.deals.row(key) is some(deal) and is_review(deal, deal.reviewer, member, now)
  }

  prove every key: DealKey {
    if state.deals.row(key) is some(deal) and is_review(deal, deal.reviewer, member, now) {
      keys.has(key)
    }
  }

  once_each(keys)
}

fn indexed_deal(state: State, key: DealKey) -> Deal {
  claim state.deals.row(key) == some(result)

  state.deals.get(key) else panic("an index finds only rows that exist")
}

// How many times `reviewer` has reviewed `photographer` in the last 14 days.
pub spec fn reviews(state: State, reviewer: Str, photographer: Str, now: Moment) -> Int {
  state.deals.contents().filter((_, deal) => is_review(deal, reviewer, photographer, now)).size()
}

spec fn is_review(deal: Deal, reviewer: Str, photographer: Str, now: Moment) -> Bool {
  deal.reviewer == reviewer
    and deal.photographer == photographer
    and deal.outcome is :pending | :critiqued(_)
    and deal.dealt_at > now - 14 * 24h
}

pub fn History.reviews_with(self, other: Str) -> Int {
  (@given.get(other) else 0) + (@received.get(other) else 0)
}

// A pair who keep reviewing each other aren't dealt each other's pictures. It takes both of them,
// so a keen reviewer can't be cut off from someone who doesn't return the favor.
pub fn History.is_resting_from(self, other: Str) -> Bool {
  claim result
    == (@given.get(other) is some(to)
      and to >= 3
      and @received.get(other) is some(back)
      and back >= 3)

  min(@given.get(other) else 0, @received.get(other) else 0) >= reviews_before_rest
}
