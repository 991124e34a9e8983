// Lemmas about counting a pair's reviews.
part of pairs

spec fn listed_reviews(
  state: State,
  keys: [DealKey],
  reviewer: Str,
  photographer: Str,
  now: Moment,
) -> Int {
  keys.count(
    key => state.deals.row(key) is some(deal) and is_review(deal, reviewer, photographer, now)
  )
}

proof fn list_has_size_of(found: SpecMap<DealKey, Deal>, keys: [DealKey]) {
  require keys.all_distinct(key => key),
    every key: DealKey {
      if found.has(key) { keys.has(key) }
    }

  claim keys.count(key => found.has(key)) == found.size()
  decreases keys.size

  if keys.last() is some(last) {
    rest = keys[..keys.size - 1]
    list_has_size_of(found.without(last), rest)
  } else if found.keys().first() is some(key) {
    prove found.has(key)  // The empty list doesn't have it, so there's no such key.
  }
}

// A list that has each of the pair's reviews once gives the right count.
proof fn listed_reviews_add_up(
  state: State,
  keys: [DealKey],
  reviewer: Str,
  photographer: Str,
  now: Moment,
) {
  require keys.all_distinct(key => key)
  require every key: DealKey {
    if state.deals.row(key) is some(deal) and is_review(deal, reviewer, photographer, now) {
      keys.has(key)
    }
  }

  claim listed_reviews(state, keys, reviewer, photographer, now)
    == reviews(state, reviewer, photographer, now)

  found = state.deals.contents().filter((_, deal) => is_review(deal, reviewer, photographer, now))
  list_has_size_of(found, keys)
}

proof fn same_keys_same_size(a: SpecMap<DealKey, Deal>, b: SpecMap<DealKey, Deal>) {
  require every key: DealKey { a.has(key) == b.has(key) }
  claim a.size() == b.size()
  decreases a.size()

  if a.keys().first() is some(key) {
    same_keys_same_size(a.without(key), b.without(key))
  } else if b.keys().first() is some(key) {
    prove b.has(key)  // `a` is empty, so there's no such key.
  }
}

// A new deal adds one review to its pair, and none to any other.
pub proof fn a_deal_is_one_review(
  before: State,
  after: State,
  key: DealKey,
  reviewer: Str,
  photographer: Str,
  now: Moment,
) {
  require before.deals.row(key) is none and after.deals.differs_only_at(before.deals, key)
  claim reviews(after, reviewer, photographer, now) - reviews(before, reviewer, photographer, now)
    == Int(after.deals.row(key) is some(deal) and is_review(deal, reviewer, photographer, now))

  was = before.deals.contents().filter((_, deal) => is_review(deal, reviewer, photographer, now))
  found = after.deals.contents().filter((_, deal) => is_review(deal, reviewer, photographer, now))
  same_keys_same_size(was, found.without(key))
}
