// Lemmas about counting a pair's reviews.
part of pairs

spec fn listed_reviews(
  state: State,
  keys: [DealKey],
  reviewer: Str,
  photographer: Str,
  now: Moment,
) -> Int {
  keys.count(
    key => state.deals.row(key) is some(deal) and is_review(deal, reviewer, photographer, now)
  )
}

// A list that has each of the pair's reviews once gives the right count.
proof fn listed_reviews_add_up(
  state: State,
  keys: [DealKey],
  reviewer: Str,
  photographer: Str,
  now: Moment,
) {
  require keys.all_distinct(key => key)
  require every key: DealKey {
    if state.deals.row(key) is some(deal) and is_review(deal, reviewer, photographer, now) {
      keys.has(key)
    }
  }

  claim listed_reviews(state, keys, reviewer, photographer, now)
    == reviews(state, reviewer, photographer, now)

  found = state.deals.contents().filter((_, deal) => is_review(deal, reviewer, photographer, now))
  list_has_size_of(found, keys)
}

// A new deal adds one review to its pair, and none to any other.
pub proof fn a_deal_is_one_review(
  before: State,
  after: State,
  key: DealKey,
  reviewer: Str,
  photographer: Str,
  now: Moment,
) {
  require before.deals.row(key) is none and after.deals.differs_only_at(before.deals, key)
  claim reviews(after, reviewer, photographer, now) - reviews(before, reviewer, photographer, now)
    == Int(after.deals.row(key) is some(deal) and is_review(deal, reviewer, photographer, now))

  was = before.deals.contents().filter((_, deal) => is_review(deal, reviewer, photographer, now))
  found = after.deals.contents().filter((_, deal) => is_review(deal, reviewer, photographer, now))
  same_keys_same_size(was, found.without(key))
}
