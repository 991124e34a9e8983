// The dealing order, as a rule on every change to the store. None of this runs.
import ./dealing { goes_before, standing }
import ./pairs { reviews }
import ./sightings { has_had }
import ./state { DealKey, State }

// Each picture that a change deals goes before every eligible picture that it leaves waiting.
pub spec fn are_kept(before: State, after: State, now: Moment) -> Bool {
  every key: DealKey, id: Text {
    if is_dealt(before, after, key) { is_in_turn(before, after, key.0, key.1, id, now) }
  }
}

pub spec fn is_dealt(before: State, after: State, key: DealKey) -> Bool {
  before.deals.row(key) is none and after.deals.row(key) is not none
}

// One change may deal three cards, and each adds a review to its pair. So the dealt picture's
// reviews are counted at the start, and the waiting one's at the end. For one card, that's exact.
pub spec fn is_in_turn(
  before: State,
  after: State,
  reviewer: Str,
  dealt_id: Str,
  waiting_id: Str,
  now: Moment,
) -> Bool {
  dealt = before.pictures.row(dealt_id) else return false
  waiting = before.pictures.row(waiting_id) else return true
  if not waiting.is_open or waiting.photographer == reviewer { return true }
  if after.deals.row((reviewer, waiting_id)) is not none { return true }
  if has_had(before, reviewer, waiting.reference) { return true }

  if waiting.photographer == dealt.photographer {
    return goes_before(standing(dealt_id, dealt, 0), standing(waiting_id, waiting, 0))
  }

  are_resting(after, reviewer, waiting.photographer, now)
    or goes_before(
      standing(dealt_id, dealt, reviews_between(before, reviewer, dealt.photographer, now)),
      standing(waiting_id, waiting, reviews_between(after, reviewer, waiting.photographer, now)),
    )
}

spec fn reviews_between(state: State, a: Str, b: Str, now: Moment) -> Int {
  reviews(state, a, b, now) + reviews(state, b, a, now)
}

pub spec fn are_resting(state: State, a: Str, b: Str, now: Moment) -> Bool {
  reviews(state, a, b, now) >= 3 and reviews(state, b, a, now) >= 3
}

// Whether a picture could be dealt to this reviewer.
pub spec fn is_on_offer(state: State, reviewer: Str, id: Str, now: Moment) -> Bool {
  state.pictures.row(id) is some(picture)
    and picture.is_open
    and picture.photographer != reviewer
    and state.deals.row((reviewer, id)) is none
    and not has_had(state, reviewer, picture.reference)
    and not are_resting(state, reviewer, picture.photographer, now)
}

// A test can't break a rule that never runs, so this shows instead that it doesn't allow too much.
// It's SPEC.md's promise, and NOTES.md's rule 3.
pub proof fn nobody_is_passed_over(
  before: State,
  after: State,
  key: DealKey,
  id: Text,
  now: Moment,
) {
  require are_kept(before, after, now), is_dealt(before, after, key)
  require after.deals.row((key.0, id)) is none
  claim if before.pictures.row(key.1) is some(dealt)
      and before.pictures.row(id) is some(mine)
      and mine.is_open
      and mine.photographer != key.0
      and not has_had(before, key.0, mine.reference)
      and not are_resting(after, key.0, mine.photographer, now) {
    (its, my) = (dealt.finished + dealt.pending, mine.finished + mine.pending)
    (dealt.credit != mine.credit or its <= my) and (my > 0 or its == 0) and its <= my + 3
  }
}

// The rest of rule 3. If my picture has no critique, it waits only for one that's older, or whose
// photographer the reviewer has met less often. Credit can't change either of those.
pub proof fn a_first_hearing_is_not_for_sale(
  before: State,
  after: State,
  key: DealKey,
  id: Text,
  now: Moment,
) {
  require are_kept(before, after, now), is_dealt(before, after, key)
  require after.deals.row((key.0, id)) is none
  claim if before.pictures.row(key.1) is some(dealt)
      and before.pictures.row(id) is some(mine)
      and mine.is_open
      and mine.finished + mine.pending == 0
      and mine.photographer != key.0
      and not has_had(before, key.0, mine.reference)
      and not are_resting(after, key.0, mine.photographer, now) {
    key.1 < id
      or (dealt.photographer != mine.photographer
        and reviews_between(before, key.0, dealt.photographer, now)
          < reviews_between(after, key.0, mine.photographer, now))
  }
}
