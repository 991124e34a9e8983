// Which picture a reviewer is dealt next.
import ./pairs { History }
import ./sightings { has_had, is_new_to }
import ./state { Picture, State }

// A picture's place in line. These are compared field by field, and the least goes first.
data Place {
  is_heard: Bool,              // A first hearing comes before anything that credit can buy.
  critiques_less_credit: Int,  // Each credit is a head start of one critique.
  credit_negated: Int,         // On a tie, more credit wins.
  reviews_between: Int,
}

Place is Ordered

fn place_of(picture: Picture, history: History) -> Place {
  critiques = picture.finished + picture.pending
  Place {
    is_heard: critiques > 0,
    critiques_less_credit: critiques - picture.head_start(),
    credit_negated: -picture.head_start(),
    reviews_between: history.reviews_with(picture.photographer),
  }
}

// Returns the id of the eligible picture that's first in line, and of those that tie, the oldest.
pub fn next_picture(state: State, reviewer: Str, history: History) -> Text? {
  claim if result is some(chosen) { is_eligible(state, reviewer, history, chosen) }

  // The reviewer goes without only if there's nothing that they could be dealt.
  claim every id: Text {
    if is_eligible(state, reviewer, history, id) { result is not none }
  }

  claim every id: Text {
    if is_eligible(state, reviewer, history, id) and result is some(chosen) {
      state.pictures.row(chosen) is some(first)
        and state.pictures.row(id) is some(other)
        and is_fair(first, other, history)
    }
  }

  claim every id: Text {
    if is_eligible(state, reviewer, history, id) and result is some(chosen) and id != chosen {
      state.pictures.row(chosen) is some(first)
        and state.pictures.row(id) is some(other)
        and goes_before(
          standing(chosen, first, history.reviews_with(first.photographer)),
          standing(id, other, history.reviews_with(other.photographer)),
        )
    }
  }

  var best: (Text, Place)? = none
  for row in state.pictures.all_with_key(it => it.is_open, true) {
    invariant if best is some((chosen, best_place)) {
      is_eligible(state, reviewer, history, chosen)
        and state.pictures.row(chosen) is some(first)
        and best_place == place_of(first, history)
        and not _rest.rows_left().has(chosen)
        and every id: Text {
          if _rest.rows_left().has(id) { chosen < id }
        }
    }

    invariant every id: Text {
      if is_eligible(state, reviewer, history, id) and not _rest.rows_left().has(id) {
        best is some((chosen, best_place))
          and state.pictures.row(id) is some(other)
          and best_place <= place_of(other, history)
          and (best_place != place_of(other, history) or chosen <= id)
      }
    }

    place = row.read(picture => {
      is_own_or_resting =
        picture.photographer == reviewer or history.is_resting_from(picture.photographer)
      if is_own_or_resting { none } else { some(place_of(picture, history)) }
    }) else continue

    if best is some((_, best_place)) and best_place <= place { continue }
    if state.deals.has((reviewer, row.key())) { continue }
    if is_new_to(state, reviewer, row.value().reference) { best = (row.key(), place) }
  }

  best?.0
}

spec fn is_eligible(state: State, reviewer: Str, history: History, id: Str) -> Bool {
  state.pictures.row(id) is some(picture)
    and picture.is_open
    and picture.photographer != reviewer
    and not history.is_resting_from(picture.photographer)
    and state.deals.row((reviewer, id)) is none
    and not has_had(state, reviewer, picture.reference)
}

spec fn attention(picture: Picture) -> Int { picture.finished + picture.pending }

// All that a picture's turn depends on. A later picture has a later id.
pub spec data Standing { critiques: Int, credit: Int, reviews_between: Int, id: Text }

pub spec fn standing(id: Text, picture: Picture, reviews_between: Int) -> Standing {
  Standing { critiques: attention(picture), credit: picture.credit, reviews_between, id }
}

// README.md's order, a line for each of its steps.
pub spec fn goes_before(a: Standing, b: Standing) -> Bool {
  (a_due, b_due) = (a.critiques - a.credit, b.critiques - b.credit)

  if (a.critiques == 0) != (b.critiques == 0) { return a.critiques == 0 }
  if a.critiques != 0 and a_due != b_due { return a_due < b_due }
  if a.critiques != 0 and a.credit != b.credit { return a.credit > b.credit }
  if a.reviews_between != b.reviews_between { return a.reviews_between < b.reviews_between }
  a.id < b.id
}

// So the claims on `next_picture` leave it no choice.
pub proof fn the_order_has_no_ties(a: Standing, b: Standing) {
  claim if a.id != b.id { goes_before(a, b) != goes_before(b, a) }
}

// Whether it's fair to deal `first` while `other` waits. This is what a member is promised,
// whatever the exact order is.
spec fn is_fair(first: Picture, other: Picture, history: History) -> Bool {
  lead = attention(first) - attention(other)

  fewest_first = first.credit != other.credit or lead <= 0
  unheard_first = attention(other) > 0 or attention(first) == 0
  never_far_behind = lead <= 3

  // If `other` has more credit, it only waits for a first hearing, or for a picture that's further
  // behind than its head start.
  head_start = other.credit - first.credit
  is_first_hearing = attention(first) == 0
  credit_counts = head_start <= 0 or is_first_hearing or -lead > head_start

  is_tie = lead == 0 and (is_first_hearing or first.credit == other.credit)
  strangers_first = not is_tie
    or history.reviews_with(first.photographer) <= history.reviews_with(other.photographer)

  fewest_first and unheard_first and never_far_behind and credit_counts and strangers_first
}
