// Which picture a reviewer is dealt next.
import ./pairs { History }
import ./state { Picture, State }

// A picture's place in line. The least goes first.
data Place { critiques: Int, reviews_between: Int }
Place is Ordered

fn place_of(picture: Picture, history: History) -> Place {
  Place {
    critiques: picture.finished + picture.pending,
    reviews_between: history.reviews_with(picture.photographer),
  }
}

// Returns the id of the eligible picture that's first in line, and of those that tie, the oldest.
pub fn next_picture(state: State, reviewer: Str, history: History) -> Text? {
  claim if result is some(chosen) { is_eligible(state, reviewer, history, chosen) }

  // The reviewer goes without only if there's nothing that they could be dealt.
  claim every id: Text {
    if is_eligible(state, reviewer, history, id) { result is not none }
  }

  claim every id: Text {
    if is_eligible(state, reviewer, history, id) and result is some(chosen) {
      state.pictures.row(chosen) is some(first)
        and state.pictures.row(id) is some(other)
        and is_fair(first, other)
    }
  }

  var best: (Text, Place)? = none
  for row in state.pictures.all_with_key(it => it.is_open, true) {
    invariant if best is some((chosen, best_place)) {
      is_eligible(state, reviewer, history, chosen)
        and state.pictures.row(chosen) is some(first)
        and best_place == place_of(first, history)
    }

    invariant every id: Text {
      if is_eligible(state, reviewer, history, id) and not _rest.rows_left().has(id) {
        best is some((_, best_place))
          and state.pictures.row(id) is some(other)
          and best_place <= place_of(other, history)
      }
    }

    place = row.read(picture => {
      is_barred = picture.photographer == reviewer or history.is_resting_from(picture.photographer)
      if is_barred { none } else { some(place_of(picture, history)) }
    }) else continue

    if best is some((_, best_place)) and best_place <= place { continue }
    if not state.deals.has((reviewer, row.key())) { best = (row.key(), place) }
  }

  best?.0
}

spec fn is_eligible(state: State, reviewer: Str, history: History, id: Str) -> Bool {
  state.pictures.row(id) is some(picture)
    and picture.is_open
    and picture.photographer != reviewer
    and not history.is_resting_from(picture.photographer)
    and state.deals.row((reviewer, id)) is none
}

// Whether it's fair to deal `first` while `other` waits.
spec fn is_fair(first: Picture, other: Picture) -> Bool {
  first.finished + first.pending <= other.finished + other.pending
}
