// Which picture a reviewer is dealt next.
import ./state { Picture, State }

// A picture's place in line. The least goes first.
data Place { critiques: Int }
Place is Ordered

fn place_of(picture: Picture) -> Place { Place { critiques: picture.finished + picture.pending } }

// Returns the id of the eligible picture that's first in line, and of those that tie, the oldest.
pub fn next_picture(state: State, reviewer: Str) -> Text? {
  claim if result is some(chosen) { is_eligible(state, reviewer, chosen) }

  // The reviewer goes without only if there's nothing that they could be dealt.
  claim every id: Text {
    if is_eligible(state, reviewer, id) { result is not none }
  }

  claim every id: Text {
    if is_eligible(state, reviewer, id) and result is some(chosen) {
      state.pictures.row(chosen) is some(first)
        and state.pictures.row(id) is some(other)
        and is_fair(first, other)
    }
  }

  var best: (Text, Place)? = none
  for row in state.pictures.all_with_key(it => it.is_open, true) {
    invariant if best is some((chosen, best_place)) {
      is_eligible(state, reviewer, chosen)
        and state.pictures.row(chosen) is some(first)
        and best_place == place_of(first)
    }

    invariant every id: Text {
      if is_eligible(state, reviewer, id) and not _rest.rows_left().has(id) {
        best is some((_, best_place))
          and state.pictures.row(id) is some(other)
          and best_place <= place_of(other)
      }
    }

    place = row.read(picture => {
      if picture.photographer == reviewer { none } else { some(place_of(picture)) }
    }) else continue

    if best is some((_, best_place)) and best_place <= place { continue }
    if not state.deals.has((reviewer, row.key())) { best = (row.key(), place) }
  }

  best?.0
}

spec fn is_eligible(state: State, reviewer: Str, id: Str) -> Bool {
  state.pictures.row(id) is some(picture)
    and picture.is_open
    and picture.photographer != reviewer
    and state.deals.row((reviewer, id)) is none
}

// Whether it's fair to deal `first` while `other` waits.
spec fn is_fair(first: Picture, other: Picture) -> Bool {
  first.finished + first.pending <= other.finished + other.pending
}
