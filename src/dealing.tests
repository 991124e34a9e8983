import ./samples { picture_by }
import ./state { Credit }

// Which of two pictures is dealt first, given each one's critiques and credit. "a" is the older.
fn first_of(a: (Size, Credit), b: (Size, Credit)) -> Text? {
  var state = State {}
  for (id, (finished, credit)) in [("a", a), ("b", b)] {
    state.pictures.insert(id, Picture { ..picture_by(id, id), finished, credit })
  }

  next_picture(state, "reviewer", History {})
}

test "with equal credit, fewer critiques go first, and then the older picture" (credit: Credit) {
  expect first_of((2, credit), (1, credit)) == "b"
  expect first_of((1, credit), (1, credit)) == "a"
}

test "each credit is a head start of one critique" {
  credit = each(1, 2, 3)
  expect first_of((5, 0), (5 + credit, credit)) == "b"
  expect first_of((6 + credit, credit), (5, 0)) == "b"
}

test "credit doesn't get a second hearing ahead of a first" {
  expect first_of((1, 3), (0, 0)) == "b"
}

test "credit makes no difference to a first hearing" (older: Credit, newer: Credit) {
  expect first_of((0, older), (0, newer)) == "a"
}

test "credit loses to a picture that's further behind than its head start" {
  expect first_of((4, 1), (1, 0)) == "b"
}
