expect of([]) == Spread {
  count: 0,
  critiques: 0,
  without_any: 0,
  fewest: none,
  median: none,
  most: none,
  gini: none,
}

expect of([5, 0, 2, 1])
  == Spread { count: 4, critiques: 8, without_any: 1, fewest: 0, median: 1.5, most: 5, gini: 0.5 }

expect of([0, 0]).gini is none
expect of([4, 4, 4]).gini == 0.0
expect of([0, 9, 0]).gini == 0.667
expect of([7, 1, 3]).median == 3.0

test "the Gini coefficient is half of the mean difference, over the mean" (drawn: List<u8>) {
  counts = drawn.map(count => Int(count))
  gini_found = of(counts).gini else {
    expect counts.all(count => count == 0)
    return
  }

  mean_difference =
    F64(counts.sum(a => counts.sum(b => (a - b).abs()))) / F64(counts.size * counts.size)
  mean = F64(counts.sum()) / F64(counts.size)
  expect (gini_found - mean_difference / mean / 2.0).abs() < 0.000501  // It's rounded to 3 places.
}
