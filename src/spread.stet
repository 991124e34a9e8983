// How evenly critiques are shared among some pictures or members.
import json { Json }

pub data Spread {
  count: Int,  // of pictures or members
  critiques: Int,
  without_any: Int,
  fewest: Int?,  // This and the rest are none if there's nothing to measure.
  median: F64?,
  most: Int?,
  gini: F64?,  // 0 if all have the same, and nearly 1 if one of many has them all
}

pub Spread is Json { writes_null = true }

pub fn of(counts: [Int]) -> Spread {
  rising = counts.sorted()
  Spread {
    count: rising.size,
    critiques: rising.sum(),
    without_any: rising.count(count => count == 0),
    fewest: rising.first(),
    median: median(rising),
    most: rising.last(),
    gini: gini(rising),
  }
}

fn median(rising: [Int]) -> F64? {
  if rising.is_empty() { return none }
  F64(rising[(rising.size - 1) / 2] + rising[rising.size / 2]) / 2.0
}

// The Gini coefficient, to three places.
fn gini(rising: [Int]) -> F64? {
  total = rising.sum()
  if total == 0 { return none }

  // Each count is the larger in `at` pairs, and the smaller in the rest.
  var differences = 0
  for at, count in rising { differences += (at - (rising.size - 1 - at)) * count }
  (F64(differences) * 1000.0 / F64(rising.size * total)).round() / 1000.0
}
