// What a proof needs in order to count the rows that an index finds.

// Our indexes have each row once already, but a proof can't see that.
pub fn once_each<K: Key + Copy + Owned>(keys: [K]) -> List<K> {
  claim result.all_distinct(key => key)
  claim every key: K { result.has(key) == keys.has(key) }

  Set.of(keys).keys()
}

pub proof fn list_has_size_of<K: Key, V>(found: SpecMap<K, V>, keys: [K]) {
  require keys.all_distinct(key => key),
    every key: K {
      if found.has(key) { keys.has(key) }
    }

  claim keys.count(key => found.has(key)) == found.size()
  decreases keys.size

  if keys.last() is some(last) {
    rest = keys[..keys.size - 1]
    list_has_size_of(found.without(last), rest)
  } else if found.keys().first() is some(key) {
    prove found.has(key)  // The empty list doesn't have it, so there's no such key.
  }
}

pub proof fn no_keys_no_size<K: Key, V>(found: SpecMap<K, V>) {
  require every key: K { not found.has(key) }
  claim found.size() == 0
}

pub proof fn same_keys_same_size<K: Key, V>(a: SpecMap<K, V>, b: SpecMap<K, V>) {
  require every key: K { a.has(key) == b.has(key) }
  claim a.size() == b.size()
  decreases a.size()

  if a.keys().first() is some(key) {
    same_keys_same_size(a.without(key), b.without(key))
  } else if b.keys().first() is some(key) {
    prove b.has(key)  // `a` is empty, so there's no such key.
  }
}

// A limit of `n` in a period is reached for as long as this date is in the period.
pub fn nth_latest(dates: [Moment], n: Int) -> Moment? {
  require n >= 1
  claim if result is some(nth) { dates.has(nth) }
  claim every later: Moment {
    (dates.count(date => date > later) >= n) == (result is some(nth) and nth > later)
  }

  sorted = dates.sorted()
  at = sorted.size - n
  if at < 0 { return none }
  prove every later: Moment {
    (sorted.count(date => date > later) >= n) == (sorted[at] > later)
  } by {
    later_dates_come_last(sorted, at, later)
  }

  sorted[at]
}

proof fn later_dates_come_last(dates: [Moment], at: Int, later: Moment) {
  require dates.is_sorted(), 0 <= at < dates.size
  claim (dates.count(date => date > later) >= dates.size - at) == (dates[at] > later)
  decreases dates.size

  if at < dates.size - 1 { later_dates_come_last(dates[..dates.size - 1], at, later) }
}
