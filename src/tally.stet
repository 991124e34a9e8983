// What a proof needs in order to count the rows that an index finds.

// Our indexes have each row once already, but a proof can't see that.
pub fn once_each<K: Key + Copy + Owned>(keys: [K]) -> List<K> {
  claim result.all_distinct(key => key)
  claim every key: K { result.has(key) == keys.has(key) }

  Set.of(keys).keys()
}

pub proof fn list_has_size_of<K: Key, V>(found: SpecMap<K, V>, keys: [K]) {
  require keys.all_distinct(key => key),
    every key: K {
      if found.has(key) { keys.has(key) }
    }

  claim keys.count(key => found.has(key)) == found.size()
  decreases keys.size

  if keys.last() is some(last) {
    rest = keys[..keys.size - 1]
    list_has_size_of(found.without(last), rest)
  } else if found.keys().first() is some(key) {
    prove found.has(key)  // The empty list doesn't have it, so there's no such key.
  }
}

pub proof fn no_keys_no_size<K: Key, V>(found: SpecMap<K, V>) {
  require every key: K { not found.has(key) }
  claim found.size() == 0
}

pub proof fn same_keys_same_size<K: Key, V>(a: SpecMap<K, V>, b: SpecMap<K, V>) {
  require every key: K { a.has(key) == b.has(key) }
  claim a.size() == b.size()
  decreases a.size()

  if a.keys().first() is some(key) {
    same_keys_same_size(a.without(key), b.without(key))
  } else if b.keys().first() is some(key) {
    prove b.has(key)  // `a` is empty, so there's no such key.
  }
}
