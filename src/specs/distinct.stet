// Counts different values, as SQL's COUNT(DISTINCT …) does. Only claims use this.

pub spec fn count<K: Key>(keys: [K]) -> Int { SpecSet.of(keys).size() }

pub proof fn one_more<K: Key>(keys: [K], key: K) {
  claim count(keys + [key]) == count(keys) + Int(not keys.has(key))
}

pub proof fn apart<K: Key>(a: [K], b: [K]) {
  require every key in b { not a.has(key) }
  claim count(a + b) == count(a) + count(b)

  if b.last() is some(last) {
    rest = b[..b.size - 1]
    apart(a, rest)
    one_more(a + rest, last)
    one_more(rest, last)
  }
}

pub proof fn same_members<K: Key>(a: [K], b: [K]) {
  require every key in a { b.has(key) }
  require every key in b { a.has(key) }
  claim count(a) == count(b)

  pigeonhole(SpecSet.of(a).keys(), key => key, SpecSet.of(b).keys())
  pigeonhole(SpecSet.of(b).keys(), key => key, SpecSet.of(a).keys())
}

pub proof fn all_alike<K: Key>(keys: [K], only: K) {
  require every key in keys { key == only }
  claim count(keys) == Int(keys.size > 0)
}
