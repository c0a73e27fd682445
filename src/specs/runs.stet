// Lists whose items are already gathered by some key, so that `chunks_by` finds each group whole.
// Only claims use this.

// Nothing else comes between two items that have the same key.
pub spec fn is_grouped<T: Exact, K: Key>(items: [T], key: fn(T) -> K) -> Bool {
  every j in 0..items.size {
    every i in 0..j {
      if key(items[i]) == key(items[j]) {
        every k in i..j { key(items[k]) == key(items[j]) }
      }
    }
  }
}

// A run has every item with its key, and no others.
pub proof fn run_is_whole<T: Exact, K: Key>(items: [T], key: fn(T) -> K, number: Int) {
  spec chunks = items.chunks_by(key)

  require is_grouped(items, key) and 0 <= number < chunks.size

  spec start = chunks[..number].sum(run => run.size)
  spec end = start + chunks[number].size
  claim 0 <= start < end <= items.size and identical(chunks[number], items[start..end])
  claim every i in 0..items.size { (key(items[i]) == key(items[start])) == (start <= i < end) }

  decreases number

  first = chunks[0].size
  prove identical(chunks[0], items[..first])
    and identical(chunks[1..], items[first..].chunks_by(key))
  prove first == items.size or key(items[first]) != key(items[0])
  prove every i in 0..items.size { (key(items[i]) == key(items[0])) == (i < first) }
  if number > 0 { run_is_whole(items[first..], key, number - 1) }
}

pub proof fn runs_cover<T: Exact, K: Key>(items: [T], key: fn(T) -> K) {
  claim items.chunks_by(key).sum(run => run.size) == items.size
}
