// Lists whose items are already gathered by some key, so that `chunks_by` finds each group whole.
// Only claims use this.

// Nothing else comes between two items that have the same key.
pub spec fn is_grouped<T: Exact, K: Key>(items: [T], key: fn(T) -> K) -> Bool {
  every j in 0..items.size {
    every i in 0..j {
      if key(items[i]) == key(items[j]) {
        every k in i..j { key(items[k]) == key(items[j]) }
      }
    }
  }
}
