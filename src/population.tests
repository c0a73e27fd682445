import ./samples { Person }

test "no two players share an id, even across cohorts" (people: List<Person>, seed: Int) {
  var ids = Set<u64>()
  for date in ["0000-01-01", "1970-01-01", "1970-01-02", "9999-12-01"] {
    for life in invent(seed, samples.cohort_of(people, date, true), min_price: 1) {
      ids.add(life[0].player)
    }
  }

  expect ids.size == 4 * people.size
}

test "the seed decides the events" (person: Person, seed: u32) {
  cohort = samples.cohort_of([person], "2027-01-04", true)
  expect invent(seed, cohort, min_price: 1) == invent(seed, cohort, min_price: 1)
  expect invent(seed, cohort, min_price: 1) != invent(Int(seed) + 1, cohort, min_price: 1)
}
