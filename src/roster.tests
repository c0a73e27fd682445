import random
import ./samples { Person }

test "a roster adds up to the figures of any population" (
  people: List<Person>,
  states_payers: Bool,
  seed: Int,
) {
  cohort = samples.cohort_of(people, "2027-01-04", states_payers)
  var rng = random.new(seed)

  // Any price up to the least that anyone spends in a day can be met.
  spent = people.flat_map(person => person.days.map(day => day.cents())).filter(cents => cents > 0)
  min_price = each(1, spent.min() else Int.max_value())
  roster = draw(edit rng, cohort, min_price)

  for i, step in cohort.steps {
    expect roster.steps.count(reached => reached > i) == step.players
  }

  for age, day in cohort.days {
    date = cohort.date.day_number() + age
    today = roster.visits.filter_map(own => own.first_where(visit => visit.day == date)?.cents)
    expect today.all(cents => cents == 0 or cents >= min_price)
    payers = today.count(cents => cents > 0)
    expect Day { age, players: today.size, payers, cents: today.sum() } == day
  }

  payers = roster.visits.count(own => own.any(visit => visit.cents > 0))
  if states_payers { expect cohort.payers == payers }
}

test "first-time payers are spread over the days" {
  expect first_time_payers(10, paid_before: 0, goal: 20, places_left: 30) == 10
  expect first_time_payers(10, paid_before: 10, goal: 20, places_left: 20) == 5
  expect first_time_payers(10, paid_before: 15, goal: 20, places_left: 10) == 5
}
