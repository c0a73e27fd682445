import random
import ./samples { Person }

test "a roster adds up to the figures of any population" (
  people: List<Person>,
  states_payers: Bool,
  seed: Int,
) {
  cohort = samples.cohort_of(people, "2027-01-04", states_payers)
  var rng = random.new(seed)
  roster = draw(edit rng, cohort)

  expect roster.reached.map(group => headcount(group))
    == cohort.steps.map(step => Int(step.players))
  for i, day in roster.days {
    payers = day.cents.count(cents => cents > 0)
    expect Day { age: i, players: headcount(day.plays), payers, cents: day.cents.sum() }
      == cohort.days[i]
  }

  paid = List.filled_by(people.size, player => roster.days.any(day => day.cents[player] > 0))
  if states_payers { expect cohort.payers == headcount(paid) }
}

test "first-time payers are spread over the days" {
  expect first_time_payers(10, paid_before: 0, goal: 20, places_left: 30) == 10
  expect first_time_payers(10, paid_before: 10, goal: 20, places_left: 20) == 5
  expect first_time_payers(10, paid_before: 15, goal: 20, places_left: 10) == 5
}
