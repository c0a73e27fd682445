// Makes targets that can be met, by counting a generated population in the plainest way.
import time
import ./targets { Cohort, Day, Step }

const step_count = 3
const day_count = 4

pub type Steps = Int where 0 <= it <= step_count
pub type Activity = away | plays | pays(u16)
pub data Person { steps: Steps, days: [Activity; day_count] }

pub fn Activity.cents(self) -> Int {
  if self is :pays(cents) { cents } else { 0 }
}

pub fn date(text: Str) -> time.Date { time.Date.parse(text) else panic("that's a date") }

pub fn cohort_of(people: [Person], installed: Str, states_payers: Bool) -> Cohort {
  steps = List.filled_by(step_count, i => {
    Step { name: "step{i}", players: people.count(person => person.steps > i) }
  })

  days = List.filled_by(day_count, age => Day {
    age,
    players: people.count(person => age == 0 or person.days[age] is not :away),
    payers: people.count(person => person.days[age].cents() > 0),
    cents: people.sum(person => person.days[age].cents()),
  })

  payers = people.count(person => person.days.any(day => day.cents() > 0))
  Cohort {
    date: date(installed),
    installs: people.size,
    steps,
    days,
    payers: if states_payers { payers } else { none },
  }
}
