// Values that several modules' tests share.
import time
import ./deliveries { Delivery, Label }
import ./events { Action, Event, ms_per_day }
import ./targets { Cohort, Day, Step }

const step_count = 3
const day_count = 4

pub type Steps = Int where 0 <= it <= step_count
pub type Activity = away | plays | pays(u16)
pub data Person { steps: Steps, days: [Activity; day_count] }

pub fn Activity.cents(self) -> Int {
  if self is :pays(cents) { cents } else { 0 }
}

pub fn date(text: Str) -> time.Date { time.Date.parse(text) else panic("that's a date") }

// Makes targets that can be met, by counting a generated population in the plainest way.
pub fn cohort_of(people: [Person], installed: Str, states_payers: Bool) -> Cohort {
  steps = List.filled_by(step_count, i => {
    Step { name: "step{i}", players: people.count(person => person.steps > i) }
  })

  days = List.filled_by(day_count, age => Day {
    age,
    players: people.count(person => age == 0 or person.days[age] is not :away),
    payers: people.count(person => person.days[age].cents() > 0),
    cents: people.sum(person => person.days[age].cents()),
  })

  payers = people.count(person => person.days.any(day => day.cents() > 0))
  Cohort {
    date: date(installed),
    installs: people.size,
    steps,
    days,
    payers: if states_payers { payers } else { none },
  }
}

// A line for an event that occurs on one day and arrives on another, or the same. The event's
// number is also its time of day, in milliseconds.
pub fn sent(
  player: u64,
  action: Action,
  day: Int,
  arrives: Int,
  label: Label = :on_time,
  number: Size = 1,
) -> Delivery {
  at = Moment.from_ms(day * ms_per_day + number)
  event = Event { player, number, session: 1, at, action }
  Delivery { event, received: Moment.from_ms(arrives * ms_per_day + 100), label }
}
