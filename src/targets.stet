// The figures that an analyst states. They may still contradict each other.
import time

// A player's id is made from a 32-bit position in the cohort, which is more than memory can hold.
pub type Count = Int where 0 <= it <= 4_294_967_295
pub type Cents = Int where it >= 0
pub type Price = Int where it >= 1  // in cents
pub type DaysLate = Int where it >= 1

pub data Targets {
  seed: Int,
  step_names: List<Text>,
  cohorts: List<Cohort>,
  min_price: Price,  // No purchase is for less.
  noise: Noise,
}
  where every i in 1..cohorts.size {
    cohorts[i - 1].date.day_number() < cohorts[i].date.day_number()
  }

pub data Noise { duplicates: Count, late_uploads: Count, max_days_late: DaysLate }

// The players who install on one date.
pub data Cohort {
  date: time.Date,
  installs: Count,
  steps: List<Step>,
  days: List<Day>,  // Nobody plays on a day that isn't here.
  payers: Count?,   // How many different players ever pay, if that's stated.
} where days.size > 0, days[0].age == 0, every i in 1..days.size { days[i - 1].age < days[i].age }

pub data Step { name: Text, players: Count }

// What a cohort does `age` days after its install date.
pub data Day { age: Size, players: Count, payers: Count = 0, cents: Cents = 0 }

pub spec fn falls_on(cohort: Cohort, day: Day) -> Int { cohort.date.day_number() + day.age }

pub fn Targets.players(self) -> Int { @cohorts.sum(cohort => cohort.installs) }

pub fn Targets.cents(self) -> Int { @cohorts.sum(cohort => cohort.days.sum(day => day.cents)) }

// Counts each player once for every day on which they play. Everyone plays on D0, whatever is
// stated for it.
pub fn Targets.days_played(self) -> Int {
  @players() + @cohorts.sum(cohort => cohort.days[1..].sum(day => day.players))
}
