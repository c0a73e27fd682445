// Reads the analyst's JSON file. It refuses what can't be understood, and leaves figures that
// disagree with each other just as they were stated.
import json { Json }
import time
import ./targets { Cents, Cohort, Count, Day, DaysLate, Noise, Price, Step, Targets }

pub data Malformed { message: Text }

pub Malformed is Shown {
  fn text(self) -> Text { @message }
}

data StatedTargets is Json {
  seed: Int = 1,
  tutorial_steps: StepNames = [],
  cohorts: Map<time.Date, StatedCohort>,
  min_purchase_cents: Price = 1,
  duplicates: Count = 0,
  late_uploads: Count = 0,
  max_days_late: DaysLate = 3,
}

data StatedCohort {
  installs: Count,
  returning: Map<DayName, Count> = Map(),
  tutorial: Map<Text, Count> = Map(),
  spending: Map<DayName, Spending> = Map(),
  payers: Count?,
}

data Spending { payers: Count, cents: Cents }

type StepName = Text where not it.is_blank(), "can't be blank"

// A player may pass every step in one day, and each event takes a millisecond of its own.
type StepNames = List<StepName> where it.size <= 86_000_000

// A day since install, such as D7.
data DayName { age: Size }

DayName is Shown {
  fn text(self) -> Text { "D{@age}" }
}

DayName is FromText {
  misfit = "must be a day since install, such as D0 or D7"

  fn read(text: Str) -> DayName? {
    digits = try text.strip_prefix("D")
    name = DayName { age: try Size.of(try digits.to_int()) }

    // With a second spelling, such as D07, one day could be stated twice.
    if name.text() == text { name } else { none }
  }
}

pub fn parse(source: Str) -> Targets uses nothing {
  stated = json.decode_strict<StatedTargets>(source) catch e { fail json_mistake(e) }

  var names = Set<Text>()
  for name in stated.tutorial_steps {
    if names.has(name) {
      fail Malformed { message: "tutorial_steps lists {name} twice" }
    }

    names.add(name)
  }

  var cohorts = stated.cohorts.map((date, cohort) => resolve_cohort(date, cohort, names))
  cohorts.sort_by(cohort => cohort.date)
  check_calendar(cohorts, stated.max_days_late)
  check_total_cents(cohorts)

  StatedTargets { seed, duplicates, late_uploads, max_days_late, .. } = stated
  noise = Noise { duplicates, late_uploads, max_days_late }
  Targets { seed, step_names: names.keys(), cohorts, min_price: stated.min_purchase_cents, noise }
}

fn json_mistake(mistake: json.Error) -> Malformed {
  subject = if mistake.path.is_empty() { "" } else { "{mistake.path}: " }
  Malformed { message: "{subject}{mistake.reason}" }
}

fn resolve_cohort(date: time.Date, stated: StatedCohort, step_names: Set<Text>) -> Cohort {
  for name, _ in stated.tutorial {
    if not step_names.has(name) {
      fail Malformed { message: "cohorts.{date}.tutorial.{name}: isn't one of tutorial_steps" }
    }
  }

  steps = step_names.map(name => {
    players = stated.tutorial.get(name)
      else fail Malformed { message: "cohorts.{date}.tutorial.{name}: is needed" }
    Step { name, players }
  })

  Cohort { date, installs: stated.installs, steps, days: stated.days(), payers: stated.payers }
}

// Lists the install day, and each day that `returning` or `spending` mentions.
fn StatedCohort.days(self) -> List<Day> {
  var names = Set.of([DayName { age: 0 }])
  names.extend(@returning.keys())
  names.extend(@spending.keys())

  names.keys().sorted_by(name => name.age).map(name => {
    players: Count = @returning.get(name) else if name.age == 0 { @installs } else { 0 }
    spent = @spending.get(name) else Spending { payers: 0, cents: 0 }
    Day { age: name.age, players, payers: spent.payers, cents: spent.cents }
  })
}

fn check_calendar(cohorts: [Cohort], max_days_late: DaysLate) {
  for cohort in cohorts {
    last_age = cohort.days[cohort.days.size - 1].age
    if cohort.date.plus_days(last_age)?.plus_days(max_days_late) is none {
      fail Malformed {
        message: "D{last_age} of cohorts.{cohort.date}, plus max_days_late, is after the year 9999",
      }
    }
  }
}

// Every sum of cents in the tables is part of this total, so none of them can overflow.
fn check_total_cents(cohorts: [Cohort]) {
  var total = 0
  for cohort in cohorts {
    for day in cohort.days {
      total = total.checked_add(day.cents)
        else fail Malformed { message: "the cents add up to more than {Int.max_value()}" }
    }
  }
}
