// Counting a roster's fewest events player by player gives the same as by steps and days.
part of roster

pub proof fn adds_up_to_size(roster: Roster, cohort: Cohort) {
  require meets(roster, cohort)
  claim cohort.installs + roster.steps.sum() + roster.visits.sum(own => fewest_events(own))
    == cohort_size(cohort)

  steps_add_up(roster.steps, cohort.steps)
  days_add_up(roster.visits, cohort, cohort.days.size)
}

proof fn steps_add_up(steps: [Size], stated: [Step]) {
  require every i, step in stated { steps.count(reached => reached > i) == step.players }
  claim steps.sum(reached => min(reached, stated.size)) == stated.sum(step => step.players)

  if stated.size > 0 { steps_add_up(steps, stated[..stated.size - 1]) }
}

// Counts just the visits that fall on these days.
spec fn fewest_on(own: [Visit], cohort: Cohort, days: [Day]) -> Int {
  own.sum(visit => {
    is_counted = any day in days { visit.day == falls_on(cohort, day) }
    if is_counted { fewest_actions(visit.cents) } else { 0 }
  })
}

proof fn days_add_up(visits: [List<Visit>], cohort: Cohort, count: Int) {
  require are_drawn(visits, cohort, cohort.days) and 0 <= count <= cohort.days.size

  spec days = cohort.days[..count]
  claim visits.sum(own => fewest_on(own, cohort, days))
    == 2 * days.sum(day => day.players) + days.sum(day => day.payers)

  if count > 0 {
    days_add_up(visits, cohort, count - 1)
    date = falls_on(cohort, days[count - 1])
    prove every own in visits {
      fewest_on(own, cohort, days)
        == fewest_on(own, cohort, cohort.days[..count - 1])
          + 2 * Int(comes_on(own, date))
          + Int(planned_cents(own, date) > 0)
    } by {
      one_day_adds(own, cohort, count - 1)
    }
  }
}

proof fn one_day_adds(own: [Visit], cohort: Cohort, i: Int) {
  require 0 <= i < cohort.days.size and every j in 1..own.size { own[j - 1].day < own[j].day }

  spec date = falls_on(cohort, cohort.days[i])
  claim fewest_on(own, cohort, cohort.days[..i + 1])
    == fewest_on(own, cohort, cohort.days[..i])
      + 2 * Int(comes_on(own, date))
      + Int(planned_cents(own, date) > 0)

  if own.size > 0 { one_day_adds(own[..own.size - 1], cohort, i) }
}
