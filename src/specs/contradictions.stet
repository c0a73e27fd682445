// Which targets can be met, and when each contradiction is real. Only claims use this.
part of contradictions

pub spec fn is_consistent(cohort: Cohort, min_price: Int) -> Bool {
  steps_shrink(cohort)
    and (every day in cohort.days {
      is_consistent_day(day, cohort.installs, min_price) and fits_payers(day, cohort)
    })
    and if cohort.payers is some(payers) {
      payers <= cohort.installs and payers <= cohort.days.sum(day => day.payers)
    }
}

pub spec fn steps_shrink(cohort: Cohort) -> Bool {
  every i, step in cohort.steps {
    step.players <= if i == 0 { cohort.installs } else { cohort.steps[i - 1].players }
  }
}

pub spec fn is_consistent_day(day: Day, installs: Int, min_price: Int) -> Bool {
  day.payers <= day.players <= installs
    and (day.age > 0 or day.players == installs)
    and day.payers * min_price <= day.cents
    and (day.payers > 0 or day.cents == 0)
}

spec fn fits_payers(day: Day, cohort: Cohort) -> Bool {
  if cohort.payers is some(payers) { day.payers <= payers }
}

// All the installs, and all the returning players from D1 on. A stated D0 may be wrong.
spec fn most_late_uploads(stated: Targets) -> Int {
  stated.cohorts.sum(cohort => cohort.installs)
    + stated.cohorts.sum(cohort => cohort.days.filter(day => day.age >= 1).sum(day => day.players))
}

spec fn noise_fits(stated: Targets) -> Bool {
  (stated.noise.duplicates == 0 or stated.cohorts.sum(cohort => cohort.installs) > 0)
    and stated.noise.late_uploads <= most_late_uploads(stated)
}

pub spec fn can_be_met(stated: Targets) -> Bool {
  noise_fits(stated) and every cohort in stated.cohorts { is_consistent(cohort, stated.min_price) }
}

// The figures that the contradiction names do disagree, whatever the other figures are.
spec fn is_real(contradiction: Contradiction, stated: Targets) -> Bool {
  match contradiction {
    :in_cohort(i, conflict) =>
      i < stated.cohorts.size and is_real_conflict(conflict, stated.cohorts[i], stated.min_price)
    :nothing_to_duplicate => stated.noise.duplicates > 0
      and every cohort in stated.cohorts { cohort.installs == 0 }
    :too_many_late_uploads => stated.noise.late_uploads > most_late_uploads(stated)
  }
}

spec fn is_real_conflict(conflict: Conflict, cohort: Cohort, min_price: Int) -> Bool {
  match conflict {
    :step_grows(i) => i < cohort.steps.size
      and cohort.steps[i].players
        > if i == 0 { cohort.installs } else { cohort.steps[i - 1].players }
    :on_day(i, on_day) =>
      i < cohort.days.size and is_real_on(cohort.days[i], on_day, cohort, min_price)
    :payers_above_installs => cohort.payers is some(payers) and payers > cohort.installs
    :payers_above_daily_sum =>
      cohort.payers is some(payers) and payers > cohort.days.sum(day => day.payers)
  }
}

spec fn is_real_on(day: Day, conflict: DayConflict, cohort: Cohort, min_price: Int) -> Bool {
  match conflict {
    :install_day_differs => day.age == 0 and day.players != cohort.installs
    :players_above_installs => day.age > 0 and day.players > cohort.installs
    :payers_above_players => day.payers > day.players
    :payers_above_cohort => not fits_payers(day, cohort)
    :too_few_cents => day.payers * min_price > day.cents
    :cents_without_payers => day.payers == 0 and day.cents > 0
  }
}
