// Puts each contradiction into words.
part of contradictions

// This sums up the `messages`, which are printed before it.
pub Contradictory is Shown {
  fn text(self) -> Text {
    "the targets have {@messages.size.with_noun("contradiction", "contradictions")}"
  }
}

// Names the figures on both sides of a contradiction, as they're spelled in the targets file.
fn describe(stated: Targets, contradiction: Contradiction) -> Text {
  match contradiction {
    :in_cohort(i, conflict) => describe_conflict(stated.cohorts[i], conflict, stated.min_price)
    :nothing_to_duplicate =>
      "duplicates ({stated.noise.duplicates}) has nothing to copy, as there are no installs"
    :too_many_late_uploads =>
      "late_uploads ({stated.noise.late_uploads}) is more than all installs and returning players "
        + "({stated.days_played()}), but each takes one player's day"
  }
}

fn describe_conflict(cohort: Cohort, conflict: Conflict, min_price: Price) -> Text {
  installs = "installs ({cohort.installs})"
  reason = match conflict {
    :step_grows(0) => "{step_figure(cohort, 0)} is more than {installs}"
    :step_grows(i) =>
      "{step_figure(cohort, i)} is more than the step before it, {step_figure(cohort, i - 1)}"
    :on_day(i, day_conflict) => describe_day(cohort, cohort.days[i], day_conflict, min_price)
    :payers_above_installs => "{payers_figure(cohort)} is more than {installs}"
    :payers_above_daily_sum => {
      daily_sum = cohort.days.sum(day => day.payers)
      "{payers_figure(cohort)} is more than all the payers under spending ({daily_sum})"
    }
  }

  "cohorts.{cohort.date}: {reason}"
}

fn describe_day(cohort: Cohort, day: Day, conflict: DayConflict, min_price: Price) -> Text {
  installs = "installs ({cohort.installs})"
  returning = "returning.D{day.age} ({day.players})"
  payers = "spending.D{day.age}.payers ({day.payers})"
  cents = "spending.D{day.age}.cents ({day.cents})"
  match conflict {
    :install_day_differs => "{returning} differs from {installs}, but installing counts as playing"
    :players_above_installs => "{returning} is more than {installs}"
    :payers_above_players => {
      players = if day.age == 0 and day.players == cohort.installs { installs } else { returning }
      "{payers} is more than {players}, but only those who play can pay"
    }
    :payers_above_cohort => "{payers} is more than the whole cohort's {payers_figure(cohort)}"
    // A price of 1 is the default, so the targets may have no `min_purchase_cents` to point to.
    :too_few_cents if min_price == 1 =>
      "{payers} is more than {cents}, but a payer spends at least a cent"
    :too_few_cents =>
      "{cents} is too little for {payers}, as each spends at least min_purchase_cents ({min_price})"
    :cents_without_payers => "{cents} can't be spent by {payers}"
  }
}

fn step_figure(cohort: Cohort, i: Size) -> Text {
  "tutorial.{cohort.steps[i].name} ({cohort.steps[i].players})"
}

fn payers_figure(cohort: Cohort) -> Text {
  payers = cohort.payers else panic("a figure that isn't stated can't conflict")
  "payers ({payers})"
}
