// Finds the targets that no players could meet.
import ./targets { Cohort, Day, Targets }

pub data Contradictory { messages: List<Text> }

// A contradiction within one cohort. It holds the position of the step or the day that's at fault.
type Conflict =
  | step_grows(Size)
  | on_day(Size, DayConflict)
  | payers_above_installs
  | payers_above_daily_sum

type DayConflict =
  | install_day_differs
  | players_above_installs
  | payers_above_players
  | payers_above_cohort
  | payers_without_cents
  | cents_without_payers

pub spec fn is_consistent(cohort: Cohort) -> Bool {
  (every i, step in cohort.steps {
    step.players <= if i == 0 { cohort.installs } else { cohort.steps[i - 1].players }
  })
    and (every day in cohort.days {
      is_consistent_day(day, cohort.installs) and fits_payers(day, cohort)
    })
    and if cohort.payers is some(payers) {
      payers <= cohort.installs and payers <= cohort.days.sum(day => day.payers)
    }
}

pub spec fn is_consistent_day(day: Day, installs: Int) -> Bool {
  day.payers <= day.players <= installs
    and (day.age > 0 or day.players == installs)
    and day.payers <= day.cents
    and (day.payers > 0 or day.cents == 0)
}

spec fn fits_payers(day: Day, cohort: Cohort) -> Bool {
  if cohort.payers is some(payers) { day.payers <= payers }
}

spec fn noise_fits(stated: Targets) -> Bool {
  (stated.noise.duplicates == 0 or stated.cohorts.sum(cohort => cohort.installs) > 0)
    and stated.noise.late_uploads
      <= stated.cohorts.sum(cohort => cohort.days.sum(day => day.players))
}

// Fails with every contradiction, so that the analyst can mend them all at once.
pub fn refuse_any(stated: Targets) {
  claim succeeds
    == (noise_fits(stated) and every cohort in stated.cohorts { is_consistent(cohort) })

  var messages = List<Text>()
  for cohort in stated.cohorts {
    messages.append(conflicts(cohort).map(conflict => describe(cohort, conflict)))
  }

  messages.append(noise_messages(stated))
  if not messages.is_empty() { fail Contradictory { messages } }
}

fn conflicts(cohort: Cohort) -> List<Conflict> {
  claim result.is_empty() == is_consistent(cohort)

  var found = List<Conflict>()
  for i, step in cohort.steps {
    available = if i == 0 { cohort.installs } else { cohort.steps[i - 1].players }
    if step.players > available { found.push(:step_grows(i)) }
  }

  for i, day in cohort.days {
    found.append(day_conflicts(cohort, day).map(conflict => Conflict.on_day(i, conflict)))
  }

  if cohort.payers is some(payers) {
    if payers > cohort.installs { found.push(:payers_above_installs) }
    if payers > cohort.days.sum(day => day.payers) { found.push(:payers_above_daily_sum) }
  }

  found
}

fn day_conflicts(cohort: Cohort, day: Day) -> List<DayConflict> {
  claim result.is_empty() == (is_consistent_day(day, cohort.installs) and fits_payers(day, cohort))

  var found = List<DayConflict>()
  if day.age == 0 and day.players != cohort.installs { found.push(:install_day_differs) }
  if day.age > 0 and day.players > cohort.installs { found.push(:players_above_installs) }
  if day.payers > day.players { found.push(:payers_above_players) }
  if cohort.payers is some(payers) and day.payers > payers { found.push(:payers_above_cohort) }
  if day.payers > day.cents { found.push(:payers_without_cents) }
  if day.payers == 0 and day.cents > 0 { found.push(:cents_without_payers) }
  found
}

// Names the figures on both sides of a conflict, as they're spelled in the targets file.
fn describe(cohort: Cohort, conflict: Conflict) -> Text {
  installs = "installs ({cohort.installs})"
  reason = match conflict {
    :step_grows(0) => "{step_figure(cohort, 0)} is more than {installs}"
    :step_grows(i) =>
      "{step_figure(cohort, i)} is more than the step before it, {step_figure(cohort, i - 1)}"
    :on_day(i, day_conflict) => describe_day(cohort, cohort.days[i], day_conflict)
    :payers_above_installs => "{payers_figure(cohort)} is more than {installs}"
    :payers_above_daily_sum => {
      daily_sum = cohort.days.sum(day => day.payers)
      "{payers_figure(cohort)} is more than all the payers under spending ({daily_sum})"
    }
  }

  "cohorts.{cohort.date}: {reason}"
}

fn describe_day(cohort: Cohort, day: Day, conflict: DayConflict) -> Text {
  installs = "installs ({cohort.installs})"
  returning = "returning.D{day.age} ({day.players})"
  payers = "spending.D{day.age}.payers ({day.payers})"
  cents = "spending.D{day.age}.cents ({day.cents})"
  match conflict {
    :install_day_differs => "{returning} differs from {installs}, but installing counts as playing"
    :players_above_installs => "{returning} is more than {installs}"
    :payers_above_players => {
      players = if day.age == 0 and day.players == cohort.installs { installs } else { returning }
      "{payers} is more than {players}, but only those who play can pay"
    }
    :payers_above_cohort => "{payers} is more than the whole cohort's {payers_figure(cohort)}"
    :payers_without_cents => "{payers} is more than {cents}, but a payer spends at least a cent"
    :cents_without_payers => "{cents} can't be spent by {payers}"
  }
}

fn step_figure(cohort: Cohort, i: Size) -> Text {
  "tutorial.{cohort.steps[i].name} ({cohort.steps[i].players})"
}

fn payers_figure(cohort: Cohort) -> Text {
  payers = cohort.payers else panic("a figure that isn't stated can't conflict")
  "payers ({payers})"
}

fn noise_messages(stated: Targets) -> List<Text> {
  noise = stated.noise
  days_played = stated.days_played()
  var messages = List<Text>()
  if noise.duplicates > 0 and stated.players() == 0 {
    messages.push("duplicates ({noise.duplicates}) has nothing to copy, as there are no installs")
  }

  if noise.late_uploads > days_played {
    messages.push(
      "late_uploads ({noise.late_uploads}) is more than all installs and returning players "
        + "({days_played}), but each takes one player's day"
    )
  }

  messages
}
