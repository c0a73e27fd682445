// Finds the targets that no players could meet.
import ./targets { Cohort, Day, Price, Targets }

pub data Contradictory { messages: List<Text> }

type Contradiction =
  | in_cohort(Size, Conflict)  // This holds the cohort's position.
  | nothing_to_duplicate
  | too_many_late_uploads

// A contradiction within one cohort. It holds the position of the step or the day that's at fault.
type Conflict =
  | step_grows(Size)
  | on_day(Size, DayConflict)
  | payers_above_installs
  | payers_above_daily_sum

type DayConflict =
  | install_day_differs
  | players_above_installs
  | payers_above_players
  | payers_above_cohort
  | payers_without_cents
  | cents_without_payers

pub spec fn is_consistent(cohort: Cohort, min_price: Int) -> Bool {
  steps_shrink(cohort)
    and (every day in cohort.days {
      is_consistent_day(day, cohort.installs, min_price) and fits_payers(day, cohort)
    })
    and if cohort.payers is some(payers) {
      payers <= cohort.installs and payers <= cohort.days.sum(day => day.payers)
    }
}

pub spec fn steps_shrink(cohort: Cohort) -> Bool {
  every i, step in cohort.steps {
    step.players <= if i == 0 { cohort.installs } else { cohort.steps[i - 1].players }
  }
}

pub spec fn is_consistent_day(day: Day, installs: Int, min_price: Int) -> Bool {
  day.payers <= day.players <= installs
    and (day.age > 0 or day.players == installs)
    and day.payers * min_price <= day.cents
    and (day.payers > 0 or day.cents == 0)
}

spec fn fits_payers(day: Day, cohort: Cohort) -> Bool {
  if cohort.payers is some(payers) { day.payers <= payers }
}

// All the installs, and all the returning players from D1 on. A stated D0 may be wrong.
spec fn most_late_uploads(stated: Targets) -> Int {
  stated.cohorts.sum(cohort => cohort.installs)
    + stated.cohorts.sum(cohort => cohort.days.filter(day => day.age >= 1).sum(day => day.players))
}

// Only a cohort's first day is D0.
proof fn days_played_are_the_limit(stated: Targets) {
  claim stated.days_played() == most_late_uploads(stated)

  prove every cohort in stated.cohorts {
    cohort.days.filter(day => day.age >= 1) == cohort.days[1..]
  }
}

spec fn noise_fits(stated: Targets) -> Bool {
  (stated.noise.duplicates == 0 or stated.cohorts.sum(cohort => cohort.installs) > 0)
    and stated.noise.late_uploads <= most_late_uploads(stated)
}

pub spec fn can_be_met(stated: Targets) -> Bool {
  noise_fits(stated) and every cohort in stated.cohorts { is_consistent(cohort, stated.min_price) }
}

// The figures that the contradiction names do disagree, whatever the other figures are.
spec fn is_real(contradiction: Contradiction, stated: Targets) -> Bool {
  match contradiction {
    :in_cohort(i, conflict) =>
      i < stated.cohorts.size and is_real_conflict(conflict, stated.cohorts[i], stated.min_price)
    :nothing_to_duplicate => stated.noise.duplicates > 0
      and every cohort in stated.cohorts { cohort.installs == 0 }
    :too_many_late_uploads => stated.noise.late_uploads > most_late_uploads(stated)
  }
}

spec fn is_real_conflict(conflict: Conflict, cohort: Cohort, min_price: Int) -> Bool {
  match conflict {
    :step_grows(i) => i < cohort.steps.size
      and cohort.steps[i].players
        > if i == 0 { cohort.installs } else { cohort.steps[i - 1].players }
    :on_day(i, on_day) =>
      i < cohort.days.size and is_real_on(cohort.days[i], on_day, cohort, min_price)
    :payers_above_installs => cohort.payers is some(payers) and payers > cohort.installs
    :payers_above_daily_sum =>
      cohort.payers is some(payers) and payers > cohort.days.sum(day => day.payers)
  }
}

spec fn is_real_on(day: Day, conflict: DayConflict, cohort: Cohort, min_price: Int) -> Bool {
  match conflict {
    :install_day_differs => day.age == 0 and day.players != cohort.installs
    :players_above_installs => day.age > 0 and day.players > cohort.installs
    :payers_above_players => day.payers > day.players
    :payers_above_cohort => not fits_payers(day, cohort)
    :payers_without_cents => day.payers * min_price > day.cents
    :cents_without_payers => day.payers == 0 and day.cents > 0
  }
}

// Fails with every contradiction, so that the analyst can mend them all at once.
pub fn refuse_any(stated: Targets) {
  claim succeeds == can_be_met(stated)
  claim if fails Contradictory { messages } {
    messages == find_all(stated).map(found => describe(stated, found))
  }

  messages = find_all(stated).map(found => describe(stated, found))
  if not messages.is_empty() { fail Contradictory { messages } }
}

fn find_all(stated: Targets) -> List<Contradiction> {
  claim result.is_empty() == can_be_met(stated)

  // Each real contradiction is listed once, and nothing else is.
  claim every each: Contradiction { result.has(each) == is_real(each, stated) }
  claim result.all_distinct(each => each)

  // Whatever else is mistyped, nobody is told to lower late uploads that the installs alone cover.
  claim if result.has(:too_many_late_uploads) { stated.noise.late_uploads > stated.players() }

  var found = List<Contradiction>()
  for i, cohort in stated.cohorts {
    invariant found.is_empty()
      == every past in stated.cohorts[..i] { is_consistent(past, stated.min_price) }
    invariant every each in found {
      each is :in_cohort(at, _) and at < i and is_real(each, stated)
    }

    invariant every each: Contradiction {
      if each is :in_cohort(at, _) and at < i and is_real(each, stated) { found.has(each) }
    }

    invariant found.all_distinct(each => each)

    in_cohort = conflicts(cohort, stated.min_price)
    found.append(in_cohort.map(conflict => Contradiction.in_cohort(i, conflict)))
  }

  if stated.noise.duplicates > 0 and stated.players() == 0 { found.push(:nothing_to_duplicate) }
  proof days_played_are_the_limit(stated)
  if stated.noise.late_uploads > stated.days_played() { found.push(:too_many_late_uploads) }
  found
}

fn conflicts(cohort: Cohort, min_price: Price) -> List<Conflict> {
  claim result.is_empty() == is_consistent(cohort, min_price)
  claim every each: Conflict {
    result.has(each) == is_real_conflict(each, cohort, min_price)
  }

  claim result.all_distinct(each => each)

  var found = List<Conflict>()
  for i, step in cohort.steps {
    invariant every each in found {
      each is :step_grows(at) and at < i and is_real_conflict(each, cohort, min_price)
    }

    invariant every at in 0..i {
      if is_real_conflict(:step_grows(at), cohort, min_price) { found.has(:step_grows(at)) }
    }

    invariant found.all_distinct(each => each)

    available = if i == 0 { cohort.installs } else { cohort.steps[i - 1].players }
    if step.players > available { found.push(:step_grows(i)) }
  }

  for i, day in cohort.days {
    invariant every each in found {
      (each is :step_grows(_) or (each is :on_day(at, _) and at < i))
        and is_real_conflict(each, cohort, min_price)
    }

    invariant every at in 0..cohort.steps.size {
      if is_real_conflict(:step_grows(at), cohort, min_price) { found.has(:step_grows(at)) }
    }

    invariant every each: Conflict {
      if each is :on_day(at, _) and at < i and is_real_conflict(each, cohort, min_price) {
        found.has(each)
      }
    }

    invariant found.is_empty()
      == (steps_shrink(cohort) and every past in cohort.days[..i] {
        is_consistent_day(past, cohort.installs, min_price) and fits_payers(past, cohort)
      })

    invariant found.all_distinct(each => each)

    found.append(
      day_conflicts(cohort, day, min_price).map(conflict => Conflict.on_day(i, conflict))
    )
  }

  if cohort.payers is some(payers) {
    if payers > cohort.installs { found.push(:payers_above_installs) }
    if payers > cohort.days.sum(day => day.payers) { found.push(:payers_above_daily_sum) }
  }

  found
}

fn day_conflicts(cohort: Cohort, day: Day, min_price: Price) -> List<DayConflict> {
  claim result.is_empty()
    == (is_consistent_day(day, cohort.installs, min_price) and fits_payers(day, cohort))
  claim every each: DayConflict { result.has(each) == is_real_on(day, each, cohort, min_price) }
  claim result.all_distinct(each => each)

  var found = List<DayConflict>()
  if day.age == 0 and day.players != cohort.installs { found.push(:install_day_differs) }
  if day.age > 0 and day.players > cohort.installs { found.push(:players_above_installs) }
  if day.payers > day.players { found.push(:payers_above_players) }
  if cohort.payers is some(payers) and day.payers > payers { found.push(:payers_above_cohort) }

  // This divides, since the payers times the price may not fit in an Int.
  if day.payers > day.cents / min_price { found.push(:payers_without_cents) }
  if day.payers == 0 and day.cents > 0 { found.push(:cents_without_payers) }
  found
}

// Names the figures on both sides of a contradiction, as they're spelled in the targets file.
fn describe(stated: Targets, contradiction: Contradiction) -> Text {
  match contradiction {
    :in_cohort(i, conflict) => describe_conflict(stated.cohorts[i], conflict, stated.min_price)
    :nothing_to_duplicate =>
      "duplicates ({stated.noise.duplicates}) has nothing to copy, as there are no installs"
    :too_many_late_uploads =>
      "late_uploads ({stated.noise.late_uploads}) is more than all installs and returning players "
        + "({stated.days_played()}), but each takes one player's day"
  }
}

fn describe_conflict(cohort: Cohort, conflict: Conflict, min_price: Price) -> Text {
  installs = "installs ({cohort.installs})"
  reason = match conflict {
    :step_grows(0) => "{step_figure(cohort, 0)} is more than {installs}"
    :step_grows(i) =>
      "{step_figure(cohort, i)} is more than the step before it, {step_figure(cohort, i - 1)}"
    :on_day(i, day_conflict) => describe_day(cohort, cohort.days[i], day_conflict, min_price)
    :payers_above_installs => "{payers_figure(cohort)} is more than {installs}"
    :payers_above_daily_sum => {
      daily_sum = cohort.days.sum(day => day.payers)
      "{payers_figure(cohort)} is more than all the payers under spending ({daily_sum})"
    }
  }

  "cohorts.{cohort.date}: {reason}"
}

fn describe_day(cohort: Cohort, day: Day, conflict: DayConflict, min_price: Price) -> Text {
  installs = "installs ({cohort.installs})"
  returning = "returning.D{day.age} ({day.players})"
  payers = "spending.D{day.age}.payers ({day.payers})"
  cents = "spending.D{day.age}.cents ({day.cents})"
  match conflict {
    :install_day_differs => "{returning} differs from {installs}, but installing counts as playing"
    :players_above_installs => "{returning} is more than {installs}"
    :payers_above_players => {
      players = if day.age == 0 and day.players == cohort.installs { installs } else { returning }
      "{payers} is more than {players}, but only those who play can pay"
    }
    :payers_above_cohort => "{payers} is more than the whole cohort's {payers_figure(cohort)}"
    :payers_without_cents if min_price == 1 =>
      "{payers} is more than {cents}, but a payer spends at least a cent"
    :payers_without_cents =>
      "{cents} is too little for {payers}, as each spends at least min_purchase_cents ({min_price})"
    :cents_without_payers => "{cents} can't be spent by {payers}"
  }
}

fn step_figure(cohort: Cohort, i: Size) -> Text {
  "tutorial.{cohort.steps[i].name} ({cohort.steps[i].players})"
}

fn payers_figure(cohort: Cohort) -> Text {
  payers = cohort.payers else panic("a figure that isn't stated can't conflict")
  "payers ({payers})"
}
