// Finds the targets that no players could meet.
part contradiction_wording, specs/contradictions, proofs/contradictions

import ./targets { Cohort, Day, Price, Targets }

pub data Contradictory { messages: List<Text> }

type Contradiction =
  | in_cohort(Size, Conflict)  // This holds the cohort's position.
  | nothing_to_duplicate
  | too_many_late_uploads

// A contradiction within one cohort. It holds the position of the step or the day that's at fault.
type Conflict =
  | step_grows(Size)
  | on_day(Size, DayConflict)
  | payers_above_installs
  | payers_above_daily_sum

type DayConflict =
  | install_day_differs
  | players_above_installs
  | payers_above_players
  | payers_above_cohort
  | too_few_cents  // They don't cover the lowest price for each payer.
  | cents_without_payers

// Fails with every contradiction, so that the analyst can mend them all at once.
pub fn refuse_any(stated: Targets) {
  claim succeeds == can_be_met(stated)
  claim if fails Contradictory { messages } {
    messages == find_all(stated).map(found => describe(stated, found))
  }

  messages = find_all(stated).map(found => describe(stated, found))
  if not messages.is_empty() { fail Contradictory { messages } }
}

fn find_all(stated: Targets) -> List<Contradiction> {
  claim result.is_empty() == can_be_met(stated)

  // Each real contradiction is listed once, and nothing else is.
  claim every each: Contradiction { result.has(each) == is_real(each, stated) }
  claim result.all_distinct(each => each)

  var found = List<Contradiction>()
  for i, cohort in stated.cohorts {
    invariant found.is_empty()
      == every past in stated.cohorts[..i] { is_consistent(past, stated.min_price) }
    invariant every each in found {
      each is :in_cohort(at, _) and at < i and is_real(each, stated)
    }

    invariant every each: Contradiction {
      if each is :in_cohort(at, _) and at < i and is_real(each, stated) { found.has(each) }
    }

    invariant found.all_distinct(each => each)

    in_cohort = conflicts(cohort, stated.min_price)
    found.append(in_cohort.map(conflict => Contradiction.in_cohort(i, conflict)))
  }

  if stated.noise.duplicates > 0 and stated.players() == 0 { found.push(:nothing_to_duplicate) }
  proof days_played_are_the_limit(stated)
  if stated.noise.late_uploads > stated.days_played() { found.push(:too_many_late_uploads) }
  found
}

fn conflicts(cohort: Cohort, min_price: Price) -> List<Conflict> {
  claim result.is_empty() == is_consistent(cohort, min_price)
  claim every each: Conflict {
    result.has(each) == is_real_conflict(each, cohort, min_price)
  }

  claim result.all_distinct(each => each)

  var found = List<Conflict>()
  for i, step in cohort.steps {
    invariant every each in found {
      each is :step_grows(at) and at < i and is_real_conflict(each, cohort, min_price)
    }

    invariant every at in 0..i {
      if is_real_conflict(:step_grows(at), cohort, min_price) { found.has(:step_grows(at)) }
    }

    invariant found.all_distinct(each => each)

    available = if i == 0 { cohort.installs } else { cohort.steps[i - 1].players }
    if step.players > available { found.push(:step_grows(i)) }
  }

  for i, day in cohort.days {
    invariant every each in found {
      (each is :step_grows(_) or (each is :on_day(at, _) and at < i))
        and is_real_conflict(each, cohort, min_price)
    }

    invariant every at in 0..cohort.steps.size {
      if is_real_conflict(:step_grows(at), cohort, min_price) { found.has(:step_grows(at)) }
    }

    invariant every each: Conflict {
      if each is :on_day(at, _) and at < i and is_real_conflict(each, cohort, min_price) {
        found.has(each)
      }
    }

    invariant found.is_empty()
      == (steps_shrink(cohort) and every past in cohort.days[..i] {
        is_consistent_day(past, cohort.installs, min_price) and fits_payers(past, cohort)
      })

    invariant found.all_distinct(each => each)

    found.append(
      day_conflicts(cohort, day, min_price).map(conflict => Conflict.on_day(i, conflict))
    )
  }

  if cohort.payers is some(payers) {
    if payers > cohort.installs { found.push(:payers_above_installs) }
    if payers > cohort.days.sum(day => day.payers) { found.push(:payers_above_daily_sum) }
  }

  found
}

fn day_conflicts(cohort: Cohort, day: Day, min_price: Price) -> List<DayConflict> {
  claim result.is_empty()
    == (is_consistent_day(day, cohort.installs, min_price) and fits_payers(day, cohort))
  claim every each: DayConflict { result.has(each) == is_real_on(day, each, cohort, min_price) }
  claim result.all_distinct(each => each)

  var found = List<DayConflict>()
  if day.age == 0 and day.players != cohort.installs { found.push(:install_day_differs) }
  if day.age > 0 and day.players > cohort.installs { found.push(:players_above_installs) }
  if day.payers > day.players { found.push(:payers_above_players) }
  if cohort.payers is some(payers) and day.payers > payers { found.push(:payers_above_cohort) }

  // This divides, since the payers times the price may not fit in an Int.
  if day.payers > day.cents / min_price { found.push(:too_few_cents) }
  if day.payers == 0 and day.cents > 0 { found.push(:cents_without_payers) }
  found
}
