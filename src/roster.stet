// Decides which of a cohort's players reach each step, play on each day and pay.
part proofs/roster, proofs/roster_size

import random { Rng }
import time { DayNumber }
import ./contradictions { is_consistent, is_consistent_day, steps_shrink }
import ./groups { choose, everyone_but, headcount, is_within, join }
import ./history { Visit, comes_on, fewest_events, planned_cents }
import ./sessions { fewest_actions }
import ./shares { can_be_spent }
import ./sizes { cohort_size }
import ./targets { Cents, Cohort, Count, Day, Price, Step, falls_on }

// For each player, this has how many steps they reach, and the days on which they play.
pub data Roster { steps: List<Size>, visits: List<List<Visit>> }

// Both lists have an item for each player, so only one day's are held at a time.
data Attendance { plays: List<Bool>, cents: List<Cents> }

// What it means for a roster to add up to the targets.
pub spec fn meets(roster: Roster, cohort: Cohort) -> Bool {
  meets_steps(roster.steps, cohort) and meets_days(roster.visits, cohort)
}

spec fn meets_steps(steps: [Size], cohort: Cohort) -> Bool {
  steps.size == cohort.installs
    and (every reached in steps { reached <= cohort.steps.size })
    and every i, step in cohort.steps { steps.count(reached => reached > i) == step.players }
}

spec fn meets_days(visits: [List<Visit>], cohort: Cohort) -> Bool {
  are_drawn(visits, cohort, cohort.days)
    and if cohort.payers is some(payers) {
      visits.count(own => has_paid(own, cohort, cohort.days)) == payers
    }
}

spec fn are_drawn(visits: [List<Visit>], cohort: Cohort, days: [Day]) -> Bool {
  visits.size == cohort.installs
    and (every own in visits { keeps_to(own, cohort, days) })
    and every day in days { meets_day(visits, falls_on(cohort, day), day) }
}

// A player's visits begin on the install date, are in order, and fall only on these days.
spec fn keeps_to(own: [Visit], cohort: Cohort, days: [Day]) -> Bool {
  (days.size == 0 or (own.size > 0 and own[0].day == cohort.date.day_number()))
    and (every i in 1..own.size { own[i - 1].day < own[i].day })
    and every visit in own {
      any day in days { visit.day == falls_on(cohort, day) }
    }
}

pub spec fn meets_day(visits: [List<Visit>], date: Int, target: Day) -> Bool {
  visits.count(own => comes_on(own, date)) == target.players
    and visits.count(own => planned_cents(own, date) > 0) == target.payers
    and visits.sum(own => planned_cents(own, date)) == target.cents
}

pub spec fn has_paid(own: [Visit], cohort: Cohort, days: [Day]) -> Bool {
  any day in days { planned_cents(own, falls_on(cohort, day)) > 0 }
}

// Whoever pays on a day spends enough for a purchase.
pub spec fn cover_the_price(visits: [List<Visit>], min_price: Int) -> Bool {
  every own in visits {
    every visit in own { can_be_spent(visit.cents, min_price) }
  }
}

pub fn draw(edit rng: Rng, cohort: Cohort, min_price: Price) -> Roster {
  proved require is_consistent(cohort, min_price)
  claim meets(result, cohort) and cover_the_price(result.visits, min_price)

  steps = draw_steps(edit rng, cohort)
  Roster { steps, visits: draw_days(edit rng, cohort, min_price) }
}

fn draw_steps(edit rng: Rng, cohort: Cohort) -> List<Size> {
  proved require steps_shrink(cohort)
  claim meets_steps(result, cohort)

  var steps: List<Size> = List.filled(cohort.installs, 0)
  var still_in = List.filled(cohort.installs, true)
  for i, step in cohort.steps {
    invariant steps.size == cohort.installs and still_in.size == cohort.installs
    invariant every player, reached in steps { reached <= i and still_in[player] == (reached == i) }
    invariant headcount(still_in)
      == if i == 0 { cohort.installs } else { cohort.steps[i - 1].players }
    invariant every j in 0..i {
      steps.count(reached => reached > j) == cohort.steps[j].players
    }

    still_in = choose(edit rng, still_in, step.players)
    advance(edit steps, still_in)
  }

  steps
}

fn advance(edit steps: [Size], group: [Bool]) {
  proved require group.size == steps.size
  claim every player, reached in steps { reached == (old steps)[player] + Int(group[player]) }

  for player, is_in in group {
    if is_in { steps[player] += 1 }
  }
}

fn draw_days(edit rng: Rng, cohort: Cohort, min_price: Price) -> List<List<Visit>> {
  proved require is_consistent(cohort, min_price)
  claim meets_days(result, cohort) and cover_the_price(result, min_price)

  goal = payer_goal(cohort)
  var visits = List.filled(cohort.installs, List<Visit>())
  var paid = List.filled(cohort.installs, false)
  var places_left = cohort.days.sum(day => day.payers)
  for i, day in cohort.days {
    invariant are_drawn(visits, cohort, cohort.days[..i]) and paid.size == cohort.installs
    invariant every player, own in visits {
      paid[player] == has_paid(own, cohort, cohort.days[..i])
    }

    invariant places_left == cohort.days[i..].sum(later => later.payers)
    invariant 0 <= goal - headcount(paid) <= places_left

    first_time = first_time_payers(day.payers, headcount(paid), goal, places_left)
    newcomers = choose(edit rng, everyone_but(paid), first_time)
    regulars = choose(edit rng, paid, day.payers - first_time)
    today = draw_day(edit rng, day, join(newcomers, regulars), min_price)
    spec before = visits
    add_visits(edit visits, cohort.date.day_number() + day.age, today)
    proof one_more_day(before, visits, today, cohort, i)
    paid = join(paid, newcomers)
    places_left -= day.payers
  }

  visits
}

fn add_visits(edit visits: [List<Visit>], day: DayNumber, today: Attendance) {
  proved require today.plays.size == visits.size and today.cents.size == visits.size

  for player, plays in today.plays {
    if plays {
      visits[player].push(Visit { day, cents: today.cents[player] })
    }
  }
}

// Returns how many different players are to pay. If that isn't stated, it's halfway between the
// fewest and the most that the days allow.
fn payer_goal(cohort: Cohort) -> Count {
  // The goal doesn't depend on the price. A cohort that's consistent at any price is also
  // consistent at the least, which is 1, so this asks no more than every caller knows.
  proved require is_consistent(cohort, min_price: 1)
  claim result <= cohort.installs and result <= cohort.days.sum(day => day.payers)
  claim every day in cohort.days { day.payers <= result }
  claim if cohort.payers is some(payers) { result == payers }

  if cohort.payers is some(payers) { return payers }
  fewest = cohort.days.map(day => day.payers).max() else panic("a cohort has an install day")
  most = min(cohort.days.sum(day => day.payers), cohort.installs)
  (fewest + most) / 2
}

// Returns how many of today's payers have never paid before. The payers that the goal still lacks
// are spread over `places_left`, which is the sum of today's and every later day's payers.
fn first_time_payers(today: Count, paid_before: Count, goal: Count, places_left: Int) -> Int {
  proved require today <= goal and today <= places_left and 0 <= goal - paid_before <= places_left
  claim 0 <= result <= today and today - result <= paid_before
  claim 0 <= goal - paid_before - result <= places_left - today

  if today == 0 { return 0 }
  fair_share = (goal - paid_before).mul_div(today, places_left, :up)
    else panic("a part is less than the whole")
  max(fair_share, today - paid_before)
}

spec fn attends(today: Attendance, target: Day, installs: Int) -> Bool {
  today.plays.size == installs
    and today.cents.size == installs
    and headcount(today.plays) == target.players
    and today.cents.count(cents => cents > 0) == target.payers
    and today.cents.sum() == target.cents
    and every player in 0..installs {
      if target.age == 0 or today.cents[player] > 0 { today.plays[player] }
    }
}

fn draw_day(edit rng: Rng, day: Day, payers: [Bool], min_price: Price) -> Attendance {
  proved require is_consistent_day(day, payers.size, min_price)
  proved require headcount(payers) == day.payers
  claim attends(result, day, payers.size)
  claim every player in 0..payers.size { (result.cents[player] > 0) == payers[player] }
  claim every cents in result.cents { can_be_spent(cents, min_price) }

  others = choose(edit rng, everyone_but(payers), day.players - day.payers)
  cents = shares.deal(edit rng, day.cents, payers, min_price)
  Attendance { plays: join(payers, others), cents }
}

// Targets are never wrongly refused: if any players at all add up to them, they're consistent.
pub proof fn what_can_be_met_is_consistent(roster: Roster, cohort: Cohort, min_price: Price) {
  require meets(roster, cohort) and cover_the_price(roster.visits, min_price)
  claim is_consistent(cohort, min_price)

  prove every day in cohort.days { is_consistent_day(day, cohort.installs, min_price) } by {
    met_day_is_consistent(roster.visits, cohort, day, min_price)
  }

  payers_within_daily_sum(roster.visits, cohort, cohort.days)
}
