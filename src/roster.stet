// Decides which of a cohort's players reach each step, play on each day and pay.
import random { Rng }
import ./contradictions { is_consistent, is_consistent_day }
import ./groups { choose, everyone_but, headcount, is_within, join }
import ./shares
import ./targets { Cents, Cohort, Count, Day }

// This has a group for each of the cohort's steps, and an entry for each of its days.
pub data Roster { reached: List<List<Bool>>, days: List<RosterDay> }

// Both lists have an item for each player.
pub data RosterDay { plays: List<Bool>, cents: List<Cents> }

// What it means for a roster to add up to the targets.
pub spec fn meets(roster: Roster, cohort: Cohort) -> Bool {
  meets_steps(roster.reached, cohort) and meets_days(roster.days, cohort)
}

spec fn meets_steps(reached: [List<Bool>], cohort: Cohort) -> Bool {
  reached.size == cohort.steps.size and every i, group in reached {
    group.size == cohort.installs
      and headcount(group) == cohort.steps[i].players
      and (i == 0 or is_within(group, reached[i - 1]))
  }
}

spec fn meets_days(days: [RosterDay], cohort: Cohort) -> Bool {
  days.size == cohort.days.size
    and (every i, day in days { meets_day(day, cohort.days[i], cohort.installs) })
    and if cohort.payers is some(payers) { ever_paid(days, cohort.installs) == payers }
}

pub spec fn meets_day(day: RosterDay, target: Day, installs: Int) -> Bool {
  day.plays.size == installs
    and day.cents.size == installs
    and headcount(day.plays) == target.players
    and day.cents.count(cents => cents > 0) == target.payers
    and day.cents.sum() == target.cents
    and every player in 0..installs {
      if target.age == 0 or day.cents[player] > 0 { day.plays[player] }
    }
}

pub spec fn has_paid(days: [RosterDay], player: Int) -> Bool {
  any day in days { 0 <= player < day.cents.size and day.cents[player] > 0 }
}

pub spec fn ever_paid(days: [RosterDay], installs: Int) -> Int {
  range_list(0, installs).count(player => has_paid(days, player))
}

pub fn draw(edit rng: Rng, cohort: Cohort) -> Roster {
  proved require is_consistent(cohort)
  claim meets(result, cohort)

  reached = draw_steps(edit rng, cohort)
  Roster { reached, days: draw_days(edit rng, cohort) }
}

fn draw_steps(edit rng: Rng, cohort: Cohort) -> List<List<Bool>> {
  proved require is_consistent(cohort)
  claim meets_steps(result, cohort)

  var reached = List<List<Bool>>(), still_in = List.filled(cohort.installs, true)
  for i, step in cohort.steps {
    invariant reached.size == i and still_in.size == cohort.installs
    invariant if i == 0 {
      headcount(still_in) == cohort.installs
    } else {
      still_in == reached[i - 1]
    }

    still_in = choose(edit rng, still_in, step.players)
    reached.push(still_in)
  }

  reached
}

fn draw_days(edit rng: Rng, cohort: Cohort) -> List<RosterDay> {
  proved require is_consistent(cohort)
  claim meets_days(result, cohort)

  goal = payer_goal(cohort)
  var days = List<RosterDay>(), paid = List.filled(cohort.installs, false)
  var places_left = cohort.days.sum(day => day.payers)
  for i, day in cohort.days {
    invariant days.size == i and paid.size == cohort.installs
    invariant every j, drawn in days { meets_day(drawn, cohort.days[j], cohort.installs) }
    invariant every player in 0..paid.size { paid[player] == has_paid(days, player) }
    invariant places_left == cohort.days[i..].sum(later => later.payers)
    invariant 0 <= goal - headcount(paid) <= places_left

    first_time = first_time_payers(day.payers, headcount(paid), goal, places_left)
    newcomers = choose(edit rng, everyone_but(paid), first_time)
    regulars = choose(edit rng, paid, day.payers - first_time)
    days.push(draw_day(edit rng, day, join(newcomers, regulars)))
    paid = join(paid, newcomers)
    places_left -= day.payers
  }

  days
}

// Returns how many different players are to pay. If that isn't stated, it's halfway between the
// fewest and the most that the days allow.
fn payer_goal(cohort: Cohort) -> Count {
  proved require is_consistent(cohort)
  claim result <= cohort.installs and result <= cohort.days.sum(day => day.payers)
  claim every day in cohort.days { day.payers <= result }
  claim if cohort.payers is some(payers) { result == payers }

  if cohort.payers is some(payers) { return payers }
  fewest = cohort.days.map(day => day.payers).max() else panic("a cohort has an install day")
  most = min(cohort.days.sum(day => day.payers), cohort.installs)
  (fewest + most) / 2
}

// Returns how many of today's payers have never paid before. The payers that the goal still lacks
// are spread over `places_left`, which is the sum of today's and every later day's payers.
fn first_time_payers(today: Count, paid_before: Count, goal: Count, places_left: Int) -> Int {
  proved require today <= goal and today <= places_left and 0 <= goal - paid_before <= places_left
  claim 0 <= result <= today and today - result <= paid_before
  claim 0 <= goal - paid_before - result <= places_left - today

  if today == 0 { return 0 }
  fair_share = (goal - paid_before).mul_div(today, places_left, :up)
    else panic("a part is less than the whole")
  max(fair_share, today - paid_before)
}

fn draw_day(edit rng: Rng, day: Day, payers: [Bool]) -> RosterDay {
  proved require is_consistent_day(day, payers.size)
  proved require headcount(payers) == day.payers
  claim meets_day(result, day, payers.size)
  claim every player in 0..payers.size { (result.cents[player] > 0) == payers[player] }

  others = choose(edit rng, everyone_but(payers), day.players - day.payers)
  RosterDay { plays: join(payers, others), cents: shares.deal(edit rng, day.cents, payers) }
}

// Targets are never wrongly refused: if any players at all add up to them, they're consistent.
pub proof fn what_can_be_met_is_consistent(roster: Roster, cohort: Cohort) {
  require meets(roster, cohort)
  claim is_consistent(cohort)

  prove every i, day in cohort.days { is_consistent_day(day, cohort.installs) } by {
    met_day_is_consistent(roster.days[i], day, cohort.installs)
  }

  prove every i, day in cohort.days { day.payers <= ever_paid(roster.days, cohort.installs) } by {
    daily_payers_have_paid(roster.days, i, cohort.installs)
  }

  payers_within_daily_sum(roster.days, cohort.days, cohort.installs)
}

proof fn met_day_is_consistent(day: RosterDay, target: Day, installs: Int) {
  require meets_day(day, target, installs)
  claim is_consistent_day(target, installs)
}

proof fn daily_payers_have_paid(days: [RosterDay], i: Int, players: Int) {
  require 0 <= i < days.size and 0 <= players <= days[i].cents.size
  claim days[i].cents[..players].count(cents => cents > 0) <= ever_paid(days, players)

  if players > 0 { daily_payers_have_paid(days, i, players - 1) }
}

proof fn payers_within_daily_sum(days: [RosterDay], stated: [Day], installs: Int) {
  require installs >= 0 and days.size == stated.size
  require every i, day in days { meets_day(day, stated[i], installs) }
  claim ever_paid(days, installs) <= stated.sum(day => day.payers)

  if days.size > 0 {
    last = days.size - 1
    payers_within_daily_sum(days[..last], stated[..last], installs)
  }
}
