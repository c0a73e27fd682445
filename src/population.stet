// Invents a history for each of a cohort's players.
part proofs/population

import random { Rng }
import ./contradictions { is_consistent }
import ./dashboard { Figure, Question, answer, are_apart, counts_toward, is_on, own_answer }
import ./events { Event, day_of }
import ./history {
  Visit, installs_first, is_in_time_order, is_numbered, is_player_by_player, planned_cents,
  plays_on, spent_on, steps_reached,
}
import ./ids
import ./promises {
  are_possible, have_own_ids, is_stated, meets_targets, recounts_to, shown, shown_at,
}
import ./roster { Roster, RosterDay, ever_paid, has_paid, meets, meets_day }
import ./targets { Cents, Cohort, Count, Day, Targets }

pub fn invent_all(stated: Targets) -> List<Event> {
  proved require every cohort in stated.cohorts { is_consistent(cohort) }
  claim meets_targets(result, stated)
  claim are_possible(result) and have_own_ids(result) and is_player_by_player(result)

  var played = List<Event>()
  for i, cohort in stated.cohorts {
    invariant is_invented(played, stated.seed, stated.cohorts[..i])

    spec before = played
    lives = invent(stated.seed, cohort)
    for n, life in lives {
      invariant played == before + joined(lives[..n])

      played.extend(life)
    }

    proof add_cohort(before, lives, stated, i)
  }

  played
}

// A cohort depends only on the seed and its own targets, so changing another leaves it as it was.
fn invent(seed: Int, cohort: Cohort) -> List<List<Event>> {
  proved require is_consistent(cohort)
  claim result.size == cohort.installs and every life in result { is_lifelike(life, cohort) }
  claim every i, life in result {
    is_numbered(life, ids.player(seed, cohort.date.day_number(), i))
  }

  claim adds_up(result, cohort) and recounts_to(joined(result), cohort)

  var rng = random.stream(seed, cohort.date.day_number())
  plan = roster.draw(edit rng, cohort)
  var lives = List<List<Event>>()
  for player in 0..cohort.installs {
    // The roster already has the right totals, so each history only has to follow its part of it.
    invariant lives.size == player and every i, life in lives { follows(life, plan, cohort, i) }

    id = ids.player(seed, cohort.date.day_number(), player)
    lives.push(invent_player(edit rng, id, plan, cohort, player))
  }

  proof following_adds_up(lives, plan, cohort)
  proof cohort_recounts(lives, seed, cohort)
  lives
}

spec fn joined(lives: [List<Event>]) -> [Event] { lives.flat_map(life => life) }

// The player installs once, on the cohort's date and before doing anything else, takes the steps in
// order with none skipped, buys nothing for free, and plays only on days that are stated.
spec fn is_lifelike(life: [Event], cohort: Cohort) -> Bool {
  life.size > 0
    and day_of(life[0].at) == cohort.date.day_number()
    and installs_first(life)
    and is_in_time_order(life)
    and (every event in life { event.action != :purchase(0) })
    and steps_reached(life) == range_list(0, steps_reached(life).size)
    and steps_reached(life).size <= cohort.steps.size
    and every date: Int {
      if plays_on(life, date) {
        any day in cohort.days { date == falls_on(cohort, day) }
      }
    }
}

// Counting the events gives exactly the stated players and cents.
spec fn adds_up(lives: [List<Event>], cohort: Cohort) -> Bool {
  (every i, step in cohort.steps {
    lives.count(life => steps_reached(life).has(i)) == step.players
  })
    and (every day in cohort.days { day_adds_up(lives, falls_on(cohort, day), day) })
    and if cohort.payers is some(payers) { lives.count(life => ever_pays(life, cohort)) == payers }
}

spec fn day_adds_up(lives: [List<Event>], date: Int, day: Day) -> Bool {
  lives.count(life => plays_on(life, date)) == day.players
    and lives.count(life => spent_on(life, date) > 0) == day.payers
    and lives.sum(life => spent_on(life, date)) == day.cents
}

spec fn ever_pays(life: [Event], cohort: Cohort) -> Bool {
  any day in cohort.days { spent_on(life, falls_on(cohort, day)) > 0 }
}

spec fn falls_on(cohort: Cohort, day: Day) -> Int { cohort.date.day_number() + day.age }

fn invent_player(
  edit rng: Rng,
  id: u64,
  plan: Roster,
  cohort: Cohort,
  player: Count,
) -> List<Event> {
  proved require meets(plan, cohort) and player < cohort.installs
  claim is_lifelike(result, cohort) and follows(result, plan, cohort, player)
  claim is_numbered(result, id)

  history.invent(edit rng, id, steps_of(plan, cohort, player), visits_of(plan, cohort, player))
}

fn steps_of(plan: Roster, cohort: Cohort, player: Count) -> Size {
  proved require meets(plan, cohort) and player < cohort.installs
  claim result <= cohort.steps.size
  claim every i, group in plan.reached { group[player] == (i < result) }

  var steps = 0
  for i in 0..cohort.steps.size {
    if plan.reached[i][player] { steps += 1 }
  }

  steps
}

fn visits_of(plan: Roster, cohort: Cohort, player: Count) -> List<Visit> {
  proved require meets(plan, cohort) and player < cohort.installs
  claim result.size > 0 and result[0].day == cohort.date.day_number()
  claim every i in 1..result.size { result[i - 1].day < result[i].day }
  claim every visit in result {
    any day in cohort.days { visit.day == falls_on(cohort, day) }
  }

  claim every i, day in cohort.days {
    has_planned(result, falls_on(cohort, day), plan.days[i], player)
  }

  installed = cohort.date.day_number()
  var visits = List<Visit>()
  for i, day in cohort.days {
    invariant if i == 0 {
      visits.is_empty()
    } else {
      visits.size > 0 and visits[0].day == installed
    }

    invariant every j in 0..i { cohort.days[j].age <= cohort.days[i - 1].age }
    invariant every visit in visits {
      any j in 0..i { visit.day == installed + cohort.days[j].age }
    }

    invariant every j in 0..i {
      has_planned(visits, installed + cohort.days[j].age, plan.days[j], player)
    }

    invariant every date: Int {
      if i == 0 or date > installed + cohort.days[i - 1].age { planned_cents(visits, date) == 0 }
    }

    if plan.days[i].plays[player] {
      visits.push(Visit { day: installed + day.age, cents: plan.days[i].cents[player] })
    }
  }

  visits
}

spec fn has_planned(visits: [Visit], date: Int, planned: RosterDay, player: Int) -> Bool {
  planned.plays.get(player) == (any visit in visits { visit.day == date })
    and planned.cents.get(player) is some(cents)
    and cents == planned_cents(visits, date)
}

// The player does just what the roster says.
spec fn follows(life: [Event], plan: Roster, cohort: Cohort, player: Int) -> Bool {
  (every i, group in plan.reached { group.get(player) == steps_reached(life).has(i) })
    and plan.days.size == cohort.days.size
    and every i, day in cohort.days {
      follows_day(life, falls_on(cohort, day), plan.days[i], player)
    }
}

spec fn follows_day(life: [Event], date: Int, planned: RosterDay, player: Int) -> Bool {
  planned.plays.get(player) == plays_on(life, date)
    and planned.cents.get(player) is some(cents)
    and cents == spent_on(life, date)
}

proof fn following_adds_up(lives: [List<Event>], plan: Roster, cohort: Cohort) {
  require meets(plan, cohort) and lives.size == cohort.installs
  require every i, life in lives { follows(life, plan, cohort, i) }
  claim adds_up(lives, cohort)

  prove every i, day in cohort.days { day_adds_up(lives, falls_on(cohort, day), day) } by {
    followed_day_adds_up(lives, falls_on(cohort, day), plan.days[i], day)
  }

  prove every i, life in lives { ever_pays(life, cohort) == has_paid(plan.days, i) }

  payers_add_up(lives, plan.days, cohort)
}

proof fn followed_day_adds_up(lives: [List<Event>], date: Int, planned: RosterDay, day: Day) {
  require meets_day(planned, day, lives.size)
  require every i, life in lives { follows_day(life, date, planned, i) }
  claim day_adds_up(lives, date, day)
}

proof fn payers_add_up(lives: [List<Event>], days: [RosterDay], cohort: Cohort) {
  require every i, life in lives { ever_pays(life, cohort) == has_paid(days, i) }
  claim lives.count(life => ever_pays(life, cohort)) == ever_paid(days, lives.size)

  if lives.size > 0 { payers_add_up(lives[..lives.size - 1], days, cohort) }
}
