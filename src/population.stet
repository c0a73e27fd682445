// Invents a history for each of a cohort's players.
part proofs/population

import random { Rng }
import ./contradictions { is_consistent }
import ./events { Event, day_of }
import ./history {
  Visit, comes_on, fewest_events, installs_first, is_in_time_order, is_numbered,
  is_player_by_player, planned_cents, plays_on, spent_on, steps_reached,
}
import ./ids
import ./roster { Roster, cover_the_price, has_paid, meets, meets_day }
import ./sizes { cohort_size, is_near }
import ./specs/dashboard { Metric, Question, answer, are_apart, counts_toward, is_on, own_answer }
import ./specs/promises {
  are_possible, have_own_ids, is_stated, meets_targets, pays_enough, recounts_to, shown, shown_at,
}
import ./targets { Cohort, Count, Day, Price, Targets, falls_on }

pub fn invent_all(stated: Targets) -> List<Event> {
  proved require every cohort in stated.cohorts { is_consistent(cohort, stated.min_price) }
  claim meets_targets(result, stated)
  claim are_possible(result) and have_own_ids(result) and is_player_by_player(result)
  claim every event in result { pays_enough(event, stated.min_price) }
  claim is_near(result.size, stated.cohorts.sum(cohort => cohort_size(cohort)))

  var played = List<Event>()
  for i, cohort in stated.cohorts {
    invariant is_invented(played, stated.seed, stated.cohorts[..i])

    spec before = played
    lives = invent(stated.seed, cohort, stated.min_price)
    for n, life in lives {
      invariant played == before + joined(lives[..n])

      played.extend(life)
    }

    proof add_cohort(before, lives, stated, i)
  }

  played
}

// A cohort depends only on the seed, the lowest price and its own targets, so changing another
// leaves it as it was.
fn invent(seed: Int, cohort: Cohort, min_price: Price) -> List<List<Event>> {
  proved require is_consistent(cohort, min_price)
  claim result.size == cohort.installs and every life in result { is_lifelike(life, cohort) }
  claim every i, life in result {
    is_numbered(life, ids.player(seed, cohort.date.day_number(), i))
  }

  claim adds_up(result, cohort) and recounts_to(joined(result), cohort)
  claim every event in joined(result) { pays_enough(event, min_price) }
  claim is_near(joined(result).size, cohort_size(cohort))

  var rng = random.stream(seed, cohort.date.day_number())
  plan = roster.draw(edit rng, cohort, min_price)
  var lives = List<List<Event>>()
  for player in 0..cohort.installs {
    // The roster already has the right totals, so each history only has to follow its part of it.
    invariant lives.size == player
      and every i, life in lives { follows(life, plan.steps[i], plan.visits[i]) }

    id = ids.player(seed, cohort.date.day_number(), player)
    lives.push(invent_player(edit rng, id, plan, cohort, player, min_price))
  }

  proof following_adds_up(lives, plan, cohort)
  proof cohort_recounts(lives, seed, cohort)
  proof following_is_near(lives, plan.steps, plan.visits)
  proof roster.adds_up_to_size(plan, cohort)
  lives
}

spec fn joined(lives: [List<Event>]) -> [Event] { lives.flat_map(life => life) }

// The player installs once, on the cohort's date and before doing anything else, takes the steps in
// order with none skipped, buys nothing for free, and plays only on days that are stated.
spec fn is_lifelike(life: [Event], cohort: Cohort) -> Bool {
  life.size > 0
    and day_of(life[0].at) == cohort.date.day_number()
    and installs_first(life)
    and is_in_time_order(life)
    and (every event in life { event.action != :purchase(0) })
    and steps_reached(life) == range_list(0, steps_reached(life).size)
    and steps_reached(life).size <= cohort.steps.size
    and every date: Int {
      if plays_on(life, date) {
        any day in cohort.days { date == falls_on(cohort, day) }
      }
    }
}

// Counting the events gives exactly the stated players and cents.
spec fn adds_up(lives: [List<Event>], cohort: Cohort) -> Bool {
  (every i, step in cohort.steps {
    lives.count(life => steps_reached(life).has(i)) == step.players
  })
    and (every day in cohort.days { day_adds_up(lives, falls_on(cohort, day), day) })
    and if cohort.payers is some(payers) { lives.count(life => ever_pays(life, cohort)) == payers }
}

spec fn day_adds_up(lives: [List<Event>], date: Int, day: Day) -> Bool {
  lives.count(life => plays_on(life, date)) == day.players
    and lives.count(life => spent_on(life, date) > 0) == day.payers
    and lives.sum(life => spent_on(life, date)) == day.cents
}

spec fn ever_pays(life: [Event], cohort: Cohort) -> Bool {
  any day in cohort.days { spent_on(life, falls_on(cohort, day)) > 0 }
}

fn invent_player(
  edit rng: Rng,
  id: u64,
  plan: Roster,
  cohort: Cohort,
  player: Count,
  min_price: Price,
) -> List<Event> {
  proved require meets(plan, cohort) and player < cohort.installs
  proved require cover_the_price(plan.visits, min_price)
  claim is_lifelike(result, cohort) and follows(result, plan.steps[player], plan.visits[player])
  claim is_numbered(result, id) and every event in result { pays_enough(event, min_price) }

  history.invent(edit rng, id, plan.steps[player], plan.visits[player], min_price)
}

// The player does just what the roster says.
spec fn follows(life: [Event], steps: Int, visits: [Visit]) -> Bool {
  steps_reached(life) == range_list(0, steps)
    and is_near(life.size, 1 + steps + fewest_events(visits))
    and every date: Int {
      plays_on(life, date) == comes_on(visits, date)
        and spent_on(life, date) == planned_cents(visits, date)
    }
}

proof fn following_adds_up(lives: [List<Event>], plan: Roster, cohort: Cohort) {
  require meets(plan, cohort) and lives.size == cohort.installs
  require every i, life in lives { follows(life, plan.steps[i], plan.visits[i]) }
  claim adds_up(lives, cohort)

  prove every day in cohort.days { day_adds_up(lives, falls_on(cohort, day), day) } by {
    followed_day_adds_up(lives, plan.visits, falls_on(cohort, day), day)
  }

  prove every i, life in lives {
    ever_pays(life, cohort) == has_paid(plan.visits[i], cohort, cohort.days)
  }
}

proof fn followed_day_adds_up(lives: [List<Event>], visits: [List<Visit>], date: Int, day: Day) {
  require lives.size == visits.size and meets_day(visits, date, day)
  require every i, life in lives {
    plays_on(life, date) == comes_on(visits[i], date)
      and spent_on(life, date) == planned_cents(visits[i], date)
  }

  claim day_adds_up(lives, date, day)
}
