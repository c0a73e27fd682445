// Turns the outline of one player's life into events.
import random { Rng }
import time { DayNumber }
import ./events { Action, Event, day_of, ms_per_day }
import ./sessions { fewest_actions, is_too_cheap, steps_in }
import ./shares { can_be_spent }
import ./sizes
import ./specs/runs
import ./targets { Cents, Price }

// A day on which a player plays.
pub data Visit { day: DayNumber, cents: Cents }

pub spec fn is_in_time_order(history: [Event]) -> Bool {
  every i in 1..history.size { history[i - 1].at.ms() < history[i].at.ms() }
}

// Each player's events are together, and in order of time.
pub spec fn is_player_by_player(played: [Event]) -> Bool {
  runs.is_grouped(played, event => event.player) and every j in 0..played.size {
    every i in 0..j {
      if played[i].player == played[j].player { played[i].at.ms() < played[j].at.ms() }
    }
  }
}

pub spec fn installs_first(history: [Event]) -> Bool {
  every i, event in history { (event.action is :install) == (i == 0) }
}

// Every event has the player's id, and a number of its own.
pub spec fn is_numbered(history: [Event], player: u64) -> Bool {
  every i, event in history { event.player == player and event.number == i + 1 }
}

pub spec fn steps_reached(history: [Event]) -> [Int] {
  history.filter_map(event => event.action.step())
}

pub spec fn plays_on(history: [Event], day: Int) -> Bool {
  any event in history { day_of(event.at) == day }
}

pub spec fn spent_on(history: [Event], day: Int) -> Int {
  history.sum(event => if day_of(event.at) == day { event.action.cents() } else { 0 })
}

// The player installs on the first visit, and reaches the first `steps` steps of the tutorial.
pub fn invent(
  edit rng: Rng,
  player: u64,
  steps: Size,
  visits: [Visit],
  min_price: Price,
) -> List<Event> {
  proved require visits.size > 0 and every i in 1..visits.size { visits[i - 1].day < visits[i].day }
  proved require every visit in visits { can_be_spent(visit.cents, min_price) }
  claim result.size > 0 and day_of(result[0].at) == visits[0].day
  claim is_in_time_order(result) and installs_first(result)
  claim is_numbered(result, player)
  claim every event in result { not is_too_cheap(event.action, min_price) }
  claim steps_reached(result) == range_list(0, steps)
  claim every day: Int { plays_on(result, day) == comes_on(visits, day) }
  claim every day: Int { spent_on(result, day) == planned_cents(visits, day) }
  claim sizes.is_near(result.size, 1 + steps + fewest_events(visits))

  var history = List<Event>(), done = 0
  for i, visit in visits {
    invariant history.is_empty() == (i == 0)
    invariant if i > 0 {
      day_of(history[0].at) == visits[0].day
        and day_of(history[history.size - 1].at) == visits[i - 1].day
    }

    invariant steps_reached(history) == range_list(0, done)
    invariant sizes.is_near(history.size, Int(i > 0) + done + fewest_events(visits[..i]))

    // Now and then, someone who will be back leaves the rest of the tutorial until then.
    breaks_off = i < visits.size - 1 and rng.below(6) == 0
    reached = if breaks_off { rng.between(done, steps) } else { steps }
    actions = sessions.script(edit rng, i == 0, done, reached, visit.cents, min_price)
    session = history.last().map(event => event.session + 1) else 1
    today = schedule(edit rng, actions, visit.day, player, history.size + 1, session)
    history.append(today)
    done = reached
  }

  history
}

pub spec fn comes_on(visits: [Visit], day: Int) -> Bool {
  any visit in visits { visit.day == day }
}

pub spec fn planned_cents(visits: [Visit], day: Int) -> Int {
  visits.sum(visit => if visit.day == day { visit.cents } else { 0 })
}

// This leaves out the install and the steps.
pub spec fn fewest_events(visits: [Visit]) -> Int {
  visits.sum(visit => fewest_actions(visit.cents))
}

// Makes an event of each action, on the given day.
fn schedule(
  edit rng: Rng,
  actions: [Action],
  day: DayNumber,
  player: u64,
  first_number: Size,
  first_session: Size,
) -> List<Event> {
  claim result.size == actions.size and is_in_time_order(result)
  claim every i, event in result { event.action == actions[i] and day_of(event.at) == day }
  claim every i, event in result { event.player == player and event.number == first_number + i }
  claim steps_reached(result) == steps_in(actions)
  claim every other: Int {
    spent_on(result, other) == if other == day { actions.sum(action => action.cents()) } else { 0 }
  }

  times = sessions.timetable(edit rng, actions)
  var today = List<Event>(), session = first_session
  for i, action in actions {
    invariant today.size == i and steps_reached(today) == steps_in(actions[..i])
    invariant every j, event in today {
      event.action == actions[j] and event.at.ms() == day * ms_per_day + times[j]
    }

    at = Moment.from_ms(day * ms_per_day + times[i])
    today.push(Event { player, number: first_number + i, session, at, action })
    if action is :session_end { session += 1 }
  }

  today
}
