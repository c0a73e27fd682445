// Invents one player's day: a few sessions, and the time of everything in them.
import random { Rng }
import ./events { Action, ms_per_day }
import ./shares { can_be_spent }
import ./sizes
import ./targets { Cents, Price }

const session_counts: [Size; 6] = [1, 1, 1, 2, 2, 3]

// How likely a session is to start in each hour, in UTC. It peaks at lunch and in the evening.
const busyness: [F64; 24] = [
  3, 2, 1, 1, 1, 2, 4, 6, 7, 6, 6, 7, 9, 8, 7, 7, 8, 10, 12, 14, 15, 13, 9, 5,
]

pub spec fn steps_in(actions: [Action]) -> [Int] { actions.filter_map(action => action.step()) }

// Any day of play has a session's start and its end, and a purchase if anything is spent.
pub spec fn fewest_actions(cents: Int) -> Int { 2 + Int(cents > 0) }

pub spec fn is_too_cheap(action: Action, min_price: Int) -> Bool {
  action is :purchase(cents) and cents < min_price
}

// Lists a day's actions. They pass the steps in `first_step..end_step`, and spend `cents`.
pub fn script(
  edit rng: Rng,
  installs: Bool,
  first_step: Size,
  end_step: Size,
  cents: Cents,
  min_price: Price,
) -> List<Action> {
  proved require first_step <= end_step and can_be_spent(cents, min_price)
  claim result.size > 0
  claim every i, action in result { (action is :install) == (installs and i == 0) }
  claim steps_in(result) == range_list(first_step, end_step)
  claim result.sum(action => action.cents()) == cents
  claim every action in result { not is_too_cheap(action, min_price) }
  claim sizes.is_near(result.size, Int(installs) + end_step - first_step + fewest_actions(cents))

  var actions: List<Action> = if installs { [:install, :session_start] } else { [:session_start] }
  for step in first_step..end_step { actions.push(:tutorial_step(step)) }
  actions + free_play(edit rng, cents, min_price)
}

// Ends the open session, and may add others. The day's purchases are spread over them.
fn free_play(edit rng: Rng, cents: Cents, min_price: Price) -> List<Action> {
  proved require can_be_spent(cents, min_price)
  claim every action in result { action is not :install | :tutorial_step(_) }
  claim every action in result { not is_too_cheap(action, min_price) }
  claim result.sum(action => action.cents()) == cents
  claim sizes.is_near(1 + result.size, fewest_actions(cents))

  session_count = session_counts[rng.below(session_counts.size)]
  purchase_count = min(cents / min_price, rng.between(1, session_count))
  prices = shares.split(edit rng, cents, purchase_count, min_price)

  var actions = List<Action>()
  for session in 0..session_count {
    invariant actions.sum(action => action.cents()) == prices[..min(session, prices.size)].sum()
    invariant actions.size == max(2 * session - 1, 0) + min(session, prices.size)

    if session > 0 { actions.push(:session_start) }
    if session < prices.size { actions.push(:purchase(prices[session])) }
    actions.push(:session_end)
  }

  actions
}

// Gives each action a time, in milliseconds since midnight. No two times are the same, so that a
// dashboard can put a player's events in order by time alone.
pub fn timetable(edit rng: Rng, actions: [Action]) -> List<Int> {
  require 0 < actions.size <= ms_per_day
  claim result.size == actions.size and every ms in result { 0 <= ms < ms_per_day }
  claim every i in 1..result.size { result[i - 1] < result[i] }

  // Play that would pass midnight is hurried to end just before it, with this long for each action.
  hurried = min(5000, ms_per_day / actions.size)
  var times = List<Int>(), previous = -1, latest = ms_per_day - 1 - hurried * actions.size
  for i, wish in unhurried_times(edit rng, actions) {
    invariant latest == ms_per_day - 1 - hurried * (actions.size - i) and -1 <= previous <= latest
    invariant times.size == i and every ms in times { 0 <= ms <= previous }

    latest += hurried
    previous = wish.clamp(previous + 1, latest)
    times.push(previous)
  }

  times
}

fn unhurried_times(edit rng: Rng, actions: [Action]) -> List<Int> {
  claim result.size == actions.size

  session_count = actions.count(action => action is :session_start)
  openings = List.filled_by(session_count, _ => opening_time(edit rng)).sorted()

  var times = List<Int>(), now = 0, session = 0
  for action in actions {
    now = max(now + rng.between(1, longest_wait(action).ms()), openings[session])
    times.push(now)
    if action is :session_end { session += 1 }
  }

  times
}

fn opening_time(edit rng: Rng) -> Int {
  hour = rng.weighted(busyness) else panic("some hours are busy")
  hour * 1h.ms() + rng.below(1h.ms())
}

table longest_wait(before: Action) -> Duration {
  :install or :session_start => 20s
  :tutorial_step(_)          => 90s
  :purchase(_)               => 4m
  :session_end               => 12m
}
