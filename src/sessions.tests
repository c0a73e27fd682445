import random

test "steps and purchases happen inside sessions, which all end" (seed: Int, cents: Cents) {
  var rng = random.new(seed), is_open = false
  for action in script(
    edit rng,
    installs: true,
    first_step: 0,
    end_step: 2,
    cents: cents,
    min_price: 1,
  ) {
    expect is_open == (action is not :install | :session_start)
    if action is :session_start | :session_end { is_open = not is_open }
    if action is :purchase(price) { expect price > 0 }
  }

  expect not is_open
}

// Returns the purchases of each of 200 players who spend the same in a day.
fn purchases_of(cents: Cents, min_price: Price) -> List<List<Cents>> {
  var rng = random.new(1)
  List.filled_by(200, _ => {
    free_play(edit rng, cents, min_price).map(action => action.cents()).filter(price => price > 0)
  })
}

test "a payer buys again only with enough for the lowest price each time" {
  (cents, most) = each((99, 1), (197, 1), (198, 2), (296, 2), (297, 3), (5000, 3))
  days = purchases_of(cents, min_price: 99)
  expect days.all(prices => prices.sum() == cents and prices.all(price => price >= 99))
  expect Set.of(days.map(prices => prices.size)) == Set.of(List.filled_by(most, i => i + 1))
}

test "a tutorial that's too long for a day is hurried to end before midnight" {
  var rng = random.new(1)
  actions =
    script(edit rng, installs: true, first_step: 0, end_step: 30_000, cents: 0, min_price: 1)
  times = timetable(edit rng, actions)
  expect times[0] >= 0 and times.last() == 86_399_999
  expect times.is_sorted() and Set.of(times).size == actions.size
}

test "evenings are busier than nights" {
  var rng = random.new(1)
  hours = List.filled_by(2000, _ => {
    timetable(edit rng, [:session_start, :session_end])[0] / 3_600_000
  })

  expect hours.count(hour => hour == 20) > 5 * hours.count(hour => hour == 3) > 0
}
