import random

// These lie on both sides of 1970, where times change their sign.
const visits = [
  Visit { day: -1, cents: 0 },
  Visit { day: 0, cents: 999 },
  Visit { day: 6, cents: 1 },
]

test "events and sessions are numbered from 1, across days" (seed: Int) {
  var rng = random.new(seed)
  history = invent(edit rng, 7, 3, visits, min_price: 1)
  for i, event in history {
    expect event.player == 7 and event.number == i + 1
    expect event.session == max(1, history[..i + 1].count(past => past.action is :session_start))
  }

  expect Set.of(history.map(event => day_of(event.at))).keys() == [-1, 0, 6]
}

test "some players finish the tutorial on a later day" {
  var rng = random.new(1)
  histories = List.filled_by(200, _ => invent(edit rng, 7, 3, visits, min_price: 1))
  finished_later = histories.count(history => {
    history.any(event => event.action is :tutorial_step(2) and day_of(event.at) >= 0)
  })

  expect 5 < finished_later < 50
}
