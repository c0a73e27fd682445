import ../samples { sent }

test "a payer whose day is split between files is counted once, and a duplicate never" {
  counted = count([
    sent(1, :install, 10, 10, number: 1),
    sent(1, :session_start, 10, 10, number: 2),
    sent(1, :purchase(99), 10, 10, number: 3),
    sent(1, :purchase(1), 10, 12, :late, number: 4),
    sent(1, :session_end, 10, 12, :late, number: 5),
    sent(2, :install, 10, 10, number: 1),
    sent(2, :tutorial_step(0), 12, 12, number: 2),
    sent(1, :purchase(99), 10, 12, :duplicate, number: 3),
  ])

  first_day = Activity { installs: 2, players: 2, sessions: 1, payers: 1, purchases: 2, cents: 100 }
  expect counted.cohorts.keys() == [10]
  expect counted.cohorts.get(10) == CohortCount {
    installs: 2,
    payers: 1,
    by_step: Map.of_pairs([(0, 1)]),
    by_age: Map.of_pairs([(0, first_day), (2, Activity { players: 1 })]),
  }

  expect counted.files.get(12) == Traffic {
    on_time: 1,
    late: 2,
    duplicates: 1,
    late_uploads: 1,
    news: Map.of_pairs([(10, Activity { purchases: 1, cents: 1 }), (12, Activity { players: 1 })]),
  }
}
