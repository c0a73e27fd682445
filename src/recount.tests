import ./deliveries { Label }
import ./events { Action, Event, ms_per_day }

// An event's number is also its time of day, in milliseconds.
fn made(player: u64, number: Size, day: Int, action: Action) -> Event {
  Event { player, number, session: 1, at: Moment.from_ms(day * ms_per_day + number), action }
}

fn sent(event: Event, arrives: Int, label: Label = :on_time) -> Delivery {
  Delivery { event, received: Moment.from_ms(arrives * ms_per_day + 100), label }
}

test "a payer whose day is split between files is counted once, and a duplicate never" {
  counted = count([
    sent(made(1, 1, 10, :install), 10),
    sent(made(1, 2, 10, :session_start), 10),
    sent(made(1, 3, 10, :purchase(99)), 10),
    sent(made(1, 4, 10, :purchase(1)), 12, :late),
    sent(made(1, 5, 10, :session_end), 12, :late),
    sent(made(2, 1, 10, :install), 10),
    sent(made(2, 2, 12, :tutorial_step(0)), 12),
    sent(made(1, 3, 10, :purchase(99)), 12, :duplicate),
  ])

  first_day = Activity { installs: 2, players: 2, sessions: 1, payers: 1, purchases: 2, cents: 100 }
  expect counted.cohorts.keys() == [10]
  expect counted.cohorts.get(10) == CohortCount {
    installs: 2,
    payers: 1,
    by_step: Map.of_pairs([(0, 1)]),
    by_age: Map.of_pairs([(0, first_day), (2, Activity { players: 1 })]),
  }

  expect counted.files.get(12) == Traffic {
    on_time: 1,
    late: 2,
    duplicates: 1,
    late_uploads: 1,
    news: Map.of_pairs([(10, Activity { purchases: 1, cents: 1 }), (12, Activity { players: 1 })]),
  }
}
