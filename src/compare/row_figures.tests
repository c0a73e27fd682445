import ../deliveries { Delivery }
import ../samples { sent }
import ./loading { TooEarly }

// Players 1 and 2 install on day 10, but all of player 2's first day is late. Player 3 installs on
// day 11.
const sample: List<Delivery> = [
  sent(1, :install, 10, 10),
  sent(1, :install, 10, 10, :duplicate),
  sent(1, :session_start, 10, 10),
  sent(1, :tutorial_step(0), 10, 10),
  sent(1, :purchase(100), 10, 10),
  sent(2, :tutorial_step(1), 11, 11),
  sent(3, :install, 11, 11),
  sent(2, :purchase(20), 11, 11),
  sent(1, :purchase(100), 10, 11, :duplicate),
  sent(2, :purchase(3), 11, 11),
  sent(2, :install, 10, 12, :late),
  sent(2, :tutorial_step(0), 10, 12, :late),
  sent(3, :install, 11, 13, :duplicate),
]

fn row(
  layout: Layout,
  date: Int,
  part: Int = 0,
  as_of: Int? = none,
  method: Method = :right,
  lines: [Delivery] = sample,
) -> Text {
  counted = count(loading.load(lines, as_of), layout, method)
  layout.columns().map(column => column.cell(counted.get(RowKey { date, part }, column))).join(",")
}

test "each event counts once, on the day when it occurred" {
  expect row(:daily, 10) == "2,2,1,1,1,100"
  expect row(:daily, 11) == "1,2,0,1,2,23"
  expect row(:retention, 10, 1) == "2,1,50.00"
  expect row(:funnel, 10, 0) == "2,100.00,100.00"
  expect row(:funnel, 10, 1) == "1,50.00,50.00"
  expect row(:spending, 10, 1) == "1,2,23,123"
  expect row(:cohorts, 10) == "2,2,100.00,123"
}

test "a row with no events has figures too" {
  expect row(:daily, 12) == "0,0,0,0,0,0"
  expect row(:retention, 10, each(-1, 2, Int.min_value(), Int.max_value())) == "2,0,0.00"
  expect row(:retention, 9, 1) == "0,0,"
  expect row(:funnel, 11, 1) == "0,0.00,"
  expect row(:spending, 10, 5) == "0,0,0,123"
  expect row(:spending, 11, -1) == "0,0,0,0" and row(:spending, 11, 0) == "0,0,0,0"
  expect row(:cohorts, 9) == "0,0,,0"
}

test "a player whose install isn't loaded yet is only in daily" {
  expect row(:daily, 11, as_of: 11) == "1,2,0,1,2,23"
  expect row(:cohorts, 10, as_of: 11) == "1,1,100.00,100"
  expect row(:retention, 10, 1, as_of: 11) == "1,0,0.00"
  expect row(:cohorts, 10, as_of: 12) == row(:cohorts, 10)
}

test "a date that's too early is refused, unless there are no lines to load" {
  expect row(:daily, 10, as_of: 9) fails TooEarly { as_of: 9, first_file: 10 }
  expect row(:daily, 10, as_of: 9, lines: []) == "0,0,0,0,0,0"
}

test "with duplicates counted, players and payers still count once" {
  expect row(:daily, 10, method: :duplicates) == "3,2,1,1,2,200"
  expect row(:retention, 10, 1, method: :duplicates) == "3,1,33.33"
  expect row(:cohorts, 11, method: :duplicates) == "2,0,0.00,0"
}

test "with late events dropped, a player whose install is late is only in daily" {
  expect row(:daily, 11, method: :dropping) == "1,2,0,1,2,23"
  expect row(:cohorts, 10, method: :dropping) == "1,1,100.00,100"
  expect row(:daily, 10, method: :duplicates_and_dropping) == "2,1,1,1,1,100"
}

test "dated by arrival, a player can play before installing" {
  expect row(:spending, 12, -1, method: :arrival) == "1,2,23,23"
  expect row(:spending, 12, 0, method: :arrival) == "0,0,0,23"
  expect row(:daily, 12, as_of: 11, method: :arrival) == "0,0,0,0,0,0"
}

test "an install that's counted on two dates leaves the player in the first cohort" {
  expect row(:daily, 13, method: :duplicates_and_arrival) == "1,1,0,0,0,0"
  expect row(:retention, 11, 2, method: :duplicates_and_arrival) == "2,1,50.00"
  expect row(:cohorts, 13, method: :duplicates_and_arrival) == "0,0,,0"
}
