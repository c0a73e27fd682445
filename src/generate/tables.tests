import ../samples
import ../targets { Day, Noise, Step }

// Any two columns of a table differ in some row, so a figure under the wrong name will show.
fn sample_table(name: Str) -> Text {
  date = samples.date("1970-01-11")
  first = Activity { installs: 40, players: 38, sessions: 57, payers: 3, purchases: 4, cents: 900 }
  rest = Activity { installs: 0, players: 2, sessions: 5, payers: 1, purchases: 3, cents: 70 }
  back = Activity { installs: 0, players: 10, sessions: 13, payers: 5, purchases: 6, cents: 30 }
  whole = Activity { installs: 40, players: 40, sessions: 62, payers: 4, purchases: 7, cents: 970 }

  counted = Recount {
    cohorts: Map.of_pairs([
      (
        10,
        CohortCount {
          installs: 40,
          payers: 8,
          by_step: Map.of_pairs([(1, 6), (0, 30)]),
          by_age: Map.of_pairs([(2, back), (0, whole)]),
        },
      ),
    ]),
    files: Map.of_pairs([
      (
        12,
        Traffic {
          on_time: 32,
          late: 14,
          duplicates: 9,
          late_uploads: 2,
          news: Map.of_pairs([(12, back), (10, rest)]),
        },
      ),
      (10, Traffic { on_time: 193, news: Map.of_pairs([(10, first)]) }),
    ]),
  }

  // The tables take only their rows from the targets, so none of these figures may show.
  stated = Targets {
    seed: 1,
    step_names: ["move", "finish"],
    min_price: 1,
    cohorts: [
      Cohort {
        date,
        installs: 999,
        steps: [Step { name: "move", players: 999 }, Step { name: "finish", players: 999 }],
        days: [0, 2].map(age => Day { age, players: 999, payers: 999, cents: 999 }),
        payers: 999,
      },
    ],
    noise: Noise { duplicates: 999, late_uploads: 999, max_days_late: 2 },
  }

  all(stated, counted).first_where(each => each.name == name)?.text else panic("no such table")
}

test "the tables by date have each figure under its own name" {
  expect sample_table("daily").lines() == [
    "date,installs,players,sessions,payers,purchases,cents",
    "1970-01-11,40,40,62,4,7,970",
    "1970-01-12,0,0,0,0,0,0",
    "1970-01-13,0,10,13,5,6,30",
  ]
  expect sample_table("daily_as_of").lines() == [
    "as_of,date,installs,players,sessions,payers,purchases,cents",
    "1970-01-11,1970-01-11,40,38,57,3,4,900",
    "1970-01-13,1970-01-11,40,40,62,4,7,970",
    "1970-01-13,1970-01-13,0,10,13,5,6,30",
  ]
  expect sample_table("files").lines() == [
    "date,lines,on_time,late,duplicate,late_uploads",
    "1970-01-11,193,193,0,0,0",
    "1970-01-13,55,32,14,9,2",
  ]
}

test "the tables by cohort have each figure under its own name" {
  expect sample_table("retention").lines() == [
    "install_date,day,installs,players,percent",
    "1970-01-11,0,40,40,100.00",
    "1970-01-11,2,40,10,25.00",
  ]
  expect sample_table("funnel").lines() == [
    "install_date,step,players,percent_of_installs,percent_of_previous",
    "1970-01-11,move,30,75.00,75.00",
    "1970-01-11,finish,6,15.00,20.00",
  ]
  expect sample_table("spending").lines() == [
    "install_date,day,payers,purchases,cents,cumulative_cents",
    "1970-01-11,0,4,7,970,970",
    "1970-01-11,2,5,6,30,1000",
  ]
  expect sample_table("cohorts").lines() == [
    "install_date,installs,payers,percent_paying,cents",
    "1970-01-11,40,8,20.00,1000",
  ]
}

test "percentages round halves up, and are blank for nobody" {
  expect percent(1, 800) == "0.13"
  expect percent(1, 3) == "33.33"
  expect percent(3, 3) == "100.00"
  expect percent(0, 3) == "0.00"
  expect percent(0, 0) == ""
}
