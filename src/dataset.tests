import tasks
import ./events { Event, date_of }
import ./generate/tables
import ./samples { Person }
import ./targets { Cohort, Day, Noise, Step }
import ./targets_file

data Expected { tables: List<tables.Table> }

fn expected_for(stated: Targets) -> Expected {
  Expected { tables: tables.all(stated, invent(stated).counted) }
}

fn Expected.rows(self, name: Str) -> List<Str> {
  found = @tables.first_where(each => each.name == name) else panic("there's no such table")
  copy found.text.lines()[1..]
}

test "the tables show the stated figures, whatever the seed and the noise" (seed: Int) {
  source = `{"tutorial_steps": ["move", "aim, fire"], "duplicates": 40, "late_uploads": 13,`
    + `"cohorts": {"2027-01-03": {"installs": 0, "tutorial": {"move": 0, "aim, fire": 0}},`
    + `"2027-01-04": {"installs": 8, "returning": {"D1": 3, "D3": 2},`
    + `"tutorial": {"move": 6, "aim, fire": 4}, "payers": 3,`
    + `"spending": {"D0": {"payers": 2, "cents": 598}, "D3": {"payers": 2, "cents": 2}}}}}`
  made = expected_for(Targets { ..targets_file.parse(source), seed })

  expect made.rows("retention") == [
    "2027-01-03,0,0,0,",
    "2027-01-04,0,8,8,100.00",
    "2027-01-04,1,8,3,37.50",
    "2027-01-04,3,8,2,25.00",
  ]
  expect made.rows("funnel")[2..]
    == ["2027-01-04,move,6,75.00,75.00", `2027-01-04,"aim, fire",4,50.00,66.67`]
  expect made.rows("spending")[2..] == ["2027-01-04,1,0,0,0,598", "2027-01-04,3,2,2,2,600"]
  expect made.rows("cohorts") == ["2027-01-03,0,0,,0", "2027-01-04,8,3,37.50,600"]
  expect made.rows("daily").size == 5 and made.rows("daily")[3] == "2027-01-06,0,0,0,0,0,0"
}

test "no cohorts give no events and empty tables" {
  stated = targets_file.parse(`{"cohorts": {}}`)
  expect invent(stated).delivered.is_empty()
  expect expected_for(stated).tables.all(each => each.text.lines().size == 1)
}

test "neither noise nor another cohort changes what a player does" (
  first: Person,
  others: List<Person>,
  seed: Int,
) {
  people = others + [first]
  clean = Targets {
    seed,
    step_names: ["step0", "step1", "step2"],
    cohorts: [samples.cohort_of(people, "2027-01-04", true)],
    min_price: 1,
    noise: Noise { duplicates: 0, late_uploads: 0, max_days_late: 1 },
  }

  noise = Noise { duplicates: 9, late_uploads: people.size, max_days_late: 5 }
  earlier = samples.cohort_of(people, "2027-01-03", false)

  expect events_of(Targets { ..clean, noise }) == events_of(clean)
  expect events_of(Targets { ..clean, cohorts: [earlier, clean.cohorts[0]] })
    .has_all(events_of(clean))
}

fn events_of(stated: Targets) -> Set<Event> {
  Set.of(invent(stated).delivered.map(delivery => delivery.event))
}

// This stops the test if inventing the players takes more memory than that.
fn invent_within(bytes: Int, stated: Targets) -> Size {
  tasks.isolated(limits: tasks.Limits { memory: bytes }, () => invent(stated).delivered.size)
}

test "three years of retention take little memory, if few players return" {
  returning = List.filled_by(1095, i => "\"D{i + 1}\": 1").join(",")
  source = `{"cohorts": {"2027-01-04": {"installs": 10000, "returning": {` + returning + "}}}}"
  expect invent_within(20 << 20, targets_file.parse(source)) > 30_000
}

// Each cohort's keenest player reaches every step, and plays and pays on every day.
fn one_keen_player(cohort_count: Int, installs: Int, day_count: Int, step_count: Int) -> Targets {
  step_names = List.filled_by(step_count, i => "step{i}")
  cohorts = List.filled_by(cohort_count, i => Cohort {
    date: date_of(i),
    installs,
    steps: step_names.map(name => Step { name, players: 1 }),
    days: List.filled_by(day_count, age => {
      Day { age, players: if age == 0 { installs } else { 1 }, payers: 1, cents: 99 }
    }),
    payers: none,
  })

  noise = Noise { duplicates: installs, late_uploads: installs, max_days_late: day_count }
  Targets { seed: 1, step_names, cohorts, min_price: 1, noise }
}

// A table with a cell for each player and day, or each player and step, would far exceed this.
test "memory goes by the events, whatever the shape of the targets" {
  (cohorts, installs, days, steps) = each(
    (1, 4000, 1, 0),
    (1, 4000, 4000, 0),
    (1, 4000, 1, 8000),
    (1, 1, 4000, 8000),
    (4000, 1, 1, 0),
    (20, 200, 200, 200),
  )

  stated = one_keen_player(cohorts, installs, days, steps)
  lines = invent(stated).delivered.size
  expect invent_within(500 * lines, stated) == lines
}
