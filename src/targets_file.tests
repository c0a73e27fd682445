import ./sample_targets { one_cohort }
import ./samples

fn complaint(source: Str) -> Text {
  _ = parse(source) catch e { return e.message }
  "accepted"
}

test "cohorts, days and steps are put in order" {
  read = parse(
    `{"tutorial_steps": ["move", "fight"], "cohorts": {`
      + `"2027-01-05": {"installs": 0, "tutorial": {"move": 0, "fight": 0}},`
      + `"2027-01-04": {"installs": 9, "tutorial": {"fight": 5, "move": 8}, "payers": 2,`
      + `"returning": {"D10": 3, "D2": 4}, "spending": {"D2": {"payers": 2, "cents": 198}}}}}`
  )

  expect read.cohorts.map(cohort => "{cohort.date}") == ["2027-01-04", "2027-01-05"]
  first = read.cohorts[0]
  expect first.steps == [Step { name: "move", players: 8 }, Step { name: "fight", players: 5 }]
  expect first.payers == 2
  expect first.days == [
    Day { age: 0, players: 9 },
    Day { age: 2, players: 4, payers: 2, cents: 198 },
    Day { age: 10, players: 3 },
  ]
}

test "figures that disagree are kept as they were stated" {
  read =
    parse(one_cohort(9, `"returning": {"D0": 4}, "spending": {"D3": {"payers": 2, "cents": 1}}`))
  expect read.cohorts[0].days
    == [Day { age: 0, players: 4 }, Day { age: 3, players: 0, payers: 2, cents: 1 }]
}

test "there's no noise unless it's asked for" {
  expect parse(`{"cohorts": {}}`).noise
    == Noise { duplicates: 0, late_uploads: 0, max_days_late: 3 }
}

test "the lowest price is a cent unless it's stated" {
  expect parse(`{"cohorts": {}}`).min_price == 1
}

test "the lowest price is a whole number from 1 that fits in 64 bits" {
  start = `{"cohorts": {}, "min_purchase_cents": `
  expect parse(start + "9223372036854775807}").min_price == Int.max_value()
  for value in ["0", "-99", "0.99", "99.0", "1e2", "9223372036854775808", `"99"`, "null", "[99]"] {
    expect complaint(start + value + "}").starts_with("min_purchase_cents: ")
  }
}

test "a figure that can't be understood is refused by name" {
  expect complaint(one_cohort(9, `"returning": {"D1": -1}`))
    == "cohorts.2027-01-04.returning.D1: must be 0 to 4294967295"
  expect complaint(one_cohort(9, `"returning": {"D1": 0.4}`))
    == "cohorts.2027-01-04.returning.D1: must be a whole number"
  expect complaint(one_cohort(9, `"returning": {"D-1": 1}`))
    == "cohorts.2027-01-04.returning.D-1: its name must be a day since install, such as D0 or D7"
  expect complaint(one_cohort(9, `"retruning": {}`))
    == "cohorts.2027-01-04.retruning: line 1: retruning isn't allowed here. Did you mean returning?"
  expect complaint(`{"cohorts": {"2027-02-30": {"installs": 1}}}`)
    == "cohorts.2027-02-30: its name must be a date, such as 2026-01-02"
  expect complaint(`{"cohorts": {}, "max_days_late": 0}`) == "max_days_late: must be at least 1"
  expect complaint("\{\n\n,") == "must be JSON, but has a syntax error at line 3, column 1"
}

test "nothing can be stated twice" {
  expect complaint(one_cohort(9, `"returning": {"D1": 1, "D1": 2}`))
    == "cohorts.2027-01-04.returning.D1: appears twice"
  expect complaint(one_cohort(9, `"returning": {"D1": 1, "D01": 2}`))
    == "cohorts.2027-01-04.returning.D01: its name must be a day since install, such as D0 or D7"
  expect complaint(`{"cohorts": {"2027-01-04": {"installs": 1}, "2027-01-04": {"installs": 2}}}`)
    == "cohorts.2027-01-04: appears twice"
  expect complaint(`{"tutorial_steps": ["a", "a"], "cohorts": {}}`)
    == "tutorial_steps lists a twice"
}

test "a cohort states every tutorial step, and no others" {
  expect complaint(one_cohort(9, `"tutorial": {"move": 1}`))
    == "cohorts.2027-01-04.tutorial.move: isn't one of tutorial_steps"
  expect complaint(`{"tutorial_steps": ["move"], "cohorts": {"2027-01-04": {"installs": 1}}}`)
    == "cohorts.2027-01-04.tutorial.move: is needed"
}

test "dates and totals have to fit" {
  expect complaint(`{"cohorts": {"9999-12-28": {"installs": 1}}}`) == "accepted"
  expect complaint(`{"cohorts": {"9999-12-29": {"installs": 1}}}`)
    == "D0 of cohorts.9999-12-29, plus max_days_late, is after the year 9999"

  most = `"spending": {"D0": {"payers": 1, "cents": 9223372036854775807}`
  expect complaint(one_cohort(9, most + "}")) == "accepted"
  expect complaint(one_cohort(9, most + `, "D1": {"payers": 1, "cents": 1}}`))
    == "the cents add up to more than 9223372036854775807"
}

test "a damaged file is read or refused, without a panic" (position: u16, new_byte: u8?) {
  var source = one_cohort(
    9,
    `"returning": {"D1": 4}, "spending": {"D1": {"payers": 2, "cents": 9}}`,
  ).into_bytes()
  at = Int(position) % source.size
  if new_byte is some(byte) { source[at] = byte } else { source.truncate(at) }
  expect not complaint(source.utf8_lossy()).is_empty()
}

// The claims begin with what's read, so a figure that changed here would pass them all.
test "any figures are read just as they're stated, whether or not they agree" (
  seed: Int,
  counts: [Count; 10],
  cents: [u32; 2],
  max_days_late: u16,
  min_price: Price,
) {
  [installs, d0, d2, first, second, d2_payers, d5_payers, payers, duplicates, late_uploads] = counts
  noise = Noise { duplicates, late_uploads, max_days_late: Int(max_days_late) + 1 }
  source = """
    \{"seed": {seed}, "tutorial_steps": ["b", "a"], "duplicates": {duplicates},
    "late_uploads": {late_uploads}, "max_days_late": {noise.max_days_late},
    "min_purchase_cents": {min_price},
    "cohorts": \{"2027-01-04": \{"installs": {installs}, "payers": {payers},
    "returning": \{"D2": {d2}, "D0": {d0}}, "tutorial": \{"a": {second}, "b": {first}},
    "spending": \{"D5": \{"payers": {d5_payers}, "cents": {cents[1]}},
    "D2": \{"payers": {d2_payers}, "cents": {cents[0]}}}}}}
    """

  expect parse(source) == Targets {
    seed,
    step_names: ["b", "a"],
    cohorts: [
      Cohort {
        date: samples.date("2027-01-04"),
        installs,
        steps: [Step { name: "b", players: first }, Step { name: "a", players: second }],
        days: [
          Day { age: 0, players: d0 },
          Day { age: 2, players: d2, payers: d2_payers, cents: cents[0] },
          Day { age: 5, players: 0, payers: d5_payers, cents: cents[1] },
        ],
        payers,
      },
    ],
    min_price,
    noise,
  }
}
