import ./sample_targets { lowest_price, one_cohort, spent_on }
import ./targets_file

fn reported(source: Str) -> List<Text> {
  stated = targets_file.parse(source)
  refuse_any(stated) catch e { return e.messages }
  []
}

// Returns what's reported for a cohort of ten installs, without the cohort's name.
fn of_ten(fields: Str, others: Str = "") -> List<Text> {
  reported(one_cohort(10, fields, others)).map(message => {
    copy message.strip_prefix("cohorts.2027-01-04: ") else panic("each message names the cohort")
  })
}

test "figures that only just fit are accepted" {
  expect of_ten(`"tutorial": {"a": 10, "b": 10}`, `"tutorial_steps": ["a", "b"]`).is_empty()
  expect of_ten(
    `"returning": {"D0": 10, "D1": 10}, "spending": {"D1": {"payers": 10, "cents": 10}},`
      + `"payers": 10`
  ).is_empty()
}

test "retention may rise, since a player can skip a day" {
  expect of_ten(`"returning": {"D1": 0, "D2": 10}`).is_empty()
}

test "a funnel can't grow" {
  expect of_ten(`"tutorial": {"a": 11, "b": 4, "c": 5}`, `"tutorial_steps": ["a", "b", "c"]`) == [
    "tutorial.a (11) is more than installs (10)",
    "tutorial.c (5) is more than the step before it, tutorial.b (4)",
  ]
}

test "only those who installed can play" {
  expect of_ten(`"returning": {"D0": 9, "D7": 11}`) == [
    "returning.D0 (9) differs from installs (10), but installing counts as playing",
    "returning.D7 (11) is more than installs (10)",
  ]
}

test "only those who play can pay" {
  expect of_ten(`"spending": {"D0": {"payers": 11, "cents": 99}, "D2": {"payers": 1, "cents": 9}}`)
    == [
      "spending.D0.payers (11) is more than installs (10), but only those who play can pay",
      "spending.D2.payers (1) is more than returning.D2 (0), but only those who play can pay",
    ]
}

test "payers need cents, and cents need payers" {
  expect of_ten(spent_on("D0", 3, 2)) == [
    "spending.D0.payers (3) is more than spending.D0.cents (2), but a payer spends at least a cent",
  ]
  expect of_ten(spent_on("D0", 0, 1))
    == ["spending.D0.cents (1) can't be spent by spending.D0.payers (0)"]
}

test "each payer needs the lowest price" {
  expect of_ten(spent_on("D0", 3, 297), lowest_price(99)).is_empty()
  expect of_ten(spent_on("D0", 0, 0), lowest_price(99)).is_empty()
  expect of_ten(spent_on("D0", 3, 296), lowest_price(99)) == [
    "spending.D0.cents (296) is too little for spending.D0.payers (3), "
      + "as each spends at least min_purchase_cents (99)",
  ]
  expect of_ten(spent_on("D0", 3, 2), lowest_price(99)).size == 1
  expect of_ten(spent_on("D0", 0, 50), lowest_price(99))
    == of_ten(spent_on("D0", 0, 50), lowest_price(1))
}

test "the payers times the lowest price may pass 64 bits" {
  most = Int.max_value()
  expect of_ten(spent_on("D0", 1, most), lowest_price(most)).is_empty()
  expect of_ten(spent_on("D0", 2, most), lowest_price(most)).size == 1
  expect of_ten(spent_on("D0", 4, most), lowest_price(1 << 62)).size == 1
}

test "a cohort's payers have to fit its days' payers" {
  expect of_ten(`"payers": 2, "spending": {"D0": {"payers": 3, "cents": 9}}`)
    == ["spending.D0.payers (3) is more than the whole cohort's payers (2)"]
  expect of_ten(`"payers": 11, "spending": {"D0": {"payers": 3, "cents": 9}}`) == [
    "payers (11) is more than installs (10)",
    "payers (11) is more than all the payers under spending (3)",
  ]
}

test "noise needs events" {
  expect reported(`{"cohorts": {}, "duplicates": 1}`)
    == ["duplicates (1) has nothing to copy, as there are no installs"]

  cohorts = `{"cohorts": {"2027-01-04": {"installs": 2, "returning": {"D1": 1}}},`
  expect reported(cohorts + `"late_uploads": 3, "duplicates": 999}`).is_empty()
  expect reported(cohorts + `"late_uploads": 4}`) == [
    "late_uploads (4) is more than all installs and returning players (3), "
      + "but each takes one player's day",
  ]
}

test "no contradiction hides another, on its day, in its cohort or in the noise" {
  expect reported(
    `{"tutorial_steps": ["a"], "duplicates": 7, "late_uploads": 6, "cohorts": {`
      + `"2027-01-05": {"installs": 0, "tutorial": {"a": 0}, "payers": 1},`
      + `"2027-01-04": {"installs": 0, "tutorial": {"a": 8}, "payers": 3, "returning": {"D9": 5},`
      + `"spending": {"D9": {"payers": 6, "cents": 4}}}}}`
  ).map(message => copy message.cut(',').0)
    == [
      "cohorts.2027-01-04: tutorial.a (8) is more than installs (0)",
      "cohorts.2027-01-04: returning.D9 (5) is more than installs (0)",
      "cohorts.2027-01-04: spending.D9.payers (6) is more than returning.D9 (5)",
      "cohorts.2027-01-04: spending.D9.payers (6) is more than the whole cohort's payers (3)",
      "cohorts.2027-01-04: spending.D9.payers (6) is more than spending.D9.cents (4)",
      "cohorts.2027-01-04: payers (3) is more than installs (0)",
      "cohorts.2027-01-05: payers (1) is more than installs (0)",
      "cohorts.2027-01-05: payers (1) is more than all the payers under spending (0)",
      "duplicates (7) has nothing to copy",
      "late_uploads (6) is more than all installs and returning players (5)",
    ]
}
