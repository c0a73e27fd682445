import ./targets_file

// Returns the part that's named, when these cohorts and duplicates are over the limit.
fn largest_part(cohorts: Str, duplicates: Int) -> Part? {
  stated = targets_file.parse(`{"cohorts": {` + cohorts + "}, \"duplicates\": {duplicates}}")
  refuse_over(stated, default_limit) catch e { return e.largest }
  none
}

test "the part that adds most is named, and on a tie the earliest cohort" {
  cohorts = `"2027-01-04": {"installs": 1000}, "2027-01-06": {"installs": 4000000},`
    + `"2027-01-05": {"installs": 4000000}`
  earliest = Part { name: "cohorts.2027-01-05", size: 12_000_000 }
  expect largest_part(cohorts, 0) == earliest
  expect largest_part(cohorts, 12_000_000) == earliest
  expect largest_part(cohorts, 12_000_001) == Part { name: "duplicates", size: 12_000_001 }
}

test "the part that adds most needn't have the most installs" {
  cohorts = `"2027-01-04": {"installs": 4000000},`
    + `"2027-01-05": {"installs": 3000000, "returning": {"D1": 2000000}}`
  expect largest_part(cohorts, 0) == Part { name: "cohorts.2027-01-05", size: 13_000_000 }
}
