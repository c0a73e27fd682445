// The targets that all three commands refuse, and refuse alike.
import server/scenarios { CommandResult, read_file, run_command, write_file }
import ../sample_targets {
  contradictory, huge, lowest_price, one_cohort, size_50, small, spent_on, three_players, with_d0,
}
import ./helpers { compared, everything, refused, reported, with_targets }

// Expects all three commands to refuse targets.json alike, and `generate` to write nothing.
fn refusal_by_all(options: Str = "") -> CommandResult {
  found = run_command("check targets.json {options}")
  before = everything()
  expect run_command("generate targets.json --out o {options}") == found
  expect everything() == before

  // The targets are refused first, so it makes no difference whether the export can be read.
  for header in ["date,cents", "nonsense"] { expect compared("daily {options}", [header]) == found }
  found
}

test "targets that can't be read exit with 2" with scenarios {
  with_targets(`{}`, () => {
    expect run_command("check x") == refused(2, `"x": no such file or folder`)
    expect refusal_by_all() == refused(2, "cohorts: is needed")
  })
}

test "a lowest price that's malformed or can't be met is refused by name" with scenarios {
  (min_price, exit_code) = each(("0", 2), ("0.99", 2), ("500", 1))
  with_targets(three_players(499, lowest_price(min_price)), () => {
    found = refusal_by_all()
    expect found.exit_code == exit_code and found.stdout == ""
    expect found.stderr.contains("min_purchase_cents")
  })
}

test "every contradiction is named, and the exit code is 1" with scenarios {
  with_targets(contradictory, () => {
    expect refusal_by_all() == refused(1, "the targets have 2 contradictions", [
      "cohorts.2027-01-04: returning.D1 (4) is more than installs (3)",
      "cohorts.2027-01-05: payers (1) is more than all the payers under spending (0)",
    ])
  })
}

test "a cohort's contradictions are listed by step, and then by day" with scenarios {
  fields = `
    "returning": {"D7": 11}, "tutorial": {"move": 11, "finish": 4}, "payers": 2,
    "spending": {"D0": {"payers": 0, "cents": 5}, "D2": {"payers": 1, "cents": 99}}
    `
  with_targets(one_cohort(10, fields, `"tutorial_steps": ["move", "finish"]`), () => {
    expect refusal_by_all() == refused(1, "the targets have 5 contradictions", [
      "cohorts.2027-01-04: tutorial.move (11) is more than installs (10)",
      "cohorts.2027-01-04: spending.D0.cents (5) can't be spent by spending.D0.payers (0)",
      "cohorts.2027-01-04: spending.D2.payers (1) is more than returning.D2 (0), "
        + "but only those who play can pay",
      "cohorts.2027-01-04: returning.D7 (11) is more than installs (10)",
      "cohorts.2027-01-04: payers (2) is more than all the payers under spending (1)",
    ])
  })
}

test "a day that's one cent short of the lowest price is a contradiction" with scenarios {
  with_targets(one_cohort(10, spent_on("D0", 3, 296), lowest_price(99)), () => {
    expect refusal_by_all() == refused(1, "the targets have 1 contradiction", [
      "cohorts.2027-01-04: spending.D0.cents (296) is too little for spending.D0.payers (3), "
        + "as each spends at least min_purchase_cents (99)",
    ])
  })
}

fn wrong_d0(d0: Int, installs: Int) -> Text {
  "cohorts.2027-01-04: returning.D0 ({d0}) differs from installs ({installs}), "
    + "but installing counts as playing"
}

test "a wrong D0 doesn't make late_uploads contradictory" with scenarios {
  with_targets(with_d0(1000, 100, late_uploads: each(200, 1041)), () => {
    expect refusal_by_all() == refused(1, "the targets have 1 contradiction", [wrong_d0(100, 1000)])
  })
}

test "a wrong D0 doesn't hide too many late uploads, or change the sum" with scenarios {
  (installs, d0, sum) = each((1000, 100, 1041), (100, 1000, 141))
  with_targets(with_d0(installs, d0, late_uploads: sum + 1), () => {
    expect refusal_by_all() == refused(1, "the targets have 2 contradictions", [
      wrong_d0(d0, installs),
      "late_uploads ({sum + 1}) is more than all installs and returning players ({sum}), "
        + "but each takes one player's day",
    ])
  })
}

fn too_big(size: Str, limit: Str, largest_part: Str) -> CommandResult {
  refused(
    4,
    "the targets' size is {size}, which is over the limit of {limit}. The most comes from "
      + "cohorts.2027-01-04 ({largest_part}). If that's no slip, --max-size raises the limit",
  )
}

test "a few zeros too many exit with 4, and the message says where to look" with scenarios {
  with_targets(huge, () => {
    expect refusal_by_all()
      == too_big("12,884,901,885", limit: "20,000,000", largest_part: "12,884,901,885")
  })
}

test "the limit is 20,000,000, and a size equal to it passes" with scenarios {
  cohort = `"returning": {"D0": 6666666}`
  with_targets(one_cohort(6_666_666, cohort, `"duplicates": 2, "late_uploads": 1000`), () => {
    expect run_command("check targets.json")
      == reported(0, ["The targets can be met, with 6,666,666 players and 0 cents."])

    write_file(
      "targets.json",
      one_cohort(6_666_666, cohort, `"duplicates": 3, "late_uploads": 1000`),
    )
    expect refusal_by_all()
      == too_big("20,000,001", limit: "20,000,000", largest_part: "19,999,998")
  })
}

test "--max-size lowers the limit too, and changes no file" with scenarios {
  with_targets(size_50, () => {
    expect refusal_by_all("--max-size 49") == too_big("50", limit: "49", largest_part: "47")

    wrote = reported(0, ["Wrote 10 players and 500 cents, in 69 lines of events."])
    expect run_command("generate targets.json --out o --max-size 50") == wrote
    expect run_command("generate targets.json --out plain") == wrote
    for name in ["targets.json", "events/2027-01-04.jsonl", "expected/daily_as_of.csv"] {
      expect read_file("o/{name}") is some(text) and read_file("plain/{name}") == text
    }
  })
}

test "any other --max-size exits with 2" with scenarios {
  with_targets(small, () => {
    for command in ["check targets.json", "generate targets.json --out o"] {
      for limit in ["0", "-1", "-99999999999999999999999", "1.5", "1e9", "20,000", "lots", ""] {
        found = run_command("{command} --max-size={limit}")
        expect found.exit_code == 2 and found.stderr.contains("--max-size")
      }
    }
  })
}

test "other mistakes are reported whatever the size" with scenarios {
  too_many_payers = `"returning": {"D1": 5}, ` + spent_on("D1", 6, 600)
  with_targets(one_cohort(4_294_967_295, too_many_payers), () => {
    found = refusal_by_all()
    expect found.exit_code == 1 and found.stderr.contains("spending.D1.payers")

    write_file("targets.json", one_cohort(4_294_967_295, `"payer": 1`))
    expect refusal_by_all().exit_code == 2
  })
}
