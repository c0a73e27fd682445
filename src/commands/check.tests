// What `check` says of targets that can be met. refusals.tests has the others.
import server/scenarios { run_command, write_file }
import ../sample_targets { huge, launch, lowest_price, one_cohort, small }
import ./helpers { reported, with_targets }

test "check sums up the targets" with scenarios {
  with_targets(small, () => {
    expect run_command("check targets.json")
      == reported(0, ["The targets can be met, with 3 players and 499 cents."])
  })
}

test "--max-size raises the limit, to any whole number" with scenarios {
  with_targets(huge, () => {
    expect run_command("check targets.json --max-size 12884901884").exit_code == 4
    for limit in ["12884901885", "9223372036854775807", "99999999999999999999999"] {
      expect run_command("check targets.json --max-size {limit}")
        == reported(0, ["The targets can be met, with 4,294,967,295 players and 0 cents."])
    }
  })
}

test "a lowest price leaves the totals alone, and adds nothing to the size" with scenarios {
  with_targets(launch(min_price: 99), () => {
    expect run_command("check targets.json")
      == reported(0, ["The targets can be met, with 1,800 players and 27,461 cents."])

    write_file("ten.json", one_cohort(10, others: lowest_price(99)))
    expect run_command("check ten.json --max-size 30")
      == reported(0, ["The targets can be met, with 10 players and 0 cents."])
  })
}
