// What `generate` writes, and what it leaves when it fails or is stopped.
import file_details
import io
import unix { SignalKind }
import server/scenarios {
  check_all_or_nothing, check_concurrent, read_file, run_command, set_disk_fault, start_command,
  write_file,
}
import ../sample_targets { launch, one_cohort, size_50, small, three_players }
import ./helpers { everything, refused, reported, with_targets }

test "generate writes a file for each date, and keeps the targets" with scenarios {
  with_targets(small, () => {
    expect run_command("generate targets.json --out o").stdout
      .starts_with("Wrote 3 players and 499")
    expect read_file("o/targets.json") == small
    expect read_file("o/expected/cohorts.csv")
      == "install_date,installs,payers,percent_paying,cents\n2027-01-04,3,1,33.33,499\n"
    expect read_file("o/events/2027-01-04.jsonl")?.count(`"install"`) == 3
    expect read_file("o/events/2027-01-05.jsonl")?.count(`"install"`) == 0
  })
}

test "a lowest price of one cent gives as many lines as ever" with scenarios {
  with_targets(launch(min_price: 1), () => {
    expect run_command("generate targets.json --out run")
      == reported(0, ["Wrote 1,800 players and 27,461 cents, in 16,429 lines of events."])
  })
}

test "generate leaves a folder that has files in it alone, and writes nothing" with scenarios {
  with_targets(each(small, one_cohort(3)), () => {
    write_file("o/mine", "precious")
    before = everything()
    expect run_command("generate targets.json --out o")
      == refused(3, `can't write the output: "o": it already exists`)
    expect read_file("o/mine") == "precious" and everything() == before
  })
}

test "generate takes run/. as the folder run" with scenarios {
  with_targets(size_50, () => {
    expect run_command("generate targets.json --out run/. --max-size 50")
      == reported(0, ["Wrote 10 players and 500 cents, in 69 lines of events."])
    expect read_file("run/targets.json") == size_50
  })
}

test "generate doesn't need to see the current folder" with scenarios {
  with_targets(small, () => {
    write_file("/tmp/targets.json", small)
    scenarios.main_host().run_function(() => io.make_folders("/tmp/o"))
    scenarios.main_host().run_function(() => file_details.chmod(".", 0o000))
    expect run_command("generate /tmp/targets.json --out /tmp/o").exit_code == 0
  })
}

test "whatever fails, the folder is whole or missing" with scenarios {
  with_targets(small, () => check_all_or_nothing("generate targets.json --out o"))
}

// Each sync takes a second, so the signals land in every one of them in turn.
test "a run that's stopped leaves the output whole or as it was, and no more" with scenarios {
  signal = each(SignalKind.int, SignalKind.term, SignalKind.hup)
  is_empty_folder = each(false, true)
  with_targets(small, () => {
    host = scenarios.main_host()
    expect run_command("generate targets.json --out o").exit_code == 0
    whole = everything()

    var delay = 500ms
    loop {
      set_disk_fault(:ok, optional: true)
      host.run_function(() => io.remove_tree("o"))
      if is_empty_folder { host.run_function(() => io.make_folders("o")) }
      before = everything()

      set_disk_fault(:slow(1s))
      stopped = start_command("generate targets.json --out o")
      if stopped.wait_for_exit(delay) is not none { break }

      // Someone who sees no answer asks again.
      stopped.signal(signal)
      if stopped.wait_for_exit(250ms) is none { stopped.signal(signal) }

      expect stopped.wait_for_exit(1m) == Int(signal.exit_code())
      expect stopped.stdout() == "" and stopped.stderr() == ""
      expect everything() == before or everything() == whole
      delay += 1s
    }

    expect delay > 1s and everything() == whole
  })
}

test "two runs at once don't mix their files" with scenarios {
  with_targets(small, () => {
    write_file("other.json", three_players(cents: 5))
    check_concurrent("generate targets.json --out o", "generate other.json --out o", busy: ["busy"])
  })
}
