// These tests run the real main on a simulated machine.
import server/scenarios { CommandResult, run_command }

const small = `{"cohorts": {"2027-01-04": {"installs": 3, "returning": {"D1": 2},`
  + `"spending": {"D1": {"payers": 1, "cents": 499}}}}}`

// Runs a test's commands on a machine whose file targets.json holds `source`.
fn with_targets(source: Str, scene: fn()) {
  scenarios.run(main, autostart: false, files: [("targets.json", source)], scene)
}

test "check sums up the targets" with scenarios {
  with_targets(small, () => {
    expect run_command("check targets.json")
      == CommandResult { stdout: "The targets ask for 3 players and 499 cents.\n" }
  })
}

test "targets that can't be read exit with 2" with scenarios {
  with_targets(`{}`, () => {
    expect run_command("check x")
      == CommandResult { exit_code: 2, stderr: "invent-players: \"x\": no such file or folder\n" }
    expect run_command("check targets.json")
      == CommandResult { exit_code: 2, stderr: "invent-players: cohorts: is needed\n" }
  })
}
