// These tests run the real main on a simulated machine.
import file_details
import unix { SignalKind }
import server/scenarios {
  CommandResult, check_all_or_nothing, check_concurrent, read_file, run_command, set_disk_fault,
  start_command, write_file,
}
import ./sample_targets {
  contradictory, huge, launch, lowest_price, noisy, one_cohort, one_day, quiet, size_50, small,
  spent_on, three_players, with_d0, with_steps,
}

// Runs a test's commands on a machine whose file targets.json holds `source`.
fn with_targets(source: Str, scene: fn()) {
  scenarios.run(main, autostart: false, files: [("targets.json", source)], scene)
}

// A command that ran to its end, and printed these lines.
fn reported(exit_code: Int, lines: [Str]) -> CommandResult {
  CommandResult { exit_code, stdout: lines.join("\n") + "\n" }
}

// A command that was refused with this message, after listing any contradictions.
fn refused(exit_code: Int, message: Str, contradictions: [Str] = []) -> CommandResult {
  listed = contradictions.map(line => "{line}\n").join("")
  CommandResult { exit_code, stderr: "{listed}invent-players: {message}\n" }
}

// `arguments` are the table and any options.
fn compared(arguments: Str, rows: [Str]) -> CommandResult {
  write_file("mine.csv", rows.join("\n") + "\n")
  run_command("compare targets.json {arguments} mine.csv")
}

// Lists everything in the current folder, hidden or not, with each file's text.
fn everything() -> List<(Text, Text?)> {
  paths = scenarios.main_host().run_function(() => io.walk(".", _ => true).map(entry => entry.name))
  paths.map(path => (path, read_file(path)))
}

// Expects all three commands to refuse targets.json alike, and `generate` to write nothing.
fn refusal_by_all(options: Str = "") -> CommandResult {
  found = run_command("check targets.json {options}")
  before = everything()
  expect run_command("generate targets.json --out o {options}") == found
  expect everything() == before

  // The targets are refused first, so it makes no difference whether the export can be read.
  for header in ["date,cents", "nonsense"] { expect compared("daily {options}", [header]) == found }
  found
}

test "check sums up the targets" with scenarios {
  with_targets(small, () => {
    expect run_command("check targets.json")
      == reported(0, ["The targets can be met, with 3 players and 499 cents."])
  })
}

test "targets that can't be read exit with 2" with scenarios {
  with_targets(`{}`, () => {
    expect run_command("check x") == refused(2, `"x": no such file or folder`)
    expect refusal_by_all() == refused(2, "cohorts: is needed")
  })
}

test "every contradiction is named, and the exit code is 1" with scenarios {
  with_targets(contradictory, () => {
    expect refusal_by_all() == refused(1, "the targets have 2 contradictions", [
      "cohorts.2027-01-04: returning.D1 (4) is more than installs (3)",
      "cohorts.2027-01-05: payers (1) is more than all the payers under spending (0)",
    ])
  })
}

fn too_big(size: Str, limit: Str, largest_part: Str) -> CommandResult {
  refused(
    4,
    "the targets' size is {size}, which is over the limit of {limit}. The most comes from "
      + "cohorts.2027-01-04 ({largest_part}). If that's no slip, --max-size raises the limit",
  )
}

test "a few zeros too many exit with 4, and the message says where to look" with scenarios {
  with_targets(huge, () => {
    expect refusal_by_all()
      == too_big("12,884,901,885", limit: "20,000,000", largest_part: "12,884,901,885")
  })
}

test "the limit is 20,000,000, and a size equal to it passes" with scenarios {
  cohort = `"returning": {"D0": 6666666}`
  with_targets(one_cohort(6_666_666, cohort, `"duplicates": 2, "late_uploads": 1000`), () => {
    expect run_command("check targets.json")
      == reported(0, ["The targets can be met, with 6,666,666 players and 0 cents."])

    write_file(
      "targets.json",
      one_cohort(6_666_666, cohort, `"duplicates": 3, "late_uploads": 1000`),
    )
    expect refusal_by_all()
      == too_big("20,000,001", limit: "20,000,000", largest_part: "19,999,998")
  })
}

test "--max-size raises the limit, to any whole number" with scenarios {
  with_targets(huge, () => {
    expect run_command("check targets.json --max-size 12884901884").exit_code == 4
    for limit in ["12884901885", "9223372036854775807", "99999999999999999999999"] {
      expect run_command("check targets.json --max-size {limit}")
        == reported(0, ["The targets can be met, with 4,294,967,295 players and 0 cents."])
    }
  })
}

test "--max-size lowers the limit too, and changes no file" with scenarios {
  with_targets(size_50, () => {
    expect refusal_by_all("--max-size 49") == too_big("50", limit: "49", largest_part: "47")

    wrote = reported(0, ["Wrote 10 players and 500 cents, in 69 lines of events."])
    expect run_command("generate targets.json --out o --max-size 50") == wrote
    expect run_command("generate targets.json --out plain") == wrote
    for name in ["targets.json", "events/2027-01-04.jsonl", "expected/daily_as_of.csv"] {
      expect read_file("o/{name}") is some(text) and read_file("plain/{name}") == text
    }
  })
}

test "any other --max-size exits with 2" with scenarios {
  with_targets(small, () => {
    for command in ["check targets.json", "generate targets.json --out o"] {
      for limit in ["0", "-1", "-99999999999999999999999", "1.5", "1e9", "20,000", "lots", ""] {
        found = run_command("{command} --max-size={limit}")
        expect found.exit_code == 2 and found.stderr.contains("--max-size")
      }
    }
  })
}

test "other mistakes are reported whatever the size" with scenarios {
  too_many_payers = `"returning": {"D1": 5}, ` + spent_on("D1", 6, 600)
  with_targets(one_cohort(4_294_967_295, too_many_payers), () => {
    found = refusal_by_all()
    expect found.exit_code == 1 and found.stderr.contains("spending.D1.payers")

    write_file("targets.json", one_cohort(4_294_967_295, `"payer": 1`))
    expect refusal_by_all().exit_code == 2
  })
}

test "generate writes a file for each date, and keeps the targets" with scenarios {
  with_targets(small, () => {
    expect run_command("generate targets.json --out o").stdout
      .starts_with("Wrote 3 players and 499")
    expect read_file("o/targets.json") == small
    expect read_file("o/expected/cohorts.csv")
      == "install_date,installs,payers,percent_paying,cents\n2027-01-04,3,1,33.33,499\n"
    expect read_file("o/events/2027-01-04.jsonl")?.count(`"install"`) == 3
    expect read_file("o/events/2027-01-05.jsonl")?.count(`"install"`) == 0
  })
}

test "generate leaves a folder that has files in it alone" with scenarios {
  with_targets(small, () => {
    write_file("o/mine", "precious")
    expect run_command("generate targets.json --out o")
      == refused(3, `can't write the output: "o": it already exists`)
    expect read_file("o/mine") == "precious" and read_file("o/targets.json") is none
  })
}

test "generate takes run/. as the folder run" with scenarios {
  with_targets(size_50, () => {
    expect run_command("generate targets.json --out run/. --max-size 50")
      == reported(0, ["Wrote 10 players and 500 cents, in 69 lines of events."])
    expect read_file("run/targets.json") == size_50
  })
}

test "generate doesn't need to see the current folder" with scenarios {
  with_targets(small, () => {
    write_file("/tmp/targets.json", small)
    scenarios.main_host().run_function(() => io.make_folders("/tmp/o"))
    scenarios.main_host().run_function(() => file_details.chmod(".", 0o000))
    expect run_command("generate /tmp/targets.json --out /tmp/o").exit_code == 0
  })
}

test "whatever fails, the folder is whole or missing" with scenarios {
  with_targets(small, () => check_all_or_nothing("generate targets.json --out o"))
}

// Each sync takes a second, so the signals land in every one of them in turn.
test "a run that's stopped leaves the output whole or as it was, and no more" with scenarios {
  signal = each(SignalKind.int, SignalKind.term, SignalKind.hup)
  is_empty_folder = each(false, true)
  with_targets(small, () => {
    host = scenarios.main_host()
    expect run_command("generate targets.json --out o").exit_code == 0
    whole = everything()

    var delay = 500ms
    loop {
      set_disk_fault(:ok, optional: true)
      host.run_function(() => io.remove_tree("o"))
      if is_empty_folder { host.run_function(() => io.make_folders("o")) }
      before = everything()

      set_disk_fault(:slow(1s))
      stopped = start_command("generate targets.json --out o")
      if stopped.wait_for_exit(delay) is not none { break }

      // Someone who sees no answer asks again.
      stopped.signal(signal)
      if stopped.wait_for_exit(250ms) is none { stopped.signal(signal) }

      expect stopped.wait_for_exit(1m) == Int(signal.exit_code())
      expect stopped.stdout() == "" and stopped.stderr() == ""
      expect everything() == before or everything() == whole
      delay += 1s
    }

    expect delay > 1s and everything() == whole
  })
}

test "two runs at once don't mix their files" with scenarios {
  with_targets(small, () => {
    write_file("other.json", three_players(cents: 5))
    check_concurrent("generate targets.json --out o", "generate other.json --out o", busy: ["busy"])
  })
}

test "compare takes an export as a spreadsheet writes it, and writes no file" with scenarios {
  with_targets(noisy, () => {
    write_file(
      "mine.csv",
      "\u{feff}CENTS,Date,Arpu,Players,region\r\n,2027-01-07,0,2,all\r\n"
        + "\"1,410\",2027-01-04,117.5,12,all\r\n998.0,2027-01-05,199.6,5,all\r\n",
    )

    before = everything()
    expect run_command("compare targets.json daily mine.csv")
      == reported(0, ["players: matches", "cents: matches", "Not compared: Arpu, region"])
    expect everything() == before
  })
}

test "compare lists differences in the table's order, as they're written" with scenarios {
  with_targets(noisy, () => {
    expect compared("funnel", [
      "install_date,step,players,percent_of_installs,percent_of_previous",
      "2027-01-04,finish,4.4,33.333333333333336,44.445%",
      "2027-01-04,move,,74.995%,75",
    ])
      == reported(5, [
        "2027-01-04 move players: expected 9, got nothing",
        "2027-01-04 finish players: expected 4, got 4.4",
        "2027-01-04 finish percent_of_previous: expected 44.44, got 44.445%",
        "players: 2 wrong, fits no known mistake",
        "percent_of_installs: matches",
        "percent_of_previous: 1 wrong, fits no known mistake",
      ])
  })
}

test "a missing row counts as blanks, and an extra one is judged by the events" with scenarios {
  with_targets(noisy, () => {
    expect compared("cohorts", ["install_date,payers,percent_paying", "2027-01-03,0,5"])
      == reported(5, [
        "2027-01-03 percent_paying: expected nothing, got 5",
        "2027-01-04 payers: expected 3, got nothing",
        "2027-01-04 percent_paying: expected 25.00, got nothing",
        "payers: 1 wrong, fits no known mistake",
        "percent_paying: 2 wrong, fits no known mistake",
      ])
  })
}

test "a spending row without payers may be left out, or added" with scenarios {
  with_targets(quiet, () => {
    expect compared("spending", [
      "install_date,day,cents,cumulative_cents",
      "2027-01-04,-1,0,0",
      "2027-01-04,0,1410,1410",
      "2027-01-04,1,998,2408",
      "2027-01-04,2,0,2408",
    ])
      == reported(0, [
        "cents: matches",
        "cumulative_cents: matches",
        "Not ruled out: duplicates counted, late events dropped, dated by arrival",
      ])
  })
}

test "--as-of leaves out the later event files" with scenarios {
  with_targets(noisy, () => {
    rows: List<Str> = ["date,players,cents", "2027-01-04,10,1410", "2027-01-05,4,998"]
    expect compared("daily --as-of 2027-01-05", rows) == reported(5, [
      "2027-01-04 players: expected 11, got 10",
      "players: 1 wrong, fits late events dropped or dated by arrival",
      "cents: matches",
    ])
  })
}

test "an export or a command that can't be read exits with 2" with scenarios {
  with_targets(noisy, () => {
    expect compared("retention", [
      "install_date,day,players",
      "2027-01-04,1,5",
      "2027-01-04,0,12",
      "2027-01-04,D1,5",
    ]) == refused(2, "line 4 of the export: this row repeats an earlier one")

    write_file("fine.csv", "date,players\n")
    for arguments in ["daily missing.csv", "files fine.csv", "daily fine.csv --as-of 2027-02-30"] {
      found = run_command("compare targets.json {arguments}")
      expect found.exit_code == 2 and found.stdout == ""
    }
  })
}

test "two mistakes are named together only if neither fits alone" with scenarios {
  with_targets(noisy, () => {
    expect compared("daily", [
      "date,cents,payers,players,installs",
      "2027-01-04,1857,2,10,11",
      "2027-01-05,998,2,4,0",
      "2027-01-07,0,0,2,0",
    ])
      == reported(5, [
        "2027-01-04 installs: expected 12, got 11",
        "2027-01-04 players: expected 12, got 10",
        "2027-01-04 cents: expected 1410, got 1857",
        "2027-01-05 players: expected 5, got 4",
        "installs: 1 wrong, fits duplicates counted and late events dropped",
        "players: 2 wrong, fits late events dropped",
        "payers: matches",
        "cents: 1 wrong, fits duplicates counted",
      ])
  })
}

test "a mistake has to fit the rows that only it has" with scenarios {
  with_targets(noisy, () => {
    rows: List<Str> = [
      "install_date,day,players",
      "2027-01-06,0,1",
      "2027-01-05,D0,1",
      "2027-01-04,3,3",
      "2027-01-04,2,1",
      "2027-01-04,1,3",
      "2027-01-04,0,10",
    ]

    expect compared("retention", rows) == reported(5, [
      "2027-01-04 D0 players: expected 12, got 10",
      "2027-01-04 D1 players: expected 5, got 3",
      "2027-01-04 D2 players: expected 0, got 1",
      "2027-01-04 D3 players: expected 2, got 3",
      "2027-01-05 D0 players: expected 0, got 1",
      "2027-01-06 D0 players: expected 0, got 1",
      "players: 6 wrong, fits dated by arrival",
    ])

    expect compared("retention", rows.filter(row => row != "2027-01-06,0,1")).stdout
      .ends_with("players: 5 wrong, fits no known mistake\n")
  })
}

test "duplicates can take the cents past 64 bits" with scenarios {
  rich = one_cohort(1, spent_on("D0", 1, Int.max_value()), `"duplicates": 1000`)
  with_targets(rich, () => {
    expect compared("cohorts", ["install_date,cents", "2027-01-04,9223372036854775807"])
      == reported(0, ["cents: matches", "Not ruled out: late events dropped, dated by arrival"])
  })
}

test "the tables match their own targets, whatever a step is called" with scenarios {
  names: List<Text> = [
    "a",
    "A",
    " a ",
    "a,b",
    "\"",
    "a\r\nb",
    "a\rb",
    "=1+1",
    "\u{feff}a",
    "D7",
    "step",
  ]
  source = with_steps(names, date: "0000-01-01", others: `"duplicates": 9, "late_uploads": 3`)
  with_targets(each(source, noisy, `{"cohorts": {}}`), () => {
    expect run_command("generate targets.json --out o").exit_code == 0
    for layout in Layout.all {
      found = run_command("compare targets.json {layout.name} o/expected/{layout.name}.csv")
      expect found.exit_code == 0 and found.stdout.count(": matches\n") == layout.columns().size
    }
  })
}

test "a lowest price leaves the totals alone, and adds nothing to the size" with scenarios {
  with_targets(launch(min_price: 99), () => {
    expect run_command("check targets.json")
      == reported(0, ["The targets can be met, with 1,800 players and 27,461 cents."])

    write_file("ten.json", one_cohort(10, others: lowest_price(99)))
    expect run_command("check ten.json --max-size 30")
      == reported(0, ["The targets can be met, with 10 players and 0 cents."])
  })
}

test "a lowest price of one cent gives as many lines as ever" with scenarios {
  with_targets(launch(min_price: 1), () => {
    expect run_command("generate targets.json --out run")
      == reported(0, ["Wrote 1,800 players and 27,461 cents, in 16,429 lines of events."])
  })
}

test "a lowest price that's malformed or can't be met is refused by name" with scenarios {
  (min_price, exit_code) = each(("0", 2), ("0.99", 2), ("500", 1))
  with_targets(three_players(499, lowest_price(min_price)), () => {
    found = refusal_by_all()
    expect found.exit_code == exit_code and found.stdout == ""
    expect found.stderr.contains("min_purchase_cents")
  })
}

test "payers with little over the lowest price buy once each" with scenarios {
  source = `
    {"min_purchase_cents": 99, "cohorts": {
      "2027-01-04": {"installs": 100, "returning": {"D1": 50},
        "spending": {"D0": {"payers": 40, "cents": 4000}, "D1": {"payers": 20, "cents": 2050}}},
      "2027-01-05": {"installs": 60, "spending": {"D0": {"payers": 30, "cents": 3000}}}}}
    `
  with_targets(source, () => {
    expect compared("spending", [
      "install_date,day,payers,purchases,cents",
      "2027-01-04,0,40,40,4000",
      "2027-01-04,1,20,20,2050",
      "2027-01-05,0,30,30,3000",
    ])
      == reported(0, [
        "payers: matches",
        "purchases: matches",
        "cents: matches",
        "Not ruled out: duplicates counted, late events dropped, dated by arrival",
      ])
  })
}

test "compare finds a duplicated purchase under a lowest price" with scenarios {
  source = one_cohort(50, spent_on("D0", 30, 15000), `"min_purchase_cents": 499, "duplicates": 1`)
  with_targets(source, () => {
    expect compared("daily", ["date,payers,purchases", "2027-01-04,30,31"]) == reported(5, [
      "2027-01-04 purchases: expected 30, got 31",
      "payers: matches",
      "purchases: 1 wrong, fits duplicates counted",
    ])
  })
}

fn wrong_d0(d0: Int, installs: Int) -> Text {
  "cohorts.2027-01-04: returning.D0 ({d0}) differs from installs ({installs}), "
    + "but installing counts as playing"
}

test "a wrong D0 doesn't make late_uploads contradictory" with scenarios {
  with_targets(with_d0(1000, 100, late_uploads: each(200, 1041)), () => {
    expect refusal_by_all() == refused(1, "the targets have 1 contradiction", [wrong_d0(100, 1000)])
  })
}

test "a wrong D0 doesn't hide too many late uploads, or change the sum" with scenarios {
  (installs, d0, sum) = each((1000, 100, 1041), (100, 1000, 141))
  with_targets(with_d0(installs, d0, late_uploads: sum + 1), () => {
    expect refusal_by_all() == refused(1, "the targets have 2 contradictions", [
      wrong_d0(d0, installs),
      "late_uploads ({sum + 1}) is more than all installs and returning players ({sum}), "
        + "but each takes one player's day",
    ])
  })
}

fn too_early(as_of: Str, first_file: Str) -> CommandResult {
  refused(
    2,
    "--as-of {as_of} is before the first event file, which is for {first_file}, "
      + "so nothing would be compared",
  )
}

test "an --as-of before the first event file is refused, whatever the table and rows"
    with scenarios {
  with_targets(noisy, () => {
    refusal = too_early("2026-01-12", first_file: "2027-01-04")
    expect compared("daily --as-of 2026-01-12", ["date,cents"]) == refusal

    expect run_command("generate targets.json --out o").exit_code == 0
    for layout in Layout.all {
      arguments = "{layout.name} o/expected/{layout.name}.csv --as-of 2026-01-12"
      expect run_command("compare targets.json {arguments}") == refusal
    }
  })
}

test "a late upload can put the first date for --as-of after the first cohort's" with scenarios {
  with_targets(one_cohort(1, others: `"late_uploads": 1, "max_days_late": 1`), () => {
    expect compared("cohorts --as-of 2027-01-04", ["install_date,installs", "2027-01-04,1"])
      == too_early("2027-01-04", first_file: "2027-01-05")
    expect compared("daily --as-of 2027-01-05", ["date,installs", "2027-01-04,1"])
      == reported(0, ["installs: matches", "Not ruled out: duplicates counted"])
  })
}

test "refused targets and an unreadable export are reported before --as-of" with scenarios {
  (source, header) = each((contradictory, "date,cents"), (huge, "date,cents"), (small, "date"))
  with_targets(source, () => {
    refusal = compared("daily", [header])
    expect refusal.stderr != "" and compared("daily --as-of 2026-01-12", [header]) == refusal
  })
}

test "targets with no events are compared as of any date" with scenarios {
  with_targets(each(`{"cohorts": {}}`, one_cohort(0)), () => {
    expect compared("daily --as-of 2026-01-12", ["date,cents"]) == reported(0, [
      "cents: matches",
      "Not ruled out: duplicates counted, late events dropped, dated by arrival",
    ])
  })
}

test "a column with no name is never a repeat, and is listed by its place" with scenarios {
  (header, row, listed) = each(
    ("date,cents,,", "2027-01-04,500,,", "column 3, column 4"),
    (",date,cents", "0,2027-01-04,500", "column 1"),
    (",date,cents,Arpu, ,", "0,2027-01-04,500,50,n/a,", "column 1, Arpu, column 5, column 6"),
  )

  with_targets(one_day, () => {
    expect compared("daily", [header, row]) == reported(0, [
      "cents: matches",
      "Not compared: {listed}",
      "Not ruled out: duplicates counted, late events dropped, dated by arrival",
    ])
  })
}

test "a line break in a column's name, a step or a figure is shown as an escape" with scenarios {
  with_targets(with_steps(["first\nbattle"]), () => {
    expect compared("funnel", [
      "install_date,step,players,\"avg\r\nspend\"",
      "2027-01-04,\"first\nbattle\",\"3\n\",7",
    ])
      == reported(5, [
        `2027-01-04 first\x0abattle players: expected 2, got 3\x0a`,
        "players: 1 wrong, fits no known mistake",
        `Not compared: avg\x0d\x0aspend`,
      ])
  })
}

test "the report leaves tabs, other text and a long line as they are" with scenarios {
  name = `{"a\x0a"} ` + "\tété 😀".repeat(500)
  with_targets(one_day, () => {
    expect compared("daily", ["date,cents,{quoted_cell(name)}", "2027-01-04,\t5 ,"])
      == reported(5, [
        "2027-01-04 cents: expected 500, got \t5 ",
        "cents: 1 wrong, fits no known mistake",
        "Not compared: {name}",
      ])
  })
}

fn quoted_cell(text: Str) -> Text { `"` + text.replace(`"`, `""`) + `"` }

// Any character at all is seldom a control character.
type Drawn = byte(u8) | any_char(Char)

test "whatever the names are, a report has its own lines, and shows them as errors do" (
  drawn: List<Drawn>,
  padding: List<Bool>,
) with scenarios {
  var name = "a"
  for each in drawn {
    name.push_char(match each {
      :byte(code) => Char(code)
      :any_char(char) => char
    })
  }

  figure = "3" + padding.map(is_return => if is_return { "\r" } else { "\n" }).join("")
  with_targets(with_steps([name]), () => {
    found = compared("funnel", [
      "install_date,step,players,{quoted_cell(name)}",
      "2027-01-04,{quoted_cell(name)},{quoted_cell(figure)},7",
    ])

    expect found.stdout.count("\n") == 3
    expect found == reported(5, [
      "2027-01-04 {as_in_errors(name)} players: expected 2, got {as_in_errors(figure)}",
      "players: 1 wrong, fits no known mistake",
      "Not compared: {as_in_errors(name)}",
    ])
  })
}

// Takes the text's spelling from the message that refuses it as a date.
fn as_in_errors(text: Str) -> Text {
  compared("daily", ["date,cents", "{quoted_cell(text)},0"]).stderr
    .trim_prefix("invent-players: line 2 of the export: \"")
    .trim_suffix("\" isn't a date, such as 2027-01-04\n")
}
