// What `compare` reports: first its verdicts, then what it refuses, and last how it shows names.
import server/scenarios { CommandResult, run_command, write_file }
import ../layouts { Layout }
import ../sample_targets {
  contradictory, huge, lowest_price, noisy, one_cohort, one_day, quiet, small, spent_on,
  thin_funnel, with_steps,
}
import ./helpers { compared, everything, refused, reported, with_targets }

test "compare takes an export as a spreadsheet writes it, and writes no file" with scenarios {
  with_targets(noisy, () => {
    write_file(
      "mine.csv",
      "\u{feff}CENTS,Date,Arpu,Players,region\r\n,2027-01-07,0,2,all\r\n"
        + "\"1,410\",2027-01-04,117.5,12,all\r\n998.0,2027-01-05,199.6,5,all\r\n",
    )

    before = everything()
    expect run_command("compare targets.json daily mine.csv")
      == reported(0, ["players: matches", "cents: matches", "Not compared: Arpu, region"])
    expect everything() == before
  })
}

test "compare lists differences in the table's order, as they're written" with scenarios {
  with_targets(noisy, () => {
    expect compared("funnel", [
      "install_date,step,players,percent_of_installs,percent_of_previous",
      "2027-01-04,finish,4.4,33.333333333333336,44.445%",
      "2027-01-04,move,,74.995%,75",
    ])
      == reported(5, [
        "2027-01-04 move players: expected 9, got nothing",
        "2027-01-04 finish players: expected 4, got 4.4",
        "2027-01-04 finish percent_of_previous: expected 44.44, got 44.445%",
        "players: 2 wrong, fits no known mistake",
        "percent_of_installs: matches",
        "percent_of_previous: 1 wrong, fits no known mistake",
      ])
  })
}

test "a percentage rounds halves up, and a percentage of nobody is blank" with scenarios {
  with_targets(thin_funnel, () => {
    expect compared("funnel", [
      "install_date,step,percent_of_previous,percent_of_installs",
      "2027-01-04,finish,100,0",
      `2027-01-04,"aim, fire",0,`,
      "2027-01-04,move,0.125%,0.12",
    ])
      == reported(5, [
        "2027-01-04 move percent_of_installs: expected 0.13, got 0.12",
        "2027-01-04 finish percent_of_previous: expected nothing, got 100",
        "percent_of_installs: 1 wrong, fits no known mistake",
        "percent_of_previous: 1 wrong, fits no known mistake",
      ])
  })
}

test "a missing row counts as blanks, and an extra one is judged by the events" with scenarios {
  with_targets(noisy, () => {
    expect compared("cohorts", ["install_date,payers,percent_paying", "2027-01-03,0,5"])
      == reported(5, [
        "2027-01-03 percent_paying: expected nothing, got 5",
        "2027-01-04 payers: expected 3, got nothing",
        "2027-01-04 percent_paying: expected 25.00, got nothing",
        "payers: 1 wrong, fits no known mistake",
        "percent_paying: 2 wrong, fits no known mistake",
      ])
  })
}

test "a spending row without payers may be left out, or added" with scenarios {
  with_targets(quiet, () => {
    expect compared("spending", [
      "install_date,day,cents,cumulative_cents",
      "2027-01-04,-1,0,0",
      "2027-01-04,0,1410,1410",
      "2027-01-04,1,998,2408",
      "2027-01-04,2,0,2408",
    ])
      == reported(0, [
        "cents: matches",
        "cumulative_cents: matches",
        "Not ruled out: duplicates counted, late events dropped, dated by arrival",
      ])
  })
}

test "two mistakes are named together only if neither fits alone" with scenarios {
  with_targets(noisy, () => {
    expect compared("daily", [
      "date,cents,payers,players,installs",
      "2027-01-04,1857,2,10,11",
      "2027-01-05,998,2,4,0",
      "2027-01-07,0,0,2,0",
    ])
      == reported(5, [
        "2027-01-04 installs: expected 12, got 11",
        "2027-01-04 players: expected 12, got 10",
        "2027-01-04 cents: expected 1410, got 1857",
        "2027-01-05 players: expected 5, got 4",
        "installs: 1 wrong, fits duplicates counted and late events dropped",
        "players: 2 wrong, fits late events dropped",
        "payers: matches",
        "cents: 1 wrong, fits duplicates counted",
      ])
  })
}

test "a mistake has to fit the rows that only it has" with scenarios {
  with_targets(noisy, () => {
    rows: List<Str> = [
      "install_date,day,players",
      "2027-01-06,0,1",
      "2027-01-05,D0,1",
      "2027-01-04,3,3",
      "2027-01-04,2,1",
      "2027-01-04,1,3",
      "2027-01-04,0,10",
    ]

    expect compared("retention", rows) == reported(5, [
      "2027-01-04 D0 players: expected 12, got 10",
      "2027-01-04 D1 players: expected 5, got 3",
      "2027-01-04 D2 players: expected 0, got 1",
      "2027-01-04 D3 players: expected 2, got 3",
      "2027-01-05 D0 players: expected 0, got 1",
      "2027-01-06 D0 players: expected 0, got 1",
      "players: 6 wrong, fits dated by arrival",
    ])

    expect compared("retention", rows.filter(row => row != "2027-01-06,0,1")).stdout
      .ends_with("players: 5 wrong, fits no known mistake\n")
  })
}

test "duplicates can take the cents past 64 bits" with scenarios {
  rich = one_cohort(1, spent_on("D0", 1, Int.max_value()), `"duplicates": 1000`)
  with_targets(rich, () => {
    expect compared("cohorts", ["install_date,cents", "2027-01-04,9223372036854775807"])
      == reported(0, ["cents: matches", "Not ruled out: late events dropped, dated by arrival"])
  })
}

test "a figure past 64 bits can fit duplicates counted" with scenarios {
  most = Int.max_value()
  source = one_cohort(1, spent_on("D0", 1, most), lowest_price(most) + `, "duplicates": 1`)
  with_targets(source, () => {
    expect compared("cohorts", ["install_date,payers,cents", "2027-01-04,1,18446744073709551614"])
      == reported(5, [
        "2027-01-04 cents: expected 9223372036854775807, got 18446744073709551614",
        "payers: matches",
        "cents: 1 wrong, fits duplicates counted",
      ])
  })
}

test "the tables match their own targets, whatever a step is called" with scenarios {
  names: List<Text> = [
    "a",
    "A",
    " a ",
    "a,b",
    "\"",
    "a\r\nb",
    "a\rb",
    "=1+1",
    "\u{feff}a",
    "D7",
    "step",
  ]
  source = with_steps(names, date: "0000-01-01", others: `"duplicates": 9, "late_uploads": 3`)
  with_targets(each(source, noisy, `{"cohorts": {}}`), () => {
    expect run_command("generate targets.json --out o").exit_code == 0
    for layout in Layout.all {
      found = run_command("compare targets.json {layout.name} o/expected/{layout.name}.csv")
      expect found.exit_code == 0 and found.stdout.count(": matches\n") == layout.columns().size
    }
  })
}

test "a funnel with an empty cohort and empty steps matches its own targets" with scenarios {
  with_targets(thin_funnel, () => {
    expect run_command("generate targets.json --out run")
      == reported(0, ["Wrote 800 players and 0 cents, in 3,529 lines of events."])
    expect run_command("compare targets.json funnel run/expected/funnel.csv") == reported(0, [
      "players: matches",
      "percent_of_installs: matches",
      "percent_of_previous: matches",
      "Not ruled out: duplicates counted, late events dropped, dated by arrival",
    ])
  })
}

test "payers with little over the lowest price buy once each" with scenarios {
  source = `
    {"min_purchase_cents": 99, "cohorts": {
      "2027-01-04": {"installs": 100, "returning": {"D1": 50},
        "spending": {"D0": {"payers": 40, "cents": 4000}, "D1": {"payers": 20, "cents": 2050}}},
      "2027-01-05": {"installs": 60, "spending": {"D0": {"payers": 30, "cents": 3000}}}}}
    `
  with_targets(source, () => {
    expect compared("spending", [
      "install_date,day,payers,purchases,cents",
      "2027-01-04,0,40,40,4000",
      "2027-01-04,1,20,20,2050",
      "2027-01-05,0,30,30,3000",
    ])
      == reported(0, [
        "payers: matches",
        "purchases: matches",
        "cents: matches",
        "Not ruled out: duplicates counted, late events dropped, dated by arrival",
      ])
  })
}

test "compare finds a duplicated purchase under a lowest price" with scenarios {
  source = one_cohort(50, spent_on("D0", 30, 15000), `"min_purchase_cents": 499, "duplicates": 1`)
  with_targets(source, () => {
    expect compared("daily", ["date,payers,purchases", "2027-01-04,30,31"]) == reported(5, [
      "2027-01-04 purchases: expected 30, got 31",
      "payers: matches",
      "purchases: 1 wrong, fits duplicates counted",
    ])
  })
}

test "--as-of leaves out the later event files" with scenarios {
  with_targets(noisy, () => {
    rows: List<Str> = ["date,players,cents", "2027-01-04,10,1410", "2027-01-05,4,998"]
    expect compared("daily --as-of 2027-01-05", rows) == reported(5, [
      "2027-01-04 players: expected 11, got 10",
      "players: 1 wrong, fits late events dropped or dated by arrival",
      "cents: matches",
    ])
  })
}

test "targets with no events are compared as of any date" with scenarios {
  with_targets(each(`{"cohorts": {}}`, one_cohort(0)), () => {
    expect compared("daily --as-of 2026-01-12", ["date,cents"]) == reported(0, [
      "cents: matches",
      "Not ruled out: duplicates counted, late events dropped, dated by arrival",
    ])
  })
}

test "an export or a command that can't be read exits with 2" with scenarios {
  with_targets(noisy, () => {
    expect compared("retention", [
      "install_date,day,players",
      "2027-01-04,1,5",
      "2027-01-04,0,12",
      "2027-01-04,D1,5",
    ]) == refused(2, "line 4 of the export: this row repeats an earlier one")

    write_file("fine.csv", "date,players\n")
    for arguments in ["daily missing.csv", "files fine.csv", "daily fine.csv --as-of 2027-02-30"] {
      found = run_command("compare targets.json {arguments}")
      expect found.exit_code == 2 and found.stdout == ""
    }
  })
}

fn too_early(as_of: Str, first_file: Str) -> CommandResult {
  refused(
    2,
    "--as-of {as_of} is before the first event file, which is for {first_file}, "
      + "so nothing would be compared",
  )
}

test "an --as-of before the first event file is refused, whatever the table and rows"
    with scenarios {
  with_targets(noisy, () => {
    refusal = too_early("2026-01-12", first_file: "2027-01-04")
    expect compared("daily --as-of 2026-01-12", ["date,cents"]) == refusal

    expect run_command("generate targets.json --out o").exit_code == 0
    for layout in Layout.all {
      arguments = "{layout.name} o/expected/{layout.name}.csv --as-of 2026-01-12"
      expect run_command("compare targets.json {arguments}") == refusal
    }
  })
}

test "a late upload can put the first date for --as-of after the first cohort's" with scenarios {
  with_targets(one_cohort(1, others: `"late_uploads": 1, "max_days_late": 1`), () => {
    expect compared("cohorts --as-of 2027-01-04", ["install_date,installs", "2027-01-04,1"])
      == too_early("2027-01-04", first_file: "2027-01-05")
    expect compared("daily --as-of 2027-01-05", ["date,installs", "2027-01-04,1"])
      == reported(0, ["installs: matches", "Not ruled out: duplicates counted"])
  })
}

test "refused targets and an unreadable export are reported before --as-of" with scenarios {
  (source, header) = each((contradictory, "date,cents"), (huge, "date,cents"), (small, "date"))
  with_targets(source, () => {
    refusal = compared("daily", [header])
    expect refusal.stderr != "" and compared("daily --as-of 2026-01-12", [header]) == refusal
  })
}

test "a column with no name is never a repeat, and is listed by its place" with scenarios {
  (header, row, listed) = each(
    ("date,cents,,", "2027-01-04,500,,", "column 3, column 4"),
    (",date,cents", "0,2027-01-04,500", "column 1"),
    (",date,cents,Arpu, ,", "0,2027-01-04,500,50,n/a,", "column 1, Arpu, column 5, column 6"),
  )

  with_targets(one_day, () => {
    expect compared("daily", [header, row]) == reported(0, [
      "cents: matches",
      "Not compared: {listed}",
      "Not ruled out: duplicates counted, late events dropped, dated by arrival",
    ])
  })
}

fn quoted_cell(text: Str) -> Text { `"` + text.replace(`"`, `""`) + `"` }

test "a line break in a column's name, a step or a figure is shown as an escape" with scenarios {
  with_targets(with_steps(["first\nbattle"]), () => {
    expect compared("funnel", [
      "install_date,step,players,\"avg\r\nspend\"",
      "2027-01-04,\"first\nbattle\",\"3\n\",7",
    ])
      == reported(5, [
        `2027-01-04 first\x0abattle players: expected 2, got 3\x0a`,
        "players: 1 wrong, fits no known mistake",
        `Not compared: avg\x0d\x0aspend`,
      ])
  })
}

test "the report leaves tabs, other text and a long line as they are" with scenarios {
  name = `{"a\x0a"} ` + "\tété 😀".repeat(500)
  with_targets(one_day, () => {
    expect compared("daily", ["date,cents,{quoted_cell(name)}", "2027-01-04,\t5 ,"])
      == reported(5, [
        "2027-01-04 cents: expected 500, got \t5 ",
        "cents: 1 wrong, fits no known mistake",
        "Not compared: {name}",
      ])
  })
}

// Any character at all is seldom a control character.
type Drawn = byte(u8) | any_char(Char)

test "whatever the names are, a report has its own lines, and shows them as errors do" (
  drawn: List<Drawn>,
  padding: List<Bool>,
) with scenarios {
  var name = "a"
  for each in drawn {
    name.push_char(match each {
      :byte(code) => Char(code)
      :any_char(char) => char
    })
  }

  figure = "3" + padding.map(is_return => if is_return { "\r" } else { "\n" }).join("")
  with_targets(with_steps([name]), () => {
    found = compared("funnel", [
      "install_date,step,players,{quoted_cell(name)}",
      "2027-01-04,{quoted_cell(name)},{quoted_cell(figure)},7",
    ])

    expect found.stdout.count("\n") == 3
    expect found == reported(5, [
      "2027-01-04 {as_in_errors(name)} players: expected 2, got {as_in_errors(figure)}",
      "players: 1 wrong, fits no known mistake",
      "Not compared: {as_in_errors(name)}",
    ])
  })
}

// Takes the text's spelling from the message that refuses it as a date.
fn as_in_errors(text: Str) -> Text {
  compared("daily", ["date,cents", "{quoted_cell(text)},0"]).stderr
    .trim_prefix("invent-players: line 2 of the export: \"")
    .trim_suffix("\" isn't a date, such as 2027-01-04\n")
}
