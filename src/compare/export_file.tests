const steps: List<Text> = ["move", " move", "aim,\n\"fire\""]

fn problem_in(source: [u8], layout: Layout = :retention) -> Text {
  _ = parse(source, layout, steps) catch e { return "{e.line}: {e.problem}" }
  "none"
}

test "columns come in any order and letter case, and are kept in the table's" {
  source = "\u{feff}\"CENTS\",Date,Arpu, Players,day\r\n\"1,410\",1970-01-11,x,,y\r\n"
  expect parse(source, :daily, []) == Export {
    layout: :daily,
    columns: [:players, :cents],
    rows: Map.of_pairs([
      (RowKey { date: 10 }, [Entry { text: "", units: 0 }, Entry { text: "1,410", units: 1410 }]),
    ]),
    others: ["Arpu", "day"],
  }
}

// A column that the table lacks. A name of its own may look like the place of one with none.
table Extra    | written: Str | is_named: Bool {
  empty        | ""           | false
  spaces       | "  "         | false
  tab          | "\t"         | false
  no_break     | "\u{a0}"     | false
  named        | " Arpu"      | true
  like_a_place | "column 1"   | true
}

test "each extra column is listed in its place, and only names repeat" (
  before: List<Extra>,
  after: List<Extra>,
) {
  header =
    before.map(extra => extra.written) + ["date", "cents"] + after.map(extra => extra.written)
  row = before.map(_ => "n/a") + ["1970-01-01", "5"] + after.map(_ => "7")
  source = "{header.join(",")}\n{row.join(",")}\n"

  names = (before + after).filter(extra => extra.is_named)
  if Set.of(names).size < names.size {
    expect problem_in(source, :daily).ends_with("is repeated")
    return
  }

  var others = List<Text>()
  for at, extra in before + after {
    place = if at < before.size { at + 1 } else { at + 3 }
    others.push(if extra.is_named { extra.written } else { "column {place}" })
  }

  expect parse(source, :daily, [])
    == Export { ..parse("date,cents\n1970-01-01,5", :daily, []), others }
}

test "a day is 7 or D7, and may be negative" {
  source = "install_date,day,cents\n"
    + ["7", "D8", "-1", " D-2 "].map(day => "1970-01-01,{day},0\n").join("")
  expect parse(source, :spending, []).rows.keys().map(key => key.part) == [7, 8, -1, -2]
}

test "a step is spelled exactly as in the targets" {
  source = "step,install_date,players\n move,1970-01-01,1\n\"aim,\n\"\"fire\"\"\",1970-01-01,1\n"
  expect parse(source, :funnel, steps).rows.keys().map(key => key.part) == [1, 2]
  expect problem_in("{source}Move,1970-01-01,1", :funnel) == `5: "Move" isn't one of tutorial_steps`
}

test "a header needs the keys and a figure, and each name once" {
  expect problem_in("") == "1: there's no header"
  expect problem_in("date,day,players") == "1: the column install_date is needed"
  expect problem_in("\ninstall_date,players") == "2: the column day is needed"
  expect problem_in("install_date,day,cents")
    == "1: at least one of these columns is needed: installs, players, percent"
  expect problem_in("install_date,day,players,Day") == `1: the column "Day" is repeated`
  expect problem_in("install_date,day,players,été,ÉTÉ") == `1: the column "ÉTÉ" is repeated`
  expect problem_in("install_date,day,players") == "none"
}

test "a row that can't be read is named by its line in the file" {
  (row, problem) = each(
    ("2027-01-04,D1,5", "this row repeats an earlier one"),
    ("2027-02-30,2,5", `"2027-02-30" isn't a date, such as 2027-01-04`),
    (",,", `"" isn't a date, such as 2027-01-04`),
    ("2027-01-04,2.5,5", `"2.5" isn't a day, such as 7 or D7`),
    ("2027-01-04,D,5", `"D" isn't a day, such as 7 or D7`),
    ("2027-01-04,2,5%", `"5%" isn't a number, under players`),
    ("2027-01-04,2", "the header has 3 cells, but this row has 2"),
    ("2027-01-04,2,1,410", "the header has 3 cells, but this row has 4"),
    ("2027-01-04,2,\"5", "a quote isn't closed"),
  )

  source = "install_date,day,players\r\n2027-01-04,1,5\r\n\r\n{row}\r\n2027-01-04,3,5\r\n"
  expect problem_in(source) == "4: {problem}"
}

test "bytes that aren't UTF-8 are named by their line" {
  expect problem_in(concat(["install_date,day,players\n\n", [0xe9], "\n"])) == "3: it isn't UTF-8"
}

test "no bytes cause a panic" (layout: Layout, has_header: Bool, rest: List<u8>) {
  _ = problem_in(
    if has_header { concat([layout.header().join(","), "\n", rest]) } else { rest },
    layout,
  )
}
