// Reads a dashboard's CSV export of one table.
import csv
import time
import unicode
import ../layouts { Column, Layout, RowKey }
import ./entries { Entry }

pub data Unreadable { line: Int, problem: Text }

pub Unreadable is Shown {
  fn text(self) -> Text { "line {@line} of the export: {@problem}" }
}

// `columns` are the table's figures that the export has, in the table's order, and each row has an
// entry for each. `others` names the columns that the table lacks, or numbers those with no name.
pub data Export {
  layout: Layout,
  columns: List<Column>,
  rows: Map<RowKey, List<Entry>>,
  others: List<Text>,
}
  where every column in columns { layout.columns().has(column) },
    every _, row in rows { row.size == columns.size }

// Where each column is in a line.
data Header { date: Int, part: Int?, figures: List<(Column, Int)>, others: List<Text> }

pub fn parse(source: [u8], layout: Layout, step_names: [Text]) -> Export {
  var reader = csv.reader(decode(source), ',')
  if not next_row(edit reader) { fail Unreadable { line: 1, problem: "there's no header" } }
  header = read_header(reader, layout)
  width = reader.row.size

  var steps = Map<Text, Int>(), rows = Map<RowKey, List<Entry>>()
  for position, name in step_names { steps[name] = position }
  while next_row(edit reader) {
    if reader.row.size != width {
      fail refusal(reader, "the header has {width} cells, but this row has {reader.row.size}")
    }

    key = read_key(reader, header, layout, steps)
    if rows.has(key) { fail refusal(reader, "this row repeats an earlier one") }
    rows[key] = header.figures.map(((column, at)) => read_entry(reader, column, at))
  }

  Export { layout, columns: header.figures.map(figure => figure.0), rows, others: header.others }
}

fn decode(source: [u8]) -> Str {
  if source.utf8() is some(text) { return text }
  lines = source.split('\n').list()
  at = lines.find_where(line => line.utf8() is none) else panic("no character spans two lines")
  fail Unreadable { line: at + 1, problem: "it isn't UTF-8" }
}

fn next_row(edit reader: csv.Reader) -> Bool {
  reader.next() catch e {
    fail Unreadable { line: e.line, problem: "{e.kind.message()}" }
  }
}

fn refusal(reader: csv.Reader, problem: Str) -> Unreadable {
  Unreadable { line: reader.line, problem }
}

fn read_header(reader: csv.Reader, layout: Layout) -> Header {
  known = layout.header()
  var positions = Map<Text, Int>(), others = List<Text>()
  for at, written in reader.row {
    if written.is_blank() {
      others.push("column {at + 1}")
      continue
    }

    name = unicode.lower(written.trim())
    if positions.has(name) { fail refusal(reader, "the column \"{written}\" is repeated") }
    if not known.has(name) { others.push(written) }
    positions[name] = at
  }

  date = key_position(reader, positions, layout.date_column)
  part = layout.part_column.map(name => key_position(reader, positions, name))
  figures =
    layout.columns().filter_map(column => positions.get(column.name).map(at => (column, at)))
  if figures.is_empty() {
    names = layout.columns().map(column => column.name).join(", ")
    fail refusal(reader, "at least one of these columns is needed: {names}")
  }

  Header { date, part, figures, others }
}

fn key_position(reader: csv.Reader, positions: Map<Text, Int>, name: Str) -> Int {
  positions.get(name) else fail refusal(reader, "the column {name} is needed")
}

fn read_key(reader: csv.Reader, header: Header, layout: Layout, steps: Map<Text, Int>) -> RowKey {
  written = reader.row[header.date]
  date = time.Date.parse(written.trim())
    else fail refusal(reader, "\"{written}\" isn't a date, such as 2027-01-04")
  at = header.part else return RowKey { date: date.day_number() }

  // A step isn't trimmed, since spaces may be part of its name.
  name = reader.row[at]
  part = if layout is :funnel {
    steps.get(name) else fail refusal(reader, "\"{name}\" isn't one of tutorial_steps")
  } else {
    name.trim().trim_prefix("D").to_int()
      else fail refusal(reader, "\"{name}\" isn't a day, such as 7 or D7")
  }

  RowKey { date: date.day_number(), part }
}

fn read_entry(reader: csv.Reader, column: Column, at: Int) -> Entry {
  entries.parse(reader.row[at], column.is_percentage)
    else fail refusal(reader, "\"{reader.row[at]}\" isn't a number, under {column.name}")
}
