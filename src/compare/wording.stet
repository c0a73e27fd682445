// Puts a comparison into words.
import ../events { date_of }
import ../layouts { Layout, RowKey }
import ./comparison { Comparison, Difference, Verdict }
import ./export_file { Export }
import ./mistakes { Method }

pub fn lines(found: Comparison, export: Export, step_names: [Text]) -> List<Text> {
  // The sort is stable, so a row's differences stay in the order of the columns.
  var differences = found.verdicts.flat_map(verdict => verdict.differences)
  differences.sort_by(difference => difference.key)

  var report = differences.map(difference => {
    "{row_name(difference.key, export.layout, step_names)} {describe(difference)}"
  })

  for verdict in found.verdicts { report.push("{verdict.column.name}: {summary(verdict)}") }
  if export.others.size > 0 { report.push("Not compared: {export.others.join(", ")}") }
  hidden = found.not_ruled_out()
  if hidden.size > 0 { report.push("Not ruled out: {listed(hidden, ", ")}") }
  report
}

fn row_name(key: RowKey, layout: Layout, step_names: [Text]) -> Text {
  date = date_of(key.date)
  match layout {
    :daily | :cohorts => "{date}"
    :retention | :spending => "{date} D{key.part}"
    :funnel => "{date} {step_names[key.part]}"
  }
}

fn describe(difference: Difference) -> Text {
  Difference { column, expected, got, .. } = difference
  "{column.name}: expected {or_nothing(column.cell(expected))}, got {or_nothing(got)}"
}

fn or_nothing(cell: Str) -> Str {
  if cell.is_empty() { "nothing" } else { cell }
}

fn summary(verdict: Verdict) -> Text {
  if verdict.differences.is_empty() { return "matches" }
  named = verdict.named()
  cause = if named.is_empty() { "no known mistake" } else { listed(named, " or ") }
  "{verdict.differences.size} wrong, fits {cause}"
}

fn listed(methods: [Method], separator: Str) -> Text {
  methods.map(method => method.wording).join(separator)
}
