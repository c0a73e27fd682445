// Lays a recount out as the CSV tables that a correct dashboard should show. The targets only
// decide which rows there are, so that a figure that's stated as 0 still has one.
import csv
import ../events { date_of }
import ../layouts { Column, Layout, percentage }
import ../targets { Cohort, Targets }
import ./recount { Activity, CohortCount, Recount }

pub data Table { name: Text, text: Text }

pub fn all(stated: Targets, counted: Recount) -> List<Table> {
  [
    daily(stated.cohorts, counted),
    daily_as_of(counted),
    retention(stated.cohorts, counted),
    funnel(stated.cohorts, counted),
    spending(stated.cohorts, counted),
    cohort_totals(stated.cohorts, counted),
    files(counted),
  ]
}

// Has every date from the first that's stated to the last, even if nobody plays.
fn daily(cohorts: [Cohort], counted: Recount) -> Table {
  var totals = Map<Int, Activity>()
  for _, file in counted.files {
    for day, added in file.news { totals.get_or_insert(day, Activity {}).add(added) }
  }

  var out = with_header(Layout.daily.header())
  days = cohorts.flat_map(cohort => cohort.days.map(day => cohort.date.day_number() + day.age))
  if days.min() is some(first) and days.max() is some(last) {
    for day in first..=last {
      out.write_cell("{date_of(day)}")
      finish_row(edit out, totals.get(day) else Activity {})
    }
  }

  Table { name: "daily", text: out.take_text() }
}

// Has a row for each date whose figures a file changes, with those figures once it's loaded.
fn daily_as_of(counted: Recount) -> Table {
  var out = with_header("as_of,{Layout.daily.header()}"), totals = Map<Int, Activity>()
  for file in by_day(counted.files) {
    for added in by_day(file.value.news) {
      if added.value == Activity {} { continue }
      edit total = totals.get_or_insert(added.key, Activity {})
      total.add(added.value)
      for day in [file.key, added.key] { out.write_cell("{date_of(day)}") }
      finish_row(edit out, total)
    }
  }

  Table { name: "daily_as_of", text: out.take_text() }
}

fn retention(cohorts: [Cohort], counted: Recount) -> Table {
  var out = with_header(Layout.retention.header())
  for cohort in cohorts {
    found = count_of(cohort, counted)
    for day in cohort.days {
      players = found.by_age.get(day.age)?.players else 0
      share = percent(players, found.installs)
      out.write_row(["{cohort.date}", "{day.age}", "{found.installs}", "{players}", share])
    }
  }

  Table { name: "retention", text: out.take_text() }
}

fn funnel(cohorts: [Cohort], counted: Recount) -> Table {
  var out = with_header(Layout.funnel.header())
  for cohort in cohorts {
    found = count_of(cohort, counted)
    var previous = found.installs
    for i, step in cohort.steps {
      players = found.by_step.get(i) else 0
      overall = percent(players, found.installs)
      out.write_row(["{cohort.date}", step.name, "{players}", overall, percent(players, previous)])
      previous = players
    }
  }

  Table { name: "funnel", text: out.take_text() }
}

fn spending(cohorts: [Cohort], counted: Recount) -> Table {
  var out = with_header(Layout.spending.header())
  for cohort in cohorts {
    found = count_of(cohort, counted)
    var total = 0
    for day in cohort.days {
      activity = found.by_age.get(day.age) else Activity {}
      Activity { payers, purchases, cents, .. } = activity
      total += cents
      out.write_row(["{cohort.date}", "{day.age}", "{payers}", "{purchases}", "{cents}", "{total}"])
    }
  }

  Table { name: "spending", text: out.take_text() }
}

fn cohort_totals(cohorts: [Cohort], counted: Recount) -> Table {
  var out = with_header(Layout.cohorts.header())
  for cohort in cohorts {
    found = count_of(cohort, counted)
    cents = found.by_age.values().sum(activity => activity.cents)
    share = percent(found.payers, found.installs)
    out.write_row(["{cohort.date}", "{found.installs}", "{found.payers}", share, "{cents}"])
  }

  Table { name: "cohorts", text: out.take_text() }
}

fn files(counted: Recount) -> Table {
  var out = with_header("date,lines,on_time,late,duplicate,late_uploads")
  for entry in by_day(counted.files) {
    file = entry.value
    lines = file.on_time + file.late + file.duplicates
    out.write_cell("{date_of(entry.key)}")
    for figure in [lines, file.on_time, file.late, file.duplicates, file.late_uploads] {
      out.write_cell("{figure}")
    }

    out.end_row()
  }

  Table { name: "files", text: out.take_text() }
}

// A cohort with no installs has no events to count.
fn count_of(cohort: Cohort, counted: Recount) -> CohortCount {
  counted.cohorts.get(cohort.date.day_number()) else CohortCount {}
}

fn by_day<T: Copy>(map: Map<Int, T>) -> List<MapEntry<Int, T>> {
  map.entry_list().sorted_by(entry => entry.key)
}

// A share of nobody is left blank.
fn percent(part: Int, whole: Int) -> Text { Column.percent.cell(percentage(part, whole)) }

fn with_header(columns: Str) -> csv.Writer {
  var out = csv.Writer.for_programs(',', line_ending: :lf)
  for column in columns.split(',') { out.write_cell(column) }
  out.end_row()
  out
}

fn finish_row(edit out: csv.Writer, activity: Activity) {
  Activity { installs, players, sessions, payers, purchases, cents } = activity
  for figure in [installs, players, sessions, payers, purchases, cents] {
    out.write_cell("{figure}")
  }

  out.end_row()
}
