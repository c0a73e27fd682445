// Lays a recount out as the CSV tables that a correct dashboard should show. The targets only
// decide which rows there are, so that a figure that's stated as 0 still has one.
import csv
import ../events { date_of }
import ../layouts { Column, Layout, percentage }
import ../targets { Cohort, Targets }
import ./recount { Activity, CohortCount, Recount, Traffic }

pub data Table { name: Text, text: Text }

pub fn all(stated: Targets, counted: Recount) -> List<Table> {
  [
    daily(stated.cohorts, counted),
    daily_as_of(counted),
    retention(stated.cohorts, counted),
    funnel(stated.cohorts, counted),
    spending(stated.cohorts, counted),
    cohort_totals(stated.cohorts, counted),
    files(counted),
  ]
}

// What's been counted for one row. The table's columns say which of it is written, and in what
// order.
data Row { activity: Activity, at_previous_step: Int = 0, cumulative_cents: Int = 0 }

// The number that's in a column, or that's shown there as a percentage of `whole`.
fn Row.count(self, column: Column) -> Int {
  match column {
    :installs => @activity.installs
    :players | :percent | :percent_of_installs | :percent_of_previous => @activity.players
    :sessions => @activity.sessions
    :payers | :percent_paying => @activity.payers
    :purchases => @activity.purchases
    :cents => @activity.cents
    :cumulative_cents => @cumulative_cents
  }
}

fn Row.whole(self, column: Column) -> Int {
  if column is :percent_of_previous { @at_previous_step } else { @activity.installs }
}

// A table that's being written in one of the layouts.
type Sheet { columns: List<Column>, out: csv.Writer }

// `extra_keys` name any key columns that come before the layout's own.
fn Sheet.new(layout: Layout, extra_keys: [Text] = []) -> Sheet {
  Sheet { columns: layout.columns(), out: with_header(extra_keys + layout.header()) }
}

fn Sheet.add(edit self, keys: [Str], row: Row) {
  for key in keys { @out.write_cell(key) }
  for column in @columns {
    if column.is_percentage {
      @out.write_cell(percent(row.count(column), row.whole(column)))
    } else {
      @out.write_cell("{row.count(column)}")
    }
  }

  @out.end_row()
}

fn Sheet.finish(edit self, name: Str) -> Table { Table { name, text: @out.take_text() } }

// Has every date from the first that's stated to the last, even if nobody plays.
fn daily(cohorts: [Cohort], counted: Recount) -> Table {
  var totals = Map<Int, Activity>()
  for _, file in counted.files {
    for day, added in file.news { totals.get_or_insert(day, Activity {}).add(added) }
  }

  var sheet = Sheet(:daily)
  days = cohorts.flat_map(cohort => cohort.days.map(day => cohort.date.day_number() + day.age))
  if days.min() is some(first) and days.max() is some(last) {
    for day in first..=last {
      sheet.add(["{date_of(day)}"], Row { activity: totals.get(day) else Activity {} })
    }
  }

  sheet.finish("daily")
}

// Has a row for each date whose figures a file changes, with those figures once it's loaded.
fn daily_as_of(counted: Recount) -> Table {
  var sheet = Sheet(:daily, extra_keys: ["as_of"]), totals = Map<Int, Activity>()
  for file in by_day(counted.files) {
    for added in by_day(file.value.news) {
      if added.value == Activity {} { continue }
      edit total = totals.get_or_insert(added.key, Activity {})
      total.add(added.value)
      sheet.add(["{date_of(file.key)}", "{date_of(added.key)}"], Row { activity: total })
    }
  }

  sheet.finish("daily_as_of")
}

fn retention(cohorts: [Cohort], counted: Recount) -> Table {
  var sheet = Sheet(:retention)
  for cohort in cohorts {
    found = count_of(cohort, counted)
    for day in cohort.days {
      activity = Activity {
        installs: found.installs,
        players: found.by_age.get(day.age)?.players else 0,
      }

      sheet.add(["{cohort.date}", "{day.age}"], Row { activity })
    }
  }

  sheet.finish("retention")
}

fn funnel(cohorts: [Cohort], counted: Recount) -> Table {
  var sheet = Sheet(:funnel)
  for cohort in cohorts {
    found = count_of(cohort, counted)
    var at_previous_step = found.installs
    for i, step in cohort.steps {
      activity = Activity { installs: found.installs, players: found.by_step.get(i) else 0 }
      sheet.add(["{cohort.date}", step.name], Row { activity, at_previous_step })
      at_previous_step = activity.players
    }
  }

  sheet.finish("funnel")
}

fn spending(cohorts: [Cohort], counted: Recount) -> Table {
  var sheet = Sheet(:spending)
  for cohort in cohorts {
    found = count_of(cohort, counted)
    var cumulative_cents = 0
    for day in cohort.days {
      activity = found.by_age.get(day.age) else Activity {}
      cumulative_cents += activity.cents
      sheet.add(["{cohort.date}", "{day.age}"], Row { activity, cumulative_cents })
    }
  }

  sheet.finish("spending")
}

fn cohort_totals(cohorts: [Cohort], counted: Recount) -> Table {
  var sheet = Sheet(:cohorts)
  for cohort in cohorts {
    found = count_of(cohort, counted)
    cents = found.by_age.values().sum(day => day.cents)
    activity = Activity { installs: found.installs, payers: found.payers, cents }
    sheet.add(["{cohort.date}"], Row { activity })
  }

  sheet.finish("cohorts")
}

// The figures of files.csv, in order. No export is compared with it, so it has no layout.
type FileColumn = lines | on_time | late | duplicate | late_uploads

fn FileColumn.of(self, file: Traffic) -> Int {
  match self {
    :lines => file.on_time + file.late + file.duplicates
    :on_time => file.on_time
    :late => file.late
    :duplicate => file.duplicates
    :late_uploads => file.late_uploads
  }
}

fn files(counted: Recount) -> Table {
  var out = with_header(["date"] + FileColumn.all.map(column => copy column.name))
  for file in by_day(counted.files) {
    out.write_cell("{date_of(file.key)}")
    for column in FileColumn.all { out.write_cell("{column.of(file.value)}") }
    out.end_row()
  }

  Table { name: "files", text: out.take_text() }
}

// A cohort with no installs has no events to count.
fn count_of(cohort: Cohort, counted: Recount) -> CohortCount {
  counted.cohorts.get(cohort.date.day_number()) else CohortCount {}
}

fn by_day<T: Copy>(map: Map<Int, T>) -> List<MapEntry<Int, T>> {
  map.entry_list().sorted_by(entry => entry.key)
}

// A share of nobody is left blank.
fn percent(part: Int, whole: Int) -> Text { Column.percent.cell(percentage(part, whole)) }

fn with_header(names: [Text]) -> csv.Writer {
  var out = csv.Writer.for_programs(',', line_ending: :lf)
  out.write_row(names)
  out
}
