// The columns of the tables that a dashboard's export can be compared with.

pub table Layout | date_column: Str | part_column: Str? {
  daily          | "date"           | none
  retention      | "install_date"   | "day"
  funnel         | "install_date"   | "step"
  spending       | "install_date"   | "day"
  cohorts        | "install_date"   | none
}

// A column of figures.
pub table Column      | is_percentage: Bool {
  installs            | false
  players             | false
  sessions            | false
  payers              | false
  purchases           | false
  cents               | false
  cumulative_cents    | false
  percent             | true
  percent_of_installs | true
  percent_of_previous | true
  percent_paying      | true
}

// This is the one place that orders a table's figures, both in its header and in its rows.
pub fn Layout.columns(self) -> List<Column> {
  match self {
    :daily => [:installs, :players, :sessions, :payers, :purchases, :cents]
    :retention => [:installs, :players, :percent]
    :funnel => [:players, :percent_of_installs, :percent_of_previous]
    :spending => [:payers, :purchases, :cents, :cumulative_cents]
    :cohorts => [:installs, :payers, :percent_paying, :cents]
  }
}

// The names of the key columns, and then of the figures.
pub fn Layout.header(self) -> List<Text> {
  var names: List<Text> = [@date_column]
  if @part_column is some(name) { names.push(name) }
  for column in @columns() { names.push(column.name) }
  names
}

// Names a row. `part` is a day since install, or a step's position, or 0 if the table has neither.
pub data RowKey { date: Int, part: Int = 0 }

pub RowKey is Ordered

// In hundredths, with halves rounded up. A share of nobody is none.
pub fn percentage(part: Int, whole: Int) -> i128? {
  (10_000 * i128(part)).div_round(whole, :half_up)
}

// Writes a figure as the tables have it, which is blank for none.
pub fn Column.cell(self, figure: i128?) -> Text {
  units = figure else return ""
  if @is_percentage { "{units / 100}.{Int(units % 100).zero_pad(2)}" } else { "{units}" }
}
