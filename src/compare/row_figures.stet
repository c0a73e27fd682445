// Works out the figure for any row of a table, even a row that `generate` doesn't write.
import ../layouts { Column, Layout, RowKey, percentage }
import ./loading { Loaded }
import ./mistakes { Method }
import ./row_totals { Totals }

pub type Figures {
  pub readonly layout: Layout,
  pub readonly rows: Map<RowKey, Totals>,
  cohorts: Map<RowKey, Totals>,
  spent: List<Spent>,  // In order of their keys.
}

// What a cohort has spent, up to and including one day.
data Spent { key: RowKey, cents: i128 }

pub fn count(loaded: Loaded, layout: Layout, method: Method) -> Figures {
  claim result.layout == layout

  rows = row_totals.count(loaded, layout, method)
  cohorts = if layout is :retention | :funnel {
    row_totals.count(loaded, :cohorts, method)
  } else {
    Map()
  }

  spent = if layout is :spending { running_totals(rows) } else { [] }
  Figures { layout, rows, cohorts, spent }
}

fn running_totals(rows: Map<RowKey, Totals>) -> List<Spent> {
  var spent = rows.map((key, totals) => Spent { key, cents: totals.cents })
  spent.sort_by(day => day.key)
  for i in 1..spent.size {
    if spent[i - 1].key.date == spent[i].key.date { spent[i].cents += spent[i - 1].cents }
  }

  spent
}

// A percentage is in hundredths, and is none if it's of nobody.
pub fn Figures.get(self, key: RowKey, column: Column) -> i128? {
  row = @rows.get(key) else Totals {}
  match column {
    :installs => @installs(key)
    :players => row.players
    :sessions => row.sessions
    :payers => row.payers
    :purchases => row.purchases
    :cents => row.cents
    :cumulative_cents => @spent_by(key)
    :percent | :percent_of_installs => percentage(row.players, @installs(key))
    :percent_of_previous => percentage(row.players, @at_previous_step(key))
    :percent_paying => percentage(row.payers, @installs(key))
  }
}

fn Figures.installs(self, key: RowKey) -> Int {
  if @layout is :retention | :funnel {
    @cohorts.get(RowKey { date: key.date })?.installs else 0
  } else {
    @rows.get(key)?.installs else 0
  }
}

fn Figures.at_previous_step(self, key: RowKey) -> Int {
  if key.part <= 0 { return @installs(key) }
  @rows.get(RowKey { ..key, part: key.part - 1 })?.players else 0
}

fn Figures.spent_by(self, key: RowKey) -> i128 {
  so_far = @spent[..@spent.partition_point(day => day.key <= key)]
  if so_far.last() is some(day) and day.key.date == key.date { day.cents } else { 0 }
}

pub fn Figures.may_leave_out(self, key: RowKey) -> Bool {
  match @layout {
    :retention => @get(key, :players) == 0
    :spending => @get(key, :payers) == 0
    :daily | :funnel | :cohorts => false
  }
}
