// Adds up the lines of the event files that fall in each row of a table. Unlike a recount, it takes
// nothing for granted about which of a player's lines there are.
import ./deliveries { Delivery }
import ./events { Event, day_of }
import ./layouts { Layout, RowKey }
import ./mistakes { Method }

// The lines that a dashboard has loaded, with each player's together.
pub type Loaded { lines: List<Delivery> }

// `as_of` is the day of the last event file to load.
pub fn load(take lines: List<Delivery>, as_of: Int?) -> Loaded {
  if as_of is some(last) { lines.retain(line => day_of(line.received) <= last) }
  lines.sort_by_int(line => Int.wrap(line.event.player))
  Loaded { lines }
}

// Lines come player by player, so remembering the last one is enough to count each player once.
pub data Totals {
  installs: Int = 0,
  players: Int = 0,
  sessions: Int = 0,
  payers: Int = 0,
  purchases: Int = 0,
  cents: i128 = 0,
  last_player: u64? = none,
  last_payer: u64? = none,
}

fn Totals.add(edit self, event: Event) {
  if @last_player != event.player { @players += 1 }
  @last_player = event.player
  match event.action {
    :install => @installs += 1
    :session_start => @sessions += 1
    :purchase(cents) => {
      if @last_payer != event.player { @payers += 1 }
      @last_payer = event.player
      @purchases += 1
      @cents += cents
    }
    :tutorial_step(_) | :session_end => {}
  }
}

// Has only the rows that some line falls in.
pub fn count(loaded: Loaded, layout: Layout, method: Method) -> Map<RowKey, Totals> {
  var rows = Map<RowKey, Totals>()
  for life in loaded.lines.chunks_by(line => line.event.player) {
    installed = first_install(life, method)
    for line in life {
      if row_of(line, installed, layout, method) is some(key) {
        rows.get_or_insert(key, Totals {}).add(line.event)
      }
    }
  }

  rows
}

fn first_install(life: [Delivery], method: Method) -> Int? {
  life
    .filter_map(line => if line.event.action is :install { method.counted_on(line) } else { none })
    .min()
}

fn row_of(line: Delivery, installed: Int?, layout: Layout, method: Method) -> RowKey? {
  day = try method.counted_on(line)
  match layout {
    :daily => RowKey { date: day }
    :cohorts => RowKey { date: try installed }
    :retention | :spending => RowKey { date: try installed, part: day - try installed }
    :funnel => RowKey { date: try installed, part: try line.event.action.step() }
  }
}
