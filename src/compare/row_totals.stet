// Adds up the lines of the event files that fall in each row of a table. Unlike a recount, it takes
// nothing for granted about which of a player's lines there are.
part proofs/row_totals

import ../deliveries { Delivery }
import ../events { Event }
import ../layouts { Layout, RowKey }
import ../specs/dashboard { measure, players_behind }
import ../specs/distinct
import ../specs/row_lines { behind, counts, dated, falls_in, is_in_cohort }
import ../specs/runs
import ./loading { Loaded }
import ./mistakes { Method }

// Lines come player by player, so remembering the last one is enough to count each player once.
pub data Totals {
  installs: Int = 0,
  players: Int = 0,
  sessions: Int = 0,
  payers: Int = 0,
  purchases: Int = 0,
  cents: i128 = 0,
  last_player: u64? = none,
  last_payer: u64? = none,
}

pub spec fn adds_up(totals: Totals, played: [Event]) -> Bool {
  totals.installs == measure(played, :installs)
    and totals.players == measure(played, :players)
    and totals.sessions == measure(played, :sessions)
    and totals.payers == measure(played, :payers)
    and totals.purchases == measure(played, :purchases)
    and totals.cents == measure(played, :cents)
}

fn Totals.add(edit self, event: Event) {
  if @last_player != event.player { @players += 1 }
  @last_player = event.player
  match event.action {
    :install => @installs += 1
    :session_start => @sessions += 1
    :purchase(cents) => {
      if @last_payer != event.player { @payers += 1 }
      @last_payer = event.player
      @purchases += 1
      @cents += cents
    }
    :tutorial_step(_) | :session_end => {}
  }
}

// Has only the rows that some line falls in.
pub fn count(loaded: Loaded, layout: Layout, method: Method) -> Map<RowKey, Totals> {
  claim every key: RowKey {
    adds_up(result.get(key) else Totals {}, behind(loaded.lines, layout, key, method))
  }

  var rows = Map<RowKey, Totals>()
  lives = loaded.lines.chunks_by(line => line.event.player)
  spec var done = 0
  for n, life in lives {
    invariant done == lives[..n].sum(past => past.size) and 0 <= done <= loaded.lines.size
    invariant every key: RowKey {
      is_kept(rows.get(key) else Totals {}, so_far(loaded.lines, done, layout, key, method))
    }

    proof next_player(loaded.lines, n, done, layout, method)
    spec player = life[0].event.player
    installed = first_install(life, method)
    for i, line in life {
      invariant every key: RowKey {
        is_ready(
          rows.get(key) else Totals {},
          so_far(loaded.lines, done + i, layout, key, method),
          player,
        )
      }

      spec before = rows
      row = row_of(line, installed, layout, method)
      if row is some(key) { rows.get_or_insert(key, Totals {}).add(line.event) }
      proof next_line(before, rows, loaded.lines, done + i, row, layout, method)
    }

    spec done += life.size
  }

  proof runs.runs_cover(loaded.lines, line => line.event.player)
  rows
}

fn first_install(life: [Delivery], method: Method) -> Int? {
  proved require life.size > 0 and every line in life { line.event.player == life[0].event.player }
  claim every date: Int {
    (result == date) == is_in_cohort(life, life[0].event.player, date, method)
  }

  life
    .filter_map(line => if line.event.action is :install { method.counted_on(line) } else { none })
    .min()
}

fn row_of(line: Delivery, installed: Int?, layout: Layout, method: Method) -> RowKey? {
  day = try method.counted_on(line)
  match layout {
    :daily => RowKey { date: day }
    :cohorts => RowKey { date: try installed }
    :retention | :spending => RowKey { date: try installed, part: day - try installed }
    :funnel => RowKey { date: try installed, part: try line.event.action.step() }
  }
}
