// Why going player by player, and remembering the last one, gives each row's totals.
part of row_totals

// This is `behind`, for the lines before `end`.
spec fn so_far(
  lines: [Delivery],
  end: Int,
  layout: Layout,
  key: RowKey,
  method: Method,
) -> [Event] {
  if not (0 <= end <= lines.size) { return [] }
  lines[..end].filter(line => falls_in(lines, line, layout, key, method)).map(line => line.event)
}

spec fn is_kept(totals: Totals, played: [Event]) -> Bool {
  adds_up(totals, played)
    and (if totals.last_player is some(id) { players_behind(played, :players).has(id) })
    and if totals.last_payer is some(id) { players_behind(played, :payers).has(id) }
}

// `player` is the one whose lines are being added.
spec fn is_ready(totals: Totals, played: [Event], player: u64) -> Bool {
  is_kept(totals, played)
    and (if players_behind(played, :players).has(player) { totals.last_player == player })
    and if players_behind(played, :payers).has(player) { totals.last_payer == player }
}

proof fn next_player(lines: [Delivery], n: Int, done: Int, layout: Layout, method: Method) {
  spec lives = lines.chunks_by(line => line.event.player)

  require runs.is_grouped(lines, line => line.event.player) and 0 <= n < lives.size
  require done == lives[..n].sum(past => past.size)

  spec life = lives[n]
  claim 0 <= done < done + life.size <= lines.size
    and identical(life, lines[done..done + life.size])
  spec player = lines[done].event.player
  claim every line in life { line.event.player == player }
  claim every date: Int {
    is_in_cohort(lines, player, date, method) == is_in_cohort(life, player, date, method)
  }

  claim every key: RowKey {
    every event in so_far(lines, done, layout, key, method) { event.player != player }
  }

  runs.run_is_whole(lines, line => line.event.player, n)
}

spec fn is_added(before: Totals, after: Totals, event: Event) -> Bool {
  pays = event.action is :purchase(_)
  after.installs == before.installs + Int(event.action is :install)
    and after.players == before.players + Int(before.last_player != event.player)
    and after.sessions == before.sessions + Int(event.action is :session_start)
    and after.payers == before.payers + Int(pays and before.last_payer != event.player)
    and after.purchases == before.purchases + Int(pays)
    and after.cents == before.cents + event.action.cents()
    and after.last_player == event.player
    and if pays { after.last_payer == event.player } else { after.last_payer == before.last_payer }
}

proof fn one_more_event(before: Totals, after: Totals, played: [Event], event: Event) {
  require is_ready(before, played, event.player) and is_added(before, after, event)
  claim is_ready(after, played + [event], event.player)

  distinct.one_more(players_behind(played, :players), event.player)
  distinct.one_more(players_behind(played, :payers), event.player)
}

proof fn next_line(
  before: Map<RowKey, Totals>,
  after: Map<RowKey, Totals>,
  lines: [Delivery],
  at: Int,
  row: RowKey?,
  layout: Layout,
  method: Method,
) {
  require 0 <= at < lines.size

  spec event = lines[at].event

  require every key: RowKey {
    (row == key) == falls_in(lines, lines[at], layout, key, method)
  }

  require every key: RowKey {
    is_ready(before.get(key) else Totals {}, so_far(lines, at, layout, key, method), event.player)
  }

  require every key: RowKey {
    if row == key {
      is_added(before.get(key) else Totals {}, after.get(key) else Totals {}, event)
    } else {
      after.get(key) == before.get(key)
    }
  }

  claim every key: RowKey {
    is_ready(
      after.get(key) else Totals {},
      so_far(lines, at + 1, layout, key, method),
      event.player,
    )
  } by {
    played = so_far(lines, at, layout, key, method)
    if row == key {
      one_more_event(before.get(key) else Totals {}, after.get(key) else Totals {}, played, event)
    }
  }
}
