// Counts the events as a correct dashboard would. It never sees the targets.
part specs/recount, proofs/recount

import ../deliveries { Delivery, Label, arrive_in_batches, events_of, is_delivery_of, late_uploads }
import ../events { Event, day_of }
import ../history { is_player_by_player }
import ../specs/dashboard {
  Metric, Question, answer, are_apart, counts_toward, in_file, is_on, is_repeat, loaded,
  own_measure, without_duplicates,
}
import ../specs/distinct
import ../specs/promises { are_possible, have_own_ids }
import ../specs/runs
import ../targets { Noise }

pub data Activity {
  installs: Int = 0,
  players: Int = 0,
  sessions: Int = 0,
  payers: Int = 0,
  purchases: Int = 0,
  cents: Int = 0,
}

pub data CohortCount {
  installs: Int = 0,
  payers: Int = 0,
  by_step: Map<Int, Int> = Map(),
  by_age: Map<Int, Activity> = Map(),
}

// What's in one event file.
pub data Traffic {
  on_time: Int = 0,
  late: Int = 0,
  duplicates: Int = 0,
  late_uploads: Int = 0,
  news: Map<Int, Activity> = Map(),  // What the file adds to the figures of each day.
}

// Cohorts are keyed by the day of install, and files by the day of arrival.
pub data Recount { cohorts: Map<Int, CohortCount> = Map(), files: Map<Int, Traffic> = Map() }

pub fn Activity.add(edit self, more: Activity) {
  @installs += more.installs
  @players += more.players
  @sessions += more.sessions
  @payers += more.payers
  @purchases += more.purchases
  @cents += more.cents
}

// What lets `count` do without sets of ids: the originals come player by player, then the
// duplicates.
pub spec fn is_countable(delivered: [Delivery]) -> Bool {
  originals = delivered.count(line => line.label is not :duplicate)
  are_countable_lives(delivered[..originals]) and every i, line in delivered {
    (line.label is :duplicate) == (i >= originals)
      and is_repeat(delivered, line) == (i >= originals)
  }
}

spec fn are_countable_lives(originals: [Delivery]) -> Bool {
  is_player_by_player(events_of(originals))
    and are_possible(events_of(originals))
    and arrive_in_order(originals)
}

spec fn arrive_in_order(originals: [Delivery]) -> Bool {
  arrive_in_batches(originals) and every line in originals {
    if line.label is :late {
      day_of(line.received) > day_of(line.event.at)
    } else {
      line.label is :on_time and day_of(line.received) == day_of(line.event.at)
    }
  }
}

pub fn count(delivered: [Delivery]) -> Recount {
  proved require is_countable(delivered)
  claim is_right(result, delivered)

  originals = delivered.partition_point(delivery => delivery.label is not :duplicate)
  var recount = Recount {}
  lives = delivered[..originals].chunks_by(delivery => delivery.event.player)
  spec firsts = delivered[..originals]
  prove originals == delivered.count(line => line.label is not :duplicate)
  spec var done = 0
  for n, life in lives {
    invariant done == lives[..n].sum(past => past.size) and 0 <= done <= originals
    invariant every cell: Cell { recount.holds(cell) == in_originals(firsts[..done], cell) }

    proof next_player(firsts, n, done)
    recount.add_player(life)
    spec done += life.size
  }

  proof runs.runs_cover(firsts, line => line.event.player)
  copies = delivered[originals..]
  for n, duplicate in copies {
    invariant every cell: Cell {
      recount.holds(cell) == in_originals(firsts, cell) + in_copies(copies[..n], cell)
    }

    recount.add_duplicate(duplicate)
  }

  prove every cell: Cell {
    correct(delivered, cell) == in_originals(firsts, cell) + in_copies(copies, cell)
  } by {
    copies_are_removed(delivered, originals, cell)
  }

  recount
}

fn Recount.add_player(edit self, life: [Delivery]) {
  proved require is_one_players(life)
  claim every cell: Cell { @holds(cell) == (old self).holds(cell) + in_life(life, cell) }

  installed = day_of(life[0].event.at)
  @add_member(installed, life)
  spec before = self
  visits = life.chunks_by(delivery => day_of(delivery.event.at))
  spec var done = 0
  for n, visit in visits {
    invariant done == visits[..n].sum(past => past.size) and 0 <= done <= life.size
    invariant every cell: Cell {
      @holds(cell) == before.holds(cell) + in_days(installed, life[..done], cell)
    }

    proof next_visit(installed, life, n, done)
    @add_visit(installed, visit)
    spec done += visit.size
  }

  proof runs.runs_cover(life, line => day_of(line.event.at))
}

// Adds what's counted once in a player's life.
fn Recount.add_member(edit self, installed: Int, life: [Delivery]) {
  claim every cell: Cell {
    @holds(cell) == (old self).holds(cell) + as_member(installed, life, cell)
  }

  edit cohort = @cohort(installed)
  cohort.installs += 1
  if life.any(delivery => delivery.event.action is :purchase(_)) { cohort.payers += 1 }
  spec before = cohort
  for i, delivery in life {
    invariant cohort.installs == before.installs
      and cohort.payers == before.payers
      and identical(cohort.by_age, before.by_age)
    invariant every step: Int {
      (cohort.by_step.get(step) else 0)
        == (before.by_step.get(step) else 0)
          + life[..i].count(line => line.event.action.step() == step)
    }

    if delivery.event.action.step() is some(step) { cohort.by_step.get_or_insert(step, 0) += 1 }
  }
}

// Adds one player's day. None of its events is in an earlier file than the one before it, so the
// player is counted with the first event, and the payer with the first purchase.
fn Recount.add_visit(edit self, installed: Int, visit: [Delivery]) {
  proved require is_visit(visit)
  claim every cell: Cell {
    @holds(cell) == (old self).holds(cell) + in_days(installed, visit, cell)
  }

  first_purchase = visit.find_where(delivery => delivery.event.action is :purchase(_))
  first_late = visit.find_where(delivery => delivery.label is :late)
  for i, delivery in visit {
    invariant every cell: Cell {
      @holds(cell) == (old self).holds(cell) + in_days(installed, visit[..i], cell)
    }

    action = delivery.event.action
    added = Activity {
      installs: Int(action is :install),
      players: Int(i == 0),
      sessions: Int(action is :session_start),
      payers: Int(first_purchase == i),
      purchases: Int(action is :purchase(_)),
      cents: action.cents(),
    }

    proof next_line(installed, visit, i, added, first_late == i)
    @add_to_cohort(installed, day_of(delivery.event.at), added)
    @add_to_file(delivery, added, starts_upload: first_late == i)
  }
}

fn Recount.add_to_cohort(edit self, installed: Int, day: Int, added: Activity) {
  claim every cell: Cell {
    @holds(cell) == (old self).holds(cell) + to_cohort(installed, day, added, cell)
  }

  add_to(edit @cohort(installed).by_age, day - installed, added)
}

fn Recount.add_to_file(edit self, delivery: Delivery, added: Activity, starts_upload: Bool) {
  proved require delivery.label is not :duplicate
  claim every cell: Cell {
    @holds(cell) == (old self).holds(cell) + to_file(delivery, added, starts_upload, cell)
  }

  edit file = @file_of(delivery)
  add_to(edit file.news, day_of(delivery.event.at), added)
  if delivery.label is :late { file.late += 1 } else { file.on_time += 1 }
  if starts_upload { file.late_uploads += 1 }
}

fn add_to(edit totals: Map<Int, Activity>, key: Int, added: Activity) {
  claim every other: Int {
    every field: ActivityField {
      field.of(totals.get(other) else Activity {})
        == field.of((old totals).get(other) else Activity {})
          + if other == key { field.of(added) } else { 0 }
    }
  }

  totals.get_or_insert(key, Activity {}).add(added)
}

fn Recount.add_duplicate(edit self, duplicate: Delivery) {
  claim every cell: Cell {
    @holds(cell) == (old self).holds(cell) + in_copies([duplicate], cell)
  }

  @file_of(duplicate).duplicates += 1
}

fn Recount.cohort(edit self, installed: Int) -> edit CohortCount {
  @cohorts.get_or_insert(installed, CohortCount {})
}

fn Recount.file_of(edit self, delivery: Delivery) -> edit Traffic {
  @files.get_or_insert(day_of(delivery.received), Traffic {})
}
