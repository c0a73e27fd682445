// Counts the events as a correct dashboard would. It never sees the targets.
part proofs/recount

import ./dashboard { is_repeat }
import ./deliveries { Delivery, arrive_in_batches, events_of, is_delivery_of }
import ./events { Event, day_of }
import ./history { is_player_by_player }
import ./promises { are_possible, have_own_ids }
import ./targets { Noise }

pub data Activity {
  installs: Int = 0,
  players: Int = 0,
  sessions: Int = 0,
  payers: Int = 0,
  purchases: Int = 0,
  cents: Int = 0,
}

pub data CohortCount {
  installs: Int = 0,
  payers: Int = 0,
  by_step: Map<Int, Int> = Map(),
  by_age: Map<Int, Activity> = Map(),
}

// What's in one event file.
pub data Traffic {
  on_time: Int = 0,
  late: Int = 0,
  duplicates: Int = 0,
  late_uploads: Int = 0,
  news: Map<Int, Activity> = Map(),  // What the file adds to the figures of each day.
}

// Cohorts are keyed by the day of install, and files by the day of arrival.
pub data Recount { cohorts: Map<Int, CohortCount> = Map(), files: Map<Int, Traffic> = Map() }

pub fn Activity.add(edit self, more: Activity) {
  @installs += more.installs
  @players += more.players
  @sessions += more.sessions
  @payers += more.payers
  @purchases += more.purchases
  @cents += more.cents
}

// What lets `count` do without sets of ids: the originals come player by player, then the
// duplicates.
pub spec fn is_countable(delivered: [Delivery]) -> Bool {
  originals = delivered.count(line => line.label is not :duplicate)
  are_countable_lives(delivered[..originals]) and every i, line in delivered {
    (line.label is :duplicate) == (i >= originals)
      and is_repeat(delivered, line) == (i >= originals)
  }
}

spec fn are_countable_lives(originals: [Delivery]) -> Bool {
  is_player_by_player(events_of(originals))
    and are_possible(events_of(originals))
    and arrive_in_order(originals)
}

spec fn arrive_in_order(originals: [Delivery]) -> Bool {
  arrive_in_batches(originals) and every line in originals {
    if line.label is :late {
      day_of(line.received) > day_of(line.event.at)
    } else {
      line.label is :on_time and day_of(line.received) == day_of(line.event.at)
    }
  }
}

pub fn count(delivered: [Delivery]) -> Recount {
  proved require is_countable(delivered)

  originals = delivered.partition_point(delivery => delivery.label is not :duplicate)
  var recount = Recount {}
  for life in delivered[..originals].chunks_by(delivery => delivery.event.player) {
    recount.add_player(life)
  }

  for duplicate in delivered[originals..] { recount.file_of(duplicate).duplicates += 1 }
  recount
}

fn Recount.add_player(edit self, life: [Delivery]) {
  installed = day_of(life[0].event.at)
  edit cohort = @cohort(installed)
  cohort.installs += 1
  if life.any(delivery => delivery.event.action is :purchase(_)) { cohort.payers += 1 }
  for delivery in life {
    if delivery.event.action.step() is some(step) { cohort.by_step.increment(step) }
  }

  for visit in life.chunks_by(delivery => day_of(delivery.event.at)) {
    @add_visit(installed, visit)
  }
}

// Adds one player's day. None of its events is in an earlier file than the one before it, so the
// player is counted with the first event, and the payer with the first purchase.
fn Recount.add_visit(edit self, installed: Int, visit: [Delivery]) {
  day = day_of(visit[0].event.at)
  first_purchase = visit.find_where(delivery => delivery.event.action is :purchase(_))
  first_late = visit.find_where(delivery => delivery.label is :late)
  for i, delivery in visit {
    action = delivery.event.action
    added = Activity {
      installs: Int(action is :install),
      players: Int(i == 0),
      sessions: Int(action is :session_start),
      payers: Int(first_purchase == i),
      purchases: Int(action is :purchase(_)),
      cents: action.cents(),
    }

    @cohort(installed).by_age.get_or_insert(day - installed, Activity {}).add(added)
    edit file = @file_of(delivery)
    file.news.get_or_insert(day, Activity {}).add(added)
    if delivery.label is :late { file.late += 1 } else { file.on_time += 1 }
    if first_late == i { file.late_uploads += 1 }
  }
}

fn Recount.cohort(edit self, installed: Int) -> edit CohortCount {
  @cohorts.get_or_insert(installed, CohortCount {})
}

fn Recount.file_of(edit self, delivery: Delivery) -> edit Traffic {
  @files.get_or_insert(day_of(delivery.received), Traffic {})
}
