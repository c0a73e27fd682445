// What a correct dashboard shows. It tells players and events apart by their ids alone, and takes
// them in any order. Only claims use this.
part proofs/dashboard

import ../deliveries { Delivery }
import ../events { Event, day_of }
import ./distinct

// What a dashboard can measure.
pub spec type Metric = installs | players | sessions | payers | purchases | cents | reached(Int)

// Asks for a metric. It may be just for those who installed on one day, and just for one day's
// play.
pub spec data Question { metric: Metric, installed: Int?, day: Int? }

// Keeps the first arrival of each `event_id`, without looking at the labels.
pub spec fn without_duplicates(lines: [Delivery]) -> [Event] {
  lines.filter(line => not is_repeat(lines, line)).map(line => line.event)
}

// The lines that a dashboard has once it has loaded the event files up to this one.
pub spec fn loaded(lines: [Delivery], file: Int) -> [Delivery] {
  lines.filter(line => day_of(line.received) <= file)
}

pub spec fn in_file(lines: [Delivery], file: Int) -> [Delivery] {
  lines.filter(line => day_of(line.received) == file)
}

pub spec fn is_repeat(lines: [Delivery], line: Delivery) -> Bool {
  any earlier in lines {
    have_same_id(earlier.event, line.event) and earlier.received < line.received
  }
}

pub spec fn have_same_id(a: Event, b: Event) -> Bool {
  a.player == b.player and a.number == b.number
}

pub spec fn answer(played: [Event], question: Question) -> Int {
  measure(asked_about(played, question), question.metric)
}

pub spec fn asked_about(played: [Event], question: Question) -> [Event] {
  played.filter(event => is_asked(played, event, question))
}

pub spec fn is_asked(played: [Event], event: Event, question: Question) -> Bool {
  is_on(event, question.day)
    and if question.installed is some(day) { installed_on(played, event.player, day) }
}

pub spec fn is_on(event: Event, when: Int?) -> Bool {
  if when is some(day) { day_of(event.at) == day }
}

pub spec fn installed_on(played: [Event], player: u64, day: Int) -> Bool {
  any event in played {
    event.player == player and event.action is :install and day_of(event.at) == day
  }
}

pub spec fn measure(played: [Event], metric: Metric) -> Int {
  match metric {
    :installs | :sessions | :purchases => played.count(event => counts_toward(event, metric))
    :players | :payers | :reached(_) => distinct.count(players_behind(played, metric))
    :cents => played.sum(event => if event.action is :purchase(cents) { cents } else { 0 })
  }
}

pub spec fn players_behind(played: [Event], metric: Metric) -> [u64] {
  played.filter(event => counts_toward(event, metric)).map(event => event.player)
}

pub spec fn counts_toward(event: Event, metric: Metric) -> Bool {
  match metric {
    :players => true
    :installs => event.action is :install
    :sessions => event.action is :session_start
    :payers | :purchases | :cents => event.action is :purchase(_)
    :reached(asked) => event.action is :tutorial_step(step) and step == asked
  }
}

// No player is in both.
pub spec fn are_apart(a: [Event], b: [Event]) -> Bool {
  every x in a {
    every y in b { x.player != y.player }
  }
}
