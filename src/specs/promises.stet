// What the analyst is promised of the events. None of it depends on their order, or on how they
// were invented. Only claims use this.
part proofs/promises

import ../deliveries { Delivery, arrive_in_batches, is_delivery_of, late_uploads }
import ../events { Event, day_of }
import ../history { is_player_by_player }
import ../targets { Cohort, Noise, Targets }
import ./dashboard {
  Metric, Question, answer, have_same_id, installed_on, is_repeat, without_duplicates,
}

pub spec fn are_kept(lines: [Delivery], stated: Targets) -> Bool {
  played = without_duplicates(lines)
  meets_targets(played, stated)
    and are_possible(played)
    and have_own_ids(played)
    and have_own_times(played)
    and (every line in lines { pays_enough(line.event, stated.min_price) })
    and has_noise(lines, stated.noise)
    and arrive_in_batches(lines.filter(line => line.label is not :duplicate))
}

pub spec fn meets_targets(played: [Event], stated: Targets) -> Bool {
  (every cohort in stated.cohorts { recounts_to(played, cohort) }) and every event in played {
    any cohort in stated.cohorts { is_stated(played, event, cohort) }
  }
}

// The event is by one of the cohort's players, on a day that's stated, and any step is a stated
// one.
pub spec fn is_stated(played: [Event], event: Event, cohort: Cohort) -> Bool {
  installed = cohort.date.day_number()
  installed_on(played, event.player, installed)
    and (any day in cohort.days { day_of(event.at) == installed + day.age })
    and if event.action is :tutorial_step(step) { step < cohort.steps.size }
}

// A dashboard shows exactly the cohort's stated players and cents.
pub spec fn recounts_to(played: [Event], cohort: Cohort) -> Bool {
  shown(played, cohort, :installs) == cohort.installs
    and shown(played, cohort, :players) == cohort.installs
    and (every i, step in cohort.steps { shown(played, cohort, :reached(i)) == step.players })
    and (every day in cohort.days {
      shown_at(played, cohort, day.age, :players) == day.players
        and shown_at(played, cohort, day.age, :payers) == day.payers
        and shown_at(played, cohort, day.age, :cents) == day.cents
    })
    and if cohort.payers is some(payers) { shown(played, cohort, :payers) == payers }
}

pub spec fn shown(played: [Event], cohort: Cohort, metric: Metric) -> Int {
  answer(played, Question { metric, installed: cohort.date.day_number(), day: none })
}

pub spec fn shown_at(played: [Event], cohort: Cohort, age: Int, metric: Metric) -> Int {
  installed = cohort.date.day_number()
  answer(played, Question { metric, installed, day: installed + age })
}

// No purchase is for less than `min_purchase_cents`.
pub spec fn pays_enough(event: Event, min_price: Int) -> Bool {
  if event.action is :purchase(cents) { cents >= min_price }
}

// No two events have the same `event_id`.
pub spec fn have_own_ids(played: [Event]) -> Bool {
  played.all_distinct(event => (event.player, event.number))
}

// No two of a player's events happen in the same millisecond, which is all that the files show.
spec fn have_own_times(played: [Event]) -> Bool {
  played.all_distinct(event => (event.player, event.at.ms()))
}

// Nobody plays before installing, or reaches a step before the one preceding it, or does either
// twice.
pub spec fn are_possible(played: [Event]) -> Bool {
  every event in played {
    comes_after_install(played, event)
      and comes_after_previous_step(played, event)
      and if event.action is :install | :tutorial_step(_) { happens_once(played, event) }
  }
}

spec fn comes_after_install(played: [Event], event: Event) -> Bool {
  event.action is :install or any earlier in played {
    earlier.player == event.player and earlier.action is :install and earlier.at < event.at
  }
}

spec fn comes_after_previous_step(played: [Event], event: Event) -> Bool {
  if event.action is :tutorial_step(step) and step > 0 {
    any earlier in played {
      earlier.player == event.player
        and earlier.action is :tutorial_step(previous)
        and previous == step - 1
        and earlier.at < event.at
    }
  }
}

spec fn happens_once(played: [Event], event: Event) -> Bool {
  every other in played {
    if other.player == event.player and other.action == event.action { other == event }
  }
}

// There's just the noise that was asked for, and it doesn't matter which copy of an event is kept.
pub spec fn has_noise(lines: [Delivery], noise: Noise) -> Bool {
  lines.count(line => line.label is :duplicate) == noise.duplicates
    and late_uploads(lines) == noise.late_uploads
    and (every line in lines { is_truly_labeled(lines, line) and is_in_time(line, noise) })
    and every a in lines {
      every b in lines {
        if have_same_id(a.event, b.event) { a.event == b.event }
      }
    }
}

spec fn is_truly_labeled(lines: [Delivery], line: Delivery) -> Bool {
  if is_repeat(lines, line) {
    line.label is :duplicate
  } else if day_of(line.received) > day_of(line.event.at) {
    line.label is :late
  } else {
    line.label is :on_time
  }
}

spec fn is_in_time(line: Delivery, noise: Noise) -> Bool {
  line.event.at <= line.received
    and day_of(line.received) <= day_of(line.event.at) + noise.max_days_late
}
