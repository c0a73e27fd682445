// How events reach the server: on time, late, or more than once.
part proofs/deliveries

import random { Rng }
import ./events { Event, Kind, PlayerDay, day_of, ms_per_day }
import ./history { is_player_by_player }
import ./specs/distinct
import ./specs/runs
import ./targets { Count, DaysLate, Noise }

pub type Label = on_time | late | duplicate
pub data Delivery { event: Event, received: Moment, label: Label }

// The positions of some events that one player makes on one day.
data Span { start: Size, end: Size }

pub spec fn events_of(lines: [Delivery]) -> [Event] { lines.map(line => line.event) }

// The label is true, and the event arrives after it happened, with time left for a copy to follow.
spec fn is_original(delivery: Delivery, max_days_late: Int) -> Bool {
  happened = day_of(delivery.event.at)
  delivery.event.at <= delivery.received
    and delivery.received.ms() < (happened + max_days_late + 1) * ms_per_day - 1
    and match delivery.label {
      :on_time => day_of(delivery.received) == happened
      :late => day_of(delivery.received) > happened
      :duplicate => false
    }
}

spec fn are_originals(delivered: [Delivery], played: [Event], max_days_late: Int) -> Bool {
  delivered.size == played.size and every i, delivery in delivered {
    delivery.event == played[i] and is_original(delivery, max_days_late)
  }
}

spec fn is_copy(delivery: Delivery, original: Delivery, max_days_late: Int) -> Bool {
  delivery.label is :duplicate
    and delivery.event == original.event
    and delivery.received > original.received
    and day_of(delivery.received) <= day_of(delivery.event.at) + max_days_late
}

// Counts the different players' days that have a late event.
pub spec fn late_uploads(delivered: [Delivery]) -> Int { distinct.count(late_days(delivered)) }

spec fn late_days(lines: [Delivery]) -> [PlayerDay] {
  lines.filter(each => each.label is :late).map(each => each.event.player_day())
}

// Once an event is late, so is the rest of that player's day, and it all arrives together.
pub spec fn arrive_in_batches(originals: [Delivery]) -> Bool {
  every first in originals {
    every later in originals {
      if first.label is :late
          and later.event.player_day() == first.event.player_day()
          and later.event.at > first.event.at {
        later.label is :late and later.received == first.received
      }
    }
  }
}

// First comes the first delivery of each event, in the same order, and then the duplicates.
pub spec fn is_delivery_of(delivered: [Delivery], played: [Event], noise: Noise) -> Bool {
  delivered.size == played.size + noise.duplicates
    and are_originals(delivered[..played.size], played, noise.max_days_late)
    and arrive_in_batches(delivered[..played.size])
    and late_uploads(delivered) == noise.late_uploads
    and every i in played.size..delivered.size {
      any j in 0..played.size { is_copy(delivered[i], delivered[j], noise.max_days_late) }
    }
}

pub fn deliver(edit rng: Rng, played: [Event], noise: Noise) -> List<Delivery> {
  proved require is_player_by_player(played)
  claim is_delivery_of(result, played, noise)

  var delivered = first_deliveries(edit rng, played, noise)
  copies = duplicates(edit rng, delivered, noise)
  delivered.append(copies)
  delivered
}

fn first_deliveries(edit rng: Rng, played: [Event], noise: Noise) -> List<Delivery> {
  proved require is_player_by_player(played)
  claim are_originals(result, played, noise.max_days_late)
  claim late_uploads(result) == noise.late_uploads and arrive_in_batches(result)

  var delivered = played.map(event => on_time(edit rng, event))
  spans = held_back(edit rng, played, noise.late_uploads)
  for n, span in spans {
    invariant are_originals(delivered, played, noise.max_days_late)

    // The spans don't overlap, so no upload undoes an earlier one.
    invariant are_late(delivered, spans[..n])

    days_late = rng.between(1, noise.max_days_late)
    time_of_day = rng.below(ms_per_day - 1)
    received =
      Moment.from_ms((day_of(played[span.start].at) + days_late) * ms_per_day + time_of_day)

    // The whole span happened on one day, so one time of arrival is late for all of it.
    prove every i in span.start..span.end {
      is_original(Delivery { event: played[i], received, label: :late }, noise.max_days_late)
    }

    spec before = delivered
    upload(edit delivered, span, received)
    proof one_more_upload(before, delivered, played, spans, n, received)
  }

  proof uploads_are_counted(delivered, played, spans)
  proof uploads_are_batches(delivered, played, spans)
  delivered
}

fn upload(edit delivered: [Delivery], span: Span, received: Moment) {
  claim is_uploaded(old delivered, delivered, span, received)

  for i in span.start..span.end {
    delivered[i] = Delivery { event: delivered[i].event, received, label: :late }
  }
}

// An event that's on time arrives within two seconds, and on its own date.
fn on_time(edit rng: Rng, event: Event) -> Delivery {
  claim result.event == event and result.label is :on_time and is_original(result, 1)

  lagged = event.at + Duration.from_ms(rng.between(20, 2000))
  received = if day_of(lagged) == day_of(event.at) { lagged } else { event.at }
  Delivery { event, received, label: :on_time }
}

// Chooses the late uploads. In each, a phone goes offline for the rest of the day. The first two
// are whole days with a purchase and an install, so that even a few test a dashboard's main
// figures.
fn held_back(edit rng: Rng, played: [Event], count: Count) -> List<Span> {
  proved require is_player_by_player(played)
  claim result.size == count and end_different_days(result, played)

  var days = player_days(played), spans = List<Span>()
  rng.shuffle(edit days)
  for kind in [Kind.purchase, Kind.install] {
    found =
      days.find_where(day => played[day.start..day.end].any(event => event.action.kind() == kind))
    if spans.size < count and found is some(at) { spans.push(days.swap_remove(at)) }
  }

  while spans.size < count {
    invariant spans.size <= count and are_different_days(spans, days, played)

    day = days.pop() else panic("more late uploads than days played is a contradiction")
    start = if rng.chance(0.5) { day.start } else { rng.between(day.start, day.end - 1) }
    spans.push(Span { start, end: day.end })
  }

  spans
}

fn player_days(played: [Event]) -> List<Span> {
  proved require is_player_by_player(played)
  claim end_different_days(result, played)

  var spans = List<Span>(), start = 0
  days = played.chunks_by(event => event.player_day())
  for n, day in days {
    invariant start == days[..n].sum(past => past.size)
    invariant end_different_days(spans, played) and every span in spans { span.end <= start }

    proof runs.run_is_whole(played, event => event.player_day(), n)
    spans.push(Span { start, end: start + day.size })
    start += day.size
  }

  spans
}

// Purchases are rare, and chance alone could leave revenue untested. So the first duplicates are
// one of each kind, in this order.
const duplicated_first: [Kind; 5] = [
  :purchase,
  :install,
  :tutorial_step,
  :session_start,
  :session_end,
]

fn duplicates(edit rng: Rng, originals: [Delivery], noise: Noise) -> List<Delivery> {
  claim result.size == noise.duplicates
  claim every made in result {
    any original in originals { is_copy(made, original, noise.max_days_late) }
  }

  featured = duplicated_first.filter_map(kind => find_random(edit rng, originals, kind))
  var copies = List<Delivery>()
  for i in 0..noise.duplicates {
    at = featured.get(i) else rng.below(originals.size)
    copies.push(resend(edit rng, originals[at], noise.max_days_late))
  }

  copies
}

// Returns the position of an event of this kind, each as likely as the next.
fn find_random(edit rng: Rng, originals: [Delivery], kind: Kind) -> Int? {
  var found: Int? = none, seen = 0
  for i, original in originals {
    if original.event.action.kind() != kind { continue }
    seen += 1
    if rng.below(seen) == 0 { found = i }
  }

  found
}

// Most retries follow within a minute. The rest can take days, and so land in another file.
fn resend(edit rng: Rng, original: Delivery, max_days_late: DaysLate) -> Delivery {
  claim is_copy(result, original, max_days_late)

  first = original.received.ms()
  deadline = last_ms_of(day_of(original.event.at) + max_days_late)
  latest = if rng.chance(0.25) { deadline } else { min(first + 1m.ms(), deadline) }
  Delivery {
    ..original,
    received: Moment.from_ms(rng.between(first + 1, latest)),
    label: :duplicate,
  }
}

fn last_ms_of(day: Int) -> Int { (day + 1) * ms_per_day - 1 }
