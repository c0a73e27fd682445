import random
import ./history { Visit }

// Each player plays on two days, and only the first of them buys anything.
fn play(edit rng: Rng, players: Int) -> List<Event> {
  var played = List<Event>()
  for player in 0..players {
    visits = [Visit { day: 0, cents: 0 }, Visit { day: 1, cents: if player == 0 { 99 } else { 0 } }]
    played.append(history.invent(edit rng, u64(player), 2, visits, min_price: 1))
  }

  played
}

type UpToTen = Int where 0 <= it <= 10

test "each late upload is the rest of one player's day" (seed: Int, late_uploads: UpToTen) {
  var rng = random.new(seed)
  played = play(edit rng, 5)
  delivered = deliver(edit rng, played, Noise { duplicates: 0, late_uploads, max_days_late: 2 })

  var uploads = 0
  for day in delivered.chunks_by(delivery => (delivery.event.player, day_of(delivery.event.at))) {
    first = day.find_where(delivery => delivery.label is :late) else continue
    expect day[first..].all(later => later.label is :late and later.received == day[first].received)
    uploads += 1
  }

  expect uploads == late_uploads
}

test "even a little noise touches purchases and installs" (seed: Int) {
  var rng = random.new(seed)
  played = play(edit rng, 20)
  delivered = deliver(edit rng, played, Noise { duplicates: 2, late_uploads: 2, max_days_late: 1 })

  marked = delivered.map(delivery => (delivery.label, delivery.event.action.kind()))
  for label in [Label.late, Label.duplicate] {
    expect marked.has((label, :purchase)) and marked.has((label, :install))
  }
}

test "an event in a day's last millisecond can be on time, and be copied" (seed: Int) {
  var rng = random.new(seed)
  event = Event { player: 1, number: 1, session: 1, at: Moment.from_ms(-1), action: :install }
  delivered = deliver(edit rng, [event], Noise { duplicates: 3, late_uploads: 0, max_days_late: 1 })
  expect delivered.map(delivery => day_of(delivery.received)) == [-1, 0, 0, 0]
}
