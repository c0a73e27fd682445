// The ids by which a dashboard tells players and events apart.
part proofs/ids

import splitmix
import time { DayNumber }
import ./targets { Count }

// The id of the player who has this position among those who install on that day.
pub fn player(seed: Int, installed: DayNumber, position: Count) -> u64 {
  splitmix.mix(splitmix.mix(u64.wrap(seed)) +% u64.wrap(installed * (1 << 32) + position))
}

pub fn player_text(id: u64) -> Text { "p{id.hex(16)}" }

pub fn event_text(player_id: Str, number: Size) -> Text { "{player_id}-e{number}" }

pub fn session_text(player_id: Str, session: Size) -> Text { "{player_id}-s{session}" }

// No two players share an id, in one cohort or in different ones.
pub proof fn players_differ(
  seed: Int,
  day: DayNumber,
  at: Count,
  other_day: DayNumber,
  other_at: Count,
) {
  claim if player(seed, day, at) == player(seed, other_day, other_at) {
    day == other_day and at == other_at
  }

  start = splitmix.mix(u64.wrap(seed))
  mixing_is_undone(start +% u64.wrap(day * (1 << 32) + at))
  mixing_is_undone(start +% u64.wrap(other_day * (1 << 32) + other_at))
}

// Ids that differ still do once they're written out.
pub proof fn texts_differ(a: u64, m: Size, b: u64, n: Size) {
  claim (player_text(a) == player_text(b)) == (a == b)
  claim (event_text(player_text(a), m) == event_text(player_text(b), n)) == (a == b and m == n)
  claim (session_text(player_text(a), m) == session_text(player_text(b), n)) == (a == b and m == n)
}
