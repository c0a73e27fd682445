// Picks the lines that a dashboard has loaded, which are all of them or those up to `--as-of`.
import ../deliveries { Delivery }
import ../events { date_of, day_of }
import ../specs/dashboard
import ../specs/runs

// The lines that a dashboard has loaded, with each player's together.
pub type Loaded { pub readonly lines: List<Delivery> }
  claim runs.is_grouped(@lines, line => line.event.player)

// Both are days.
pub data TooEarly { as_of: Int, first_file: Int }

pub TooEarly is Shown {
  fn text(self) -> Text {
    "--as-of {date_of(@as_of)} is before the first event file, which is for "
      + "{date_of(@first_file)}, so nothing would be compared"
  }
}

// `as_of` is the day of the last event file to load.
pub fn load(take lines: List<Delivery>, as_of: Int?) -> Loaded {
  claim fails == (as_of is some(last) and is_too_early(old lines, last))
  claim if succeeds {
    is_permutation(
      result.lines,
      if as_of is some(last) { dashboard.loaded(old lines, last) } else { old lines },
    )
  }

  if as_of is some(last) {
    refuse_too_early(lines, last)
    lines.retain(line => day_of(line.received) <= last)
  }

  lines.sort_by_int(line => Int.wrap(line.event.player))
  Loaded { lines }
}

// There are events, but none has arrived by that day.
spec fn is_too_early(lines: [Delivery], as_of: Int) -> Bool {
  lines.size > 0 and dashboard.loaded(lines, as_of).size == 0
}

// With no file loaded, an empty export would match.
fn refuse_too_early(lines: [Delivery], as_of: Int) {
  claim fails == is_too_early(lines, as_of)
  claim if fails TooEarly { first_file, .. } {
    (any line in lines { day_of(line.received) == first_file })
      and every line in lines { day_of(line.received) >= first_file }
  }

  first = lines.min_by(line => line.received.ms()) else return
  first_file = day_of(first.received)
  if as_of < first_file { fail TooEarly { as_of, first_file } }
}
