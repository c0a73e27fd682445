// The ways in which a dashboard may count the lines of the event files.
import ../deliveries { Delivery }
import ../events { day_of }

// What's done with a line that's received after its own date.
type Lateness = kept | dropped | redated

pub table Method          | counts_duplicates: Bool | lateness: Lateness | wording: Str {
  right                   | false                   | :kept              | "no mistake"
  duplicates              | true                    | :kept              | "duplicates counted"
  dropping                | false                   | :dropped           | "late events dropped"
  arrival                 | false                   | :redated           | "dated by arrival"
  duplicates_and_dropping | true                    | :dropped           | "duplicates counted and late events dropped"
  duplicates_and_arrival  | true                    | :redated           | "duplicates counted and dated by arrival"
}

pub const singles: List<Method> = [:duplicates, :dropping, :arrival]
pub const pairs: List<Method> = [:duplicates_and_dropping, :duplicates_and_arrival]

// The day on which a line counts, or none if it doesn't. A copy of an event that was on time can be
// late too, so lateness goes by the dates and not by the label.
pub fn Method.counted_on(self, line: Delivery) -> Int? {
  if line.label is :duplicate and not @counts_duplicates { return none }
  occurred = day_of(line.event.at)
  match @lateness {
    :kept => occurred
    :dropped => if day_of(line.received) > occurred { none } else { occurred }
    :redated => day_of(line.received)
  }
}
