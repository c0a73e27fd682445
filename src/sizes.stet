// How big a run is, which is known from the targets before any event is invented.
import ./targets { Cohort, Targets }

// The largest size that's allowed.
pub data Limit { size: Int } where size >= 1

pub const default_limit = Limit { size: 20_000_000 }

pub Limit is Shown {
  fn text(self) -> Text { "{@size}" }
}

pub Limit is FromText {
  misfit = "must be a whole number of at least 1"

  fn read(text: Str) -> Limit? {
    if text.is_empty() or not text.bytes.all(byte => byte.is_digit()) { return none }

    // A size is an Int, so a number that's too long for one allows every size.
    size = text.to_int() else Int.max_value()
    if size >= 1 { Limit { size } } else { none }
  }
}

pub data TooBig { size: Int, limit: Limit, largest: Part }

pub TooBig is Shown {
  fn text(self) -> Text {
    "the targets' size is {@size.with_commas()}, which is over the limit of "
      + "{@limit.size.with_commas()}. The most comes from {@largest.name} "
      + "({@largest.size.with_commas()}). If that's no slip, --max-size raises the limit"
  }
}

// A cohort or the duplicates, as it's spelled in the targets file, and what it adds to the size.
pub data Part { name: Text, size: Int }

// The fewest lines of events that could meet the targets.
pub spec fn size_of(stated: Targets) -> Int {
  stated.cohorts.sum(cohort => cohort_size(cohort)) + stated.noise.duplicates
}

// A day of play takes a session's start and its end. `days` always has D0, once.
pub spec fn cohort_size(cohort: Cohort) -> Int {
  cohort.installs
    + 2 * cohort.days.sum(day => day.players)
    + cohort.steps.sum(step => step.players)
    + cohort.days.sum(day => day.payers)
}

// A run writes at least as many lines as its size, and at most three times as many.
pub spec fn is_near(lines: Int, size: Int) -> Bool { size <= lines <= 3 * size }

pub fn refuse_over(stated: Targets, limit: Limit) {
  claim succeeds == (size_of(stated) <= limit.size)
  claim if fails TooBig { size, .. } { size == size_of(stated) }

  // The first of the largest parts is named, so on a tie it's the earliest cohort.
  var parts = List<Part>()
  for cohort in stated.cohorts { parts.push(cohort_part(cohort)) }
  parts.push(Part { name: "duplicates", size: stated.noise.duplicates })

  size = parts.sum(part => part.size)
  if size > limit.size {
    largest = parts.max_by(part => part.size) else panic("the duplicates are always a part")
    fail TooBig { size, limit, largest }
  }
}

fn cohort_part(cohort: Cohort) -> Part {
  claim result.size == cohort_size(cohort)

  steps = cohort.steps.sum(step => step.players)
  days = cohort.days.sum(day => 2 * day.players + day.payers)
  Part { name: "cohorts.{cohort.date}", size: cohort.installs + steps + days }
}
