// How big a run is, which is known from the targets before any event is invented.
import ./targets { Cohort, Targets }

pub const default_limit = 20_000_000

// The fewest lines of events that could meet the targets.
pub spec fn size_of(stated: Targets) -> Int {
  stated.cohorts.sum(cohort => cohort_size(cohort)) + stated.noise.duplicates
}

// A day of play takes a session's start and its end. `days` always has D0, once.
pub spec fn cohort_size(cohort: Cohort) -> Int {
  cohort.installs
    + 2 * cohort.days.sum(day => day.players)
    + cohort.steps.sum(step => step.players)
    + cohort.days.sum(day => day.payers)
}
