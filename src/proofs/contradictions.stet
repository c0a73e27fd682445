// Why the search and the rules have the same limit on late uploads.
part of contradictions

// Only a cohort's first day is D0.
proof fn days_played_are_the_limit(stated: Targets) {
  claim stated.days_played() == most_late_uploads(stated)

  prove every cohort in stated.cohorts {
    cohort.days.filter(day => day.age >= 1) == cohort.days[1..]
  }
}
