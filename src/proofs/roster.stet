// Why drawing a day leaves the earlier days' figures alone, and why any roster's figures agree.
part of roster

// The player has one more visit if they play today, and otherwise the same ones.
spec fn is_extended(
  before: [Visit],
  after: [Visit],
  date: Int,
  today: Attendance,
  player: Int,
) -> Bool {
  if today.plays.get(player) == true {
    after.size == before.size + 1
      and after[..before.size] == before
      and after[before.size].day == date
      and today.cents.get(player) == after[before.size].cents
  } else {
    after == before
  }
}

proof fn one_more_visit(
  before: [Visit],
  after: [Visit],
  today: Attendance,
  player: Int,
  cohort: Cohort,
  i: Int,
) {
  require 0 <= i < cohort.days.size and 0 <= player < cohort.installs
  require attends(today, cohort.days[i], cohort.installs)

  spec date = falls_on(cohort, cohort.days[i])

  require keeps_to(before, cohort, cohort.days[..i])
    and is_extended(before, after, date, today, player)

  claim keeps_to(after, cohort, cohort.days[..i + 1])
  claim comes_on(after, date) == today.plays[player]
    and planned_cents(after, date) == today.cents[player]
  claim every other: Int {
    if other != date {
      comes_on(after, other) == comes_on(before, other)
        and planned_cents(after, other) == planned_cents(before, other)
    }
  }

  claim has_paid(after, cohort, cohort.days[..i + 1])
    == (has_paid(before, cohort, cohort.days[..i]) or today.cents[player] > 0)

  prove every visit in before { visit.day < date }
}

proof fn one_more_day(
  before: [List<Visit>],
  after: [List<Visit>],
  today: Attendance,
  cohort: Cohort,
  i: Int,
) {
  require 0 <= i < cohort.days.size and attends(today, cohort.days[i], cohort.installs)
  require are_drawn(before, cohort, cohort.days[..i]) and after.size == before.size

  spec date = falls_on(cohort, cohort.days[i])

  require every player, own in after { is_extended(before[player], own, date, today, player) }

  claim are_drawn(after, cohort, cohort.days[..i + 1])
  claim every player, own in after {
    has_paid(own, cohort, cohort.days[..i + 1])
      == (has_paid(before[player], cohort, cohort.days[..i]) or today.cents[player] > 0)
  }

  prove every player, own in after {
    keeps_to(own, cohort, cohort.days[..i + 1])
      and comes_on(own, date) == today.plays[player]
      and planned_cents(own, date) == today.cents[player]
      and has_paid(own, cohort, cohort.days[..i + 1])
        == (has_paid(before[player], cohort, cohort.days[..i]) or today.cents[player] > 0)
  } by {
    one_more_visit(before[player], own, today, player, cohort, i)
  }

  prove meets_day(after, date, cohort.days[i])
  prove every day in cohort.days[..i] { meets_day(after, falls_on(cohort, day), day) } by {
    other_day_is_kept(before, after, today, date, falls_on(cohort, day), day)
  }
}

proof fn other_day_is_kept(
  before: [List<Visit>],
  after: [List<Visit>],
  today: Attendance,
  date: Int,
  other: Int,
  day: Day,
) {
  require other != date and meets_day(before, other, day) and after.size == before.size
  require every player, own in after { is_extended(before[player], own, date, today, player) }
  claim meets_day(after, other, day)

  prove every player, own in after {
    comes_on(own, other) == comes_on(before[player], other)
      and planned_cents(own, other) == planned_cents(before[player], other)
  }
}

proof fn met_day_is_consistent(visits: [List<Visit>], cohort: Cohort, day: Day, min_price: Price) {
  require every own in visits { keeps_to(own, cohort, cohort.days) }
  require meets_day(visits, falls_on(cohort, day), day) and cover_the_price(visits, min_price)
  claim is_consistent_day(day, visits.size, min_price)

  // A price of 1 settles each condition that doesn't depend on the price, with no product in the
  // way. The lemma below settles the one that does.
  prove is_consistent_day(day, visits.size, min_price: 1)

  payers_cover_the_price(visits, falls_on(cohort, day), min_price)
}

proof fn payers_cover_the_price(visits: [List<Visit>], date: Int, min_price: Price) {
  require cover_the_price(visits, min_price)
  claim visits.count(own => planned_cents(own, date) > 0) * min_price
    <= visits.sum(own => planned_cents(own, date))

  if visits.size > 0 {
    payers_cover_the_price(visits[..visits.size - 1], date, min_price)
  }
}

proof fn payers_within_daily_sum(visits: [List<Visit>], cohort: Cohort, days: [Day]) {
  require every day in days { meets_day(visits, falls_on(cohort, day), day) }
  claim visits.count(own => has_paid(own, cohort, days)) <= days.sum(day => day.payers)

  if days.size > 0 {
    payers_within_daily_sum(visits, cohort, days[..days.size - 1])
  }
}
