// Carries what's known of each history over to all the events, as a dashboard would count them.
part of population

spec fn are_members(lives: [List<Event>], seed: Int, cohort: Cohort) -> Bool {
  lives.size <= cohort.installs and every i, life in lives {
    is_lifelike(life, cohort) and is_numbered(life, ids.player(seed, cohort.date.day_number(), i))
  }
}

// The event's player is one of the cohort's first `count`.
spec fn is_by_member(event: Event, seed: Int, cohort: Cohort, count: Int) -> Bool {
  any i in 0..min(count, cohort.installs) {
    event.player == ids.player(seed, cohort.date.day_number(), i)
  }
}

proof fn last_is_apart(lives: [List<Event>], seed: Int, cohort: Cohort) {
  require are_members(lives, seed, cohort) and lives.size > 0
  claim are_apart(joined(lives[..lives.size - 1]), lives[lives.size - 1])

  date = cohort.date.day_number()
  last = lives.size - 1
  prove every i in 0..last { ids.player(seed, date, i) != ids.player(seed, date, last) } by {
    ids.players_differ(seed, date, i, date, last)
  }
}

proof fn joined_members(lives: [List<Event>], seed: Int, cohort: Cohort) {
  require are_members(lives, seed, cohort)
  claim every event in joined(lives) { is_by_member(event, seed, cohort, lives.size) }
  claim every event in joined(lives) {
    if event.action is :install { day_of(event.at) == cohort.date.day_number() }
  }

  if lives.size > 0 { joined_members(lives[..lives.size - 1], seed, cohort) }
}

proof fn joined_answer(lives: [List<Event>], seed: Int, cohort: Cohort, question: Question) {
  require are_members(lives, seed, cohort)
  claim answer(joined(lives), question) == lives.sum(life => own_answer(life, question))

  if lives.size > 0 {
    last = lives.size - 1
    joined_answer(lives[..last], seed, cohort, question)
    last_is_apart(lives, seed, cohort)
    dashboard.answers_add_up(joined(lives[..last]), lives[last], question)
    dashboard.one_players_answer(
      lives[last],
      ids.player(seed, cohort.date.day_number(), last),
      question,
    )
  }
}

proof fn paying_on(life: [Event], date: Int) {
  require every event in life { event.action != :purchase(0) }
  claim (spent_on(life, date) > 0)
    == any event in life { day_of(event.at) == date and event.action is :purchase(_) }
  claim spent_on(life, date) >= 0

  if life.size > 0 { paying_on(life[..life.size - 1], date) }
}

proof fn day_of_one_life(life: [Event], cohort: Cohort, date: Int) {
  require is_lifelike(life, cohort)

  spec installed = cohort.date.day_number()
  claim own_answer(life, Question { metric: :players, installed, day: date })
    == Int(plays_on(life, date))
  claim own_answer(life, Question { metric: :payers, installed, day: date })
    == Int(spent_on(life, date) > 0)
  claim own_answer(life, Question { metric: :cents, installed, day: date }) == spent_on(life, date)
}

proof fn day_recounts(lives: [List<Event>], seed: Int, cohort: Cohort, day: Day) {
  require are_members(lives, seed, cohort) and day_adds_up(lives, falls_on(cohort, day), day)
  claim shown_at(joined(lives), cohort, day.age, :players) == day.players
  claim shown_at(joined(lives), cohort, day.age, :payers) == day.payers
  claim shown_at(joined(lives), cohort, day.age, :cents) == day.cents

  installed = cohort.date.day_number()
  date = falls_on(cohort, day)
  players = Question { metric: :players, installed, day: date }
  payers = Question { metric: :payers, installed, day: date }
  cents = Question { metric: :cents, installed, day: date }
  prove every life in lives {
    own_answer(life, players) == Int(plays_on(life, date))
      and own_answer(life, payers) == Int(spent_on(life, date) > 0)
      and own_answer(life, cents) == spent_on(life, date)
  } by {
    day_of_one_life(life, cohort, date)
  }

  joined_answer(lives, seed, cohort, players)
  joined_answer(lives, seed, cohort, payers)
  joined_answer(lives, seed, cohort, cents)
}

proof fn step_recounts(lives: [List<Event>], seed: Int, cohort: Cohort, step: Size) {
  require are_members(lives, seed, cohort)
  claim shown(joined(lives), cohort, :reached(step))
    == lives.count(life => steps_reached(life).has(step))

  question = Question { metric: :reached(step), installed: cohort.date.day_number(), day: none }
  prove every life in lives {
    own_answer(life, question) == Int(steps_reached(life).has(step))
  }

  joined_answer(lives, seed, cohort, question)
}

proof fn ever_paying(life: [Event], cohort: Cohort) {
  require is_lifelike(life, cohort)
  claim ever_pays(life, cohort) == any event in life { event.action is :purchase(_) }

  prove every day in cohort.days {
    (spent_on(life, falls_on(cohort, day)) > 0) == any event in life {
      day_of(event.at) == falls_on(cohort, day) and event.action is :purchase(_)
    }
  } by {
    paying_on(life, falls_on(cohort, day))
  }

  prove every event in life { plays_on(life, day_of(event.at)) }
}

proof fn payers_recount(lives: [List<Event>], seed: Int, cohort: Cohort) {
  require are_members(lives, seed, cohort)
  claim shown(joined(lives), cohort, :payers) == lives.count(life => ever_pays(life, cohort))

  question = Question { metric: :payers, installed: cohort.date.day_number(), day: none }
  prove every life in lives { own_answer(life, question) == Int(ever_pays(life, cohort)) } by {
    ever_paying(life, cohort)
  }

  joined_answer(lives, seed, cohort, question)
}

proof fn installs_recount(lives: [List<Event>], seed: Int, cohort: Cohort, metric: Metric) {
  require are_members(lives, seed, cohort) and metric is :installs | :players
  claim shown(joined(lives), cohort, metric) == lives.size

  question = Question { metric, installed: cohort.date.day_number(), day: none }
  prove every life in lives { own_answer(life, question) == 1 }

  joined_answer(lives, seed, cohort, question)
}

proof fn cohort_recounts(lives: [List<Event>], seed: Int, cohort: Cohort) {
  require are_members(lives, seed, cohort)
    and lives.size == cohort.installs
    and adds_up(lives, cohort)
  claim recounts_to(joined(lives), cohort)

  installs_recount(lives, seed, cohort, :installs)
  payers_recount(lives, seed, cohort)
  prove every i, step in cohort.steps {
    shown(joined(lives), cohort, :reached(i)) == step.players
  } by {
    step_recounts(lives, seed, cohort, i)
  }

  prove every day in cohort.days {
    shown_at(joined(lives), cohort, day.age, :players) == day.players
      and shown_at(joined(lives), cohort, day.age, :payers) == day.payers
      and shown_at(joined(lives), cohort, day.age, :cents) == day.cents
  } by {
    day_recounts(lives, seed, cohort, day)
  }
}

spec fn are_histories(played: [Event]) -> Bool {
  are_possible(played) and have_own_ids(played) and is_player_by_player(played)
}

proof fn step_is_count_of_earlier(life: [Event], at: Int) {
  require steps_reached(life) == range_list(0, steps_reached(life).size) and 0 <= at < life.size
  claim if life[at].action is :tutorial_step(step) {
    steps_reached(life[..at]) == range_list(0, step)
  }
}

proof fn one_history(life: [Event], id: u64, cohort: Cohort) {
  require is_lifelike(life, cohort) and is_numbered(life, id)
  claim are_histories(life)

  prove every j in 0..life.size {
    every i in 0..j { life[i].at.ms() < life[j].at.ms() }
  }

  prove every j in 0..life.size {
    if life[j].action is :tutorial_step(step) and step > 0 {
      any i in 0..j { life[i].action.step() == step - 1 }
    }
  } by {
    step_is_count_of_earlier(life, j)
    if life[j].action is :tutorial_step(step) { prove steps_reached(life[..j]).has(step - 1) }
  }

  prove every j in 0..life.size {
    every i in 0..j {
      if life[j].action is :tutorial_step(_) { life[i].action != life[j].action }
    }
  } by {
    step_is_count_of_earlier(life, j)
  }
}

proof fn histories_join(a: [Event], b: [Event]) {
  require are_histories(a) and are_histories(b) and are_apart(a, b)
  claim are_possible(a + b)
  claim have_own_ids(a + b)
  claim is_player_by_player(a + b)
}

proof fn joined_histories(lives: [List<Event>], seed: Int, cohort: Cohort) {
  require are_members(lives, seed, cohort)
  claim are_histories(joined(lives))

  if lives.size > 0 {
    last = lives.size - 1
    joined_histories(lives[..last], seed, cohort)
    one_history(lives[last], ids.player(seed, cohort.date.day_number(), last), cohort)
    last_is_apart(lives, seed, cohort)
    histories_join(joined(lives[..last]), lives[last])
  }
}

// What's known of the events of some cohorts.
spec fn is_invented(played: [Event], seed: Int, cohorts: [Cohort]) -> Bool {
  are_histories(played)
    and (every cohort in cohorts { recounts_to(played, cohort) })
    and (every event in played {
      any cohort in cohorts { is_stated(played, event, cohort) }
    })
    and every event in played {
      any cohort in cohorts { comes_from(event, seed, cohort) }
    }
}

spec fn comes_from(event: Event, seed: Int, cohort: Cohort) -> Bool {
  is_by_member(event, seed, cohort, cohort.installs)
    and if event.action is :install { day_of(event.at) == cohort.date.day_number() }
}

proof fn life_is_stated(life: [Event], id: u64, cohort: Cohort) {
  require is_lifelike(life, cohort) and is_numbered(life, id)
  claim every event in life { is_stated(life, event, cohort) }

  prove every event in life { plays_on(life, day_of(event.at)) }
  prove every event in life {
    if event.action is :tutorial_step(step) { steps_reached(life).has(step) }
  }
}

proof fn joined_is_stated(lives: [List<Event>], seed: Int, cohort: Cohort) {
  require are_members(lives, seed, cohort)
  claim every event in joined(lives) { is_stated(joined(lives), event, cohort) }

  if lives.size > 0 {
    last = lives.size - 1
    joined_is_stated(lives[..last], seed, cohort)
    life_is_stated(lives[last], ids.player(seed, cohort.date.day_number(), last), cohort)
  }
}

proof fn strangers(a: Event, b: Event, seed: Int, first: Cohort, second: Cohort) {
  require comes_from(a, seed, first) and comes_from(b, seed, second)
  require first.date.day_number() != second.date.day_number()
  claim a.player != b.player

  (one, other) = (first.date.day_number(), second.date.day_number())
  prove every i in 0..first.installs {
    every j in 0..second.installs { ids.player(seed, one, i) != ids.player(seed, other, j) }
  } by {
    ids.players_differ(seed, one, i, other, j)
  }
}

proof fn cohorts_are_apart(
  played: [Event],
  more: [Event],
  seed: Int,
  earlier: [Cohort],
  cohort: Cohort,
) {
  require every event in played {
    any past in earlier { comes_from(event, seed, past) }
  }

  require every event in more { comes_from(event, seed, cohort) }
  require every past in earlier { past.date.day_number() < cohort.date.day_number() }
  claim are_apart(played, more)

  prove every a in played {
    every b in more { a.player != b.player }
  } by {
    if earlier.first_where(past => comes_from(a, seed, past)) is some(past) {
      strangers(a, b, seed, past, cohort)
    }
  }
}

proof fn others_change_nothing(own: [Event], others: [Event], cohort: Cohort) {
  require recounts_to(own, cohort) and are_apart(own, others)
  require every event in others {
    if event.action is :install { day_of(event.at) != cohort.date.day_number() }
  }

  claim recounts_to(own + others, cohort) and recounts_to(others + own, cohort)

  prove every question: Question {
    if question.installed == cohort.date.day_number() {
      answer(own + others, question) == answer(own, question)
        and answer(others + own, question) == answer(own, question)
    }
  } by {
    dashboard.answers_add_up(own, others, question)
    dashboard.answers_add_up(others, own, question)
    prove answer(others, question) == 0
  }
}

proof fn add_cohort(played: [Event], lives: [List<Event>], stated: Targets, i: Int) {
  require 0 <= i < stated.cohorts.size and is_invented(played, stated.seed, stated.cohorts[..i])
  require are_members(lives, stated.seed, stated.cohorts[i])
    and recounts_to(joined(lives), stated.cohorts[i])
  claim is_invented(played + joined(lives), stated.seed, stated.cohorts[..i + 1])

  (seed, earlier, cohort, more) =
    (stated.seed, stated.cohorts[..i], stated.cohorts[i], joined(lives))

  joined_members(lives, seed, cohort)
  joined_is_stated(lives, seed, cohort)
  cohorts_are_apart(played, more, seed, earlier, cohort)
  joined_histories(lives, seed, cohort)
  histories_join(played, more)
  others_change_nothing(more, played, cohort)
}

proof fn following_is_near(lives: [List<Event>], steps: [Size], visits: [List<Visit>]) {
  require steps.size == lives.size and visits.size == lives.size
  require every i, life in lives { is_near(life.size, 1 + steps[i] + fewest_events(visits[i])) }
  claim is_near(
    joined(lives).size,
    lives.size + steps.sum() + visits.sum(own => fewest_events(own)),
  )

  if lives.size > 0 {
    last = lives.size - 1
    following_is_near(lives[..last], steps[..last], visits[..last])
  }
}
