// How a dashboard's answers are built up from those for each player.
part of dashboard

pub proof fn answers_add_up(a: [Event], b: [Event], question: Question) {
  require are_apart(a, b)
  claim answer(a + b, question) == answer(a, question) + answer(b, question)

  prove asked_about(a + b, question) == asked_about(a, question) + asked_about(b, question) by {
    filter_join(a, b, event => is_asked(a + b, event, question))
    filter_same(a, event => is_asked(a + b, event, question), event => is_asked(a, event, question))
  }

  measures_add_up(asked_about(a, question), asked_about(b, question), question.figure)
}

proof fn measures_add_up(a: [Event], b: [Event], figure: Figure) {
  require are_apart(a, b)
  claim measure(a + b, figure) == measure(a, figure) + measure(b, figure)

  distinct.apart(players_behind(a, figure), players_behind(b, figure))
}

// The answer for one player's events, which needs no ids.
pub spec fn own_answer(life: [Event], question: Question) -> Int {
  if question.installed is some(day) and not (life.size > 0 and day_of(life[0].at) == day) {
    return 0
  }

  own_measure(life, question.figure, question.day)
}

pub spec fn own_measure(life: [Event], figure: Figure, day: Int?) -> Int {
  match figure {
    :installs | :sessions | :purchases =>
      life.count(event => is_on(event, day) and counts_toward(event, figure))
    :players | :payers | :reached(_) =>
      Int(any event in life { is_on(event, day) and counts_toward(event, figure) })
    :cents => life.sum(event => if is_on(event, day) { event.action.cents() } else { 0 })
  }
}

pub proof fn one_players_answer(life: [Event], player: u64, question: Question) {
  require every i, event in life {
    event.player == player and (event.action is :install) == (i == 0)
  }

  claim answer(life, question) == own_answer(life, question)

  one_players_measure(life, player, question.figure, question.day)
}

pub proof fn one_players_measure(life: [Event], player: u64, figure: Figure, day: Int?) {
  require every event in life { event.player == player }
  claim measure(life.filter(event => is_on(event, day)), figure) == own_measure(life, figure, day)

  distinct.all_alike(players_behind(life.filter(event => is_on(event, day)), figure), player)
}

pub proof fn order_is_ignored(a: [Event], b: [Event], question: Question) {
  require is_permutation(a, b)
  claim answer(a, question) == answer(b, question)

  measure_ignores_order(asked_about(a, question), asked_about(b, question), question.figure)
}

pub proof fn measure_ignores_order(a: [Event], b: [Event], figure: Figure) {
  require is_permutation(a, b)
  claim measure(a, figure) == measure(b, figure)

  permutation_filter(a, b, event => counts_toward(event, figure))
  distinct.same_members(players_behind(a, figure), players_behind(b, figure))
}
