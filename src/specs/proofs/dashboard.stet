// How a dashboard's answers are built up from those for each player.
part of dashboard

pub proof fn answers_add_up(a: [Event], b: [Event], question: Question) {
  require are_apart(a, b)
  claim answer(a + b, question) == answer(a, question) + answer(b, question)

  prove asked_about(a + b, question) == asked_about(a, question) + asked_about(b, question) by {
    filter_join(a, b, event => is_asked(a + b, event, question))
    filter_same(a, event => is_asked(a + b, event, question), event => is_asked(a, event, question))
  }

  measures_add_up(asked_about(a, question), asked_about(b, question), question.metric)
}

proof fn measures_add_up(a: [Event], b: [Event], metric: Metric) {
  require are_apart(a, b)
  claim measure(a + b, metric) == measure(a, metric) + measure(b, metric)

  distinct.apart(players_behind(a, metric), players_behind(b, metric))
}

// The answer for one player's events, which needs no ids.
pub spec fn own_answer(life: [Event], question: Question) -> Int {
  if question.installed is some(day) and not (life.size > 0 and day_of(life[0].at) == day) {
    return 0
  }

  own_measure(life, question.metric, question.day)
}

pub spec fn own_measure(life: [Event], metric: Metric, day: Int?) -> Int {
  match metric {
    :installs | :sessions | :purchases =>
      life.count(event => is_on(event, day) and counts_toward(event, metric))
    :players | :payers | :reached(_) =>
      Int(any event in life { is_on(event, day) and counts_toward(event, metric) })
    :cents => life.sum(event => if is_on(event, day) { event.action.cents() } else { 0 })
  }
}

pub proof fn one_players_answer(life: [Event], player: u64, question: Question) {
  require every i, event in life {
    event.player == player and (event.action is :install) == (i == 0)
  }

  claim answer(life, question) == own_answer(life, question)

  one_players_measure(life, player, question.metric, question.day)
}

pub proof fn one_players_measure(life: [Event], player: u64, metric: Metric, day: Int?) {
  require every event in life { event.player == player }
  claim measure(life.filter(event => is_on(event, day)), metric) == own_measure(life, metric, day)

  distinct.all_alike(players_behind(life.filter(event => is_on(event, day)), metric), player)
}

pub proof fn order_is_ignored(a: [Event], b: [Event], question: Question) {
  require is_permutation(a, b)
  claim answer(a, question) == answer(b, question)

  measure_ignores_order(asked_about(a, question), asked_about(b, question), question.metric)
}

pub proof fn measure_ignores_order(a: [Event], b: [Event], metric: Metric) {
  require is_permutation(a, b)
  claim measure(a, metric) == measure(b, metric)

  permutation_filter(a, b, event => counts_toward(event, metric))
  distinct.same_members(players_behind(a, metric), players_behind(b, metric))
}
