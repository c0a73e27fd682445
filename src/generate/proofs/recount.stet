// Why counting player by player, and day by day, gives a dashboard's answers.
part of recount

pub proof fn deliveries_are_countable(delivered: [Delivery], played: [Event], noise: Noise) {
  require is_delivery_of(delivered, played, noise)
  require is_player_by_player(played) and are_possible(played) and have_own_ids(played)
  claim is_countable(delivered)

  prove delivered[..played.size].count(line => line.label is not :duplicate) == played.size
  prove delivered[played.size..].count(line => line.label is not :duplicate) == 0
}

// These say how much each part of the input adds to a cell, from a single line up to all of them.

spec fn to_cohort(installed: Int, day: Int, added: Activity, cell: Cell) -> Int {
  if cell is :at_age(cohort, age, field) and cohort == installed and installed + age == day {
    field.of(added)
  } else {
    0
  }
}

spec fn to_file(line: Delivery, added: Activity, starts_upload: Bool, cell: Cell) -> Int {
  arrived = day_of(line.received)
  match cell {
    :news(file, day, field) if file == arrived and day == day_of(line.event.at) => field.of(added)
    :lines(file, label) => Int(file == arrived and label == line.label)
    :late_uploads(file) => Int(file == arrived and starts_upload)
    else => 0
  }
}

// `lines` are some of one player's.
spec fn in_days(installed: Int, lines: [Delivery], cell: Cell) -> Int {
  match cell {
    :installs(_) | :payers(_) | :reached(_, _) => 0
    :at_age(cohort, age, field) => if cohort == installed {
      own_measure(events_of(lines), field.metric(), installed + age)
    } else {
      0
    }
    :news(file, day, field) => own_measure(events_of(loaded(lines, file)), field.metric(), day)
      - own_measure(events_of(loaded(lines, file - 1)), field.metric(), day)
    :lines(file, label) => in_file(lines, file).count(line => line.label == label)
    :late_uploads(file) => late_uploads(in_file(lines, file))
  }
}

spec fn as_member(installed: Int, life: [Delivery], cell: Cell) -> Int {
  match cell {
    :installs(cohort) => Int(cohort == installed)
    :payers(cohort) =>
      Int(cohort == installed and any line in life { line.event.action is :purchase(_) })
    :reached(cohort, step) if cohort == installed =>
      life.count(line => line.event.action.step() == step)
    else => 0
  }
}

spec fn in_life(life: [Delivery], cell: Cell) -> Int {
  first = life.first() else return 0
  installed = day_of(first.event.at)
  as_member(installed, life, cell) + in_days(installed, life, cell)
}

// This is `correct`, for lines that have no duplicates to remove.
spec fn in_originals(lines: [Delivery], cell: Cell) -> Int {
  played = events_of(lines)
  match cell {
    :installs(installed) => answer(played, Question { metric: :installs, installed, day: none })
    :payers(installed) => answer(played, Question { metric: :payers, installed, day: none })
    :reached(installed, step) =>
      answer(played, Question { metric: :reached(step), installed, day: none })
    :at_age(installed, age, field) =>
      answer(played, Question { metric: field.metric(), installed, day: installed + age })
    :news(file, day, field) => {
      question = Question { metric: field.metric(), installed: none, day }
      answer(events_of(loaded(lines, file)), question)
        - answer(events_of(loaded(lines, file - 1)), question)
    }
    :lines(file, label) => in_file(lines, file).count(line => line.label == label)
    :late_uploads(file) => late_uploads(in_file(lines, file))
  }
}

spec fn in_copies(copies: [Delivery], cell: Cell) -> Int {
  if cell is :lines(file, :duplicate) {
    copies.count(line => day_of(line.received) == file)
  } else {
    0
  }
}

spec fn is_one_players(lines: [Delivery]) -> Bool {
  lines.size > 0 and arrive_in_order(lines) and every j in 0..lines.size {
    every i in 0..j {
      lines[i].event.player == lines[j].event.player and lines[i].event.at < lines[j].event.at
    }
  }
}

spec fn is_visit(visit: [Delivery]) -> Bool {
  is_one_players(visit)
    and every line in visit { day_of(line.event.at) == day_of(visit[0].event.at) }
}

proof fn next_line(
  installed: Int,
  visit: [Delivery],
  i: Int,
  added: Activity,
  starts_upload: Bool,
) {
  require is_visit(visit) and 0 <= i < visit.size
  require every field: ActivityField { field.of(added) == news_of(visit[..i], visit[i], field) }
  require starts_upload
    == (visit[i].label is :late and every past in visit[..i] { past.label is not :late })
  claim every cell: Cell {
    in_days(installed, visit[..i + 1], cell)
      == in_days(installed, visit[..i], cell)
        + to_cohort(installed, day_of(visit[i].event.at), added, cell)
        + to_file(visit[i], added, starts_upload, cell)
  } by {
    (before, line) = (visit[..i], visit[i])
    prove every past in before { day_of(past.received) <= day_of(line.received) }
    match cell {
      :at_age(_, age, field) => measure_grows(before, line, field, installed + age)
      :news(file, day, field) => {
        loading_grows(before, line, field, day, file)
        loading_grows(before, line, field, day, file - 1)
      }
      :late_uploads(file) => uploads_grow(before, line, file)
      else => {}
    }
  }
}

// What a line adds to a figure, after those that came before it on the player's day.
spec fn news_of(before: [Delivery], line: Delivery, field: ActivityField) -> Int {
  counts = counts_toward(line.event, field.metric())
  match field {
    :installs | :sessions | :purchases => Int(counts)
    :players | :payers =>
      Int(counts and every past in before { not counts_toward(past.event, field.metric()) })
    :cents => line.event.action.cents()
  }
}

proof fn measure_grows(before: [Delivery], line: Delivery, field: ActivityField, day: Int) {
  require every past in before { day_of(past.event.at) == day_of(line.event.at) }
  claim own_measure(events_of(before + [line]), field.metric(), day)
    == own_measure(events_of(before), field.metric(), day)
      + if day == day_of(line.event.at) { news_of(before, line, field) } else { 0 }
}

proof fn loading_grows(
  before: [Delivery],
  line: Delivery,
  field: ActivityField,
  day: Int,
  file: Int,
) {
  require every past in before {
    day_of(past.event.at) == day_of(line.event.at)
      and day_of(past.received) <= day_of(line.received)
  }

  claim own_measure(events_of(loaded(before + [line], file)), field.metric(), day)
    == own_measure(events_of(loaded(before, file)), field.metric(), day)
      + if day == day_of(line.event.at) and day_of(line.received) <= file {
        news_of(before, line, field)
      } else {
        0
      }

  if day_of(line.received) <= file {
    prove loaded(before, file) == before and loaded(before + [line], file) == before + [line]
    measure_grows(before, line, field, day)
  }
}

proof fn uploads_grow(before: [Delivery], line: Delivery, file: Int) {
  require every past in before {
    past.event.player_day() == line.event.player_day()
      and if past.label is :late { past.received == line.received }
  }

  claim late_uploads(in_file(before + [line], file))
    == late_uploads(in_file(before, file)) + Int(
      day_of(line.received) == file
        and line.label is :late
        and every past in before { past.label is not :late }
    )

  deliveries.one_days_uploads(in_file(before, file), line.event.player_day())
  deliveries.one_days_uploads(in_file(before + [line], file), line.event.player_day())
}

proof fn next_visit(installed: Int, life: [Delivery], n: Int, done: Int) {
  spec visits = life.chunks_by(line => day_of(line.event.at))

  require is_one_players(life)
    and 0 <= n < visits.size
    and done == visits[..n].sum(past => past.size)

  claim is_visit(visits[n]) and 0 <= done and done + visits[n].size <= life.size
  claim every cell: Cell {
    in_days(installed, life[..done + visits[n].size], cell)
      == in_days(installed, life[..done], cell) + in_days(installed, visits[n], cell)
  }

  runs.run_is_whole(life, line => day_of(line.event.at), n)
  prove every cell: Cell {
    in_days(installed, life[..done] + visits[n], cell)
      == in_days(installed, life[..done], cell) + in_days(installed, visits[n], cell)
  } by {
    days_add_up(installed, life[..done], visits[n], cell)
  }
}

proof fn days_add_up(installed: Int, a: [Delivery], b: [Delivery], cell: Cell) {
  require every x in a {
    every y in b { day_of(x.event.at) != day_of(y.event.at) }
  }

  claim in_days(installed, a + b, cell) == in_days(installed, a, cell) + in_days(installed, b, cell)

  match cell {
    :news(file, day, field) => {
      measures_of_days_add_up(loaded(a, file), loaded(b, file), field.metric(), day)
      measures_of_days_add_up(loaded(a, file - 1), loaded(b, file - 1), field.metric(), day)
    }
    :late_uploads(file) => deliveries.uploads_add_up(in_file(a, file), in_file(b, file))
    else => {}
  }
}

proof fn measures_of_days_add_up(a: [Delivery], b: [Delivery], metric: Metric, day: Int) {
  require every x in a {
    every y in b { day_of(x.event.at) != day_of(y.event.at) }
  }

  claim own_measure(events_of(a + b), metric, day)
    == own_measure(events_of(a), metric, day) + own_measure(events_of(b), metric, day)
}

proof fn next_player(originals: [Delivery], n: Int, done: Int) {
  spec lives = originals.chunks_by(line => line.event.player)

  require are_countable_lives(originals)
    and 0 <= n < lives.size
    and done == lives[..n].sum(past => past.size)

  claim is_one_players(lives[n]) and 0 <= done and done + lives[n].size <= originals.size
  claim every cell: Cell {
    in_originals(originals[..done + lives[n].size], cell)
      == in_originals(originals[..done], cell) + in_life(lives[n], cell)
  }

  runs.run_is_whole(originals, line => line.event.player, n)
  life = lives[n]
  whole_life(originals, done, done + life.size)
  prove every cell: Cell {
    in_originals(originals[..done] + life, cell)
      == in_originals(originals[..done], cell) + in_life(life, cell)
  } by {
    players_add_up(originals[..done], life, cell)
    one_player(life, cell)
  }
}

spec fn does_things_once(life: [Delivery]) -> Bool {
  (every i, line in life { (line.event.action is :install) == (i == 0) })
    and every j in 0..life.size {
      every i in 0..j {
        if life[j].event.action is :tutorial_step(_) {
          life[i].event.action != life[j].event.action
        }
      }
    }
}

proof fn whole_life(originals: [Delivery], start: Int, end: Int) {
  require are_countable_lives(originals) and 0 <= start < end <= originals.size
  require every i in 0..originals.size {
    (originals[i].event.player == originals[start].event.player) == (start <= i < end)
  }

  claim is_one_players(originals[start..end]) and does_things_once(originals[start..end])

  played = events_of(originals)
  prove every i in 0..originals.size { played[i] == originals[i].event }
}

proof fn players_add_up(a: [Delivery], b: [Delivery], cell: Cell) {
  require every x in a {
    every y in b { x.event.player != y.event.player }
  }

  claim in_originals(a + b, cell) == in_originals(a, cell) + in_originals(b, cell)

  match cell {
    :installs(installed) => lines_add_up(a, b, Question { metric: :installs, installed, day: none })
    :payers(installed) => lines_add_up(a, b, Question { metric: :payers, installed, day: none })
    :reached(installed, step) =>
      lines_add_up(a, b, Question { metric: :reached(step), installed, day: none })
    :at_age(installed, age, field) =>
      lines_add_up(a, b, Question { metric: field.metric(), installed, day: installed + age })
    :news(file, day, field) => {
      question = Question { metric: field.metric(), installed: none, day }
      lines_add_up(loaded(a, file), loaded(b, file), question)
      lines_add_up(loaded(a, file - 1), loaded(b, file - 1), question)
    }
    :lines(_, _) => {}
    :late_uploads(file) => deliveries.uploads_add_up(in_file(a, file), in_file(b, file))
  }
}

proof fn lines_add_up(a: [Delivery], b: [Delivery], question: Question) {
  require every x in a {
    every y in b { x.event.player != y.event.player }
  }

  claim answer(events_of(a + b), question)
    == answer(events_of(a), question) + answer(events_of(b), question)

  dashboard.answers_add_up(events_of(a), events_of(b), question)
}

proof fn one_player(life: [Delivery], cell: Cell) {
  require is_one_players(life) and does_things_once(life)
  claim in_originals(life, cell) == in_life(life, cell)

  (played, player) = (events_of(life), life[0].event.player)
  match cell {
    :installs(installed) => {
      dashboard.one_players_answer(played, player, Question {
        metric: :installs,
        installed,
        day: none,
      })

      prove played[1..].count(event => is_on(event, none) and counts_toward(event, :installs)) == 0
    }
    :payers(installed) => dashboard.one_players_answer(played, player, Question {
      metric: :payers,
      installed,
      day: none,
    })
    :reached(installed, step) => {
      dashboard.one_players_answer(played, player, Question {
        metric: :reached(step),
        installed,
        day: none,
      })

      step_counts_once(life, step)
    }
    :at_age(installed, age, field) => dashboard.one_players_answer(played, player, Question {
      metric: field.metric(),
      installed,
      day: installed + age,
    })
    :news(file, day, field) => {
      one_players_day(loaded(life, file), player, field.metric(), day)
      one_players_day(loaded(life, file - 1), player, field.metric(), day)
    }
    :lines(_, _) | :late_uploads(_) => {}
  }
}

proof fn step_counts_once(life: [Delivery], step: Int) {
  require does_things_once(life)
  claim life.count(line => line.event.action.step() == step)
    == Int(any line in life { line.event.action.step() == step })

  if life.size > 0 { step_counts_once(life[..life.size - 1], step) }
}

proof fn one_players_day(lines: [Delivery], player: u64, metric: Metric, day: Int) {
  require every line in lines { line.event.player == player }
  claim answer(events_of(lines), Question { metric, installed: none, day })
    == own_measure(events_of(lines), metric, day)

  dashboard.one_players_measure(events_of(lines), player, metric, day)
}

proof fn copies_are_removed(delivered: [Delivery], originals: Int, cell: Cell) {
  require is_countable(delivered)
    and originals == delivered.count(line => line.label is not :duplicate)
  claim correct(delivered, cell)
    == in_originals(delivered[..originals], cell) + in_copies(delivered[originals..], cell)

  (firsts, copies) = (delivered[..originals], delivered[originals..])
  prove delivered == firsts + copies
  only_firsts_stay(firsts, copies)
  match cell {
    :news(file, _, _) => {
      only_loaded_firsts_stay(firsts, copies, file)
      only_loaded_firsts_stay(firsts, copies, file - 1)
    }
    :lines(file, label) => copies_in_file(copies, file, label)
    :late_uploads(file) => {
      prove in_file(delivered, file) == in_file(firsts, file) + in_file(copies, file)
      filter_none(in_file(copies, file), line => line.label is :late)
      filter_join(in_file(firsts, file), in_file(copies, file), line => line.label is :late)
    }
    else => {}
  }
}

proof fn copies_in_file(copies: [Delivery], file: Int, label: Label) {
  require every line in copies { line.label is :duplicate }
  claim in_file(copies, file).count(line => line.label == label)
    == if label is :duplicate { copies.count(line => day_of(line.received) == file) } else { 0 }
}

spec fn are_firsts_and_copies(firsts: [Delivery], copies: [Delivery]) -> Bool {
  (every line in firsts { not is_repeat(firsts + copies, line) })
    and every line in copies { is_repeat(firsts + copies, line) }
}

proof fn only_firsts_stay(firsts: [Delivery], copies: [Delivery]) {
  require are_firsts_and_copies(firsts, copies)
  claim without_duplicates(firsts + copies) == events_of(firsts)

  filter_all(firsts, line => not is_repeat(firsts + copies, line))
}

// A copy is never loaded before its original.
proof fn only_loaded_firsts_stay(firsts: [Delivery], copies: [Delivery], file: Int) {
  require are_firsts_and_copies(firsts, copies)
  claim without_duplicates(loaded(firsts + copies, file)) == events_of(loaded(firsts, file))

  prove every line in loaded(firsts + copies, file) {
    is_repeat(loaded(firsts + copies, file), line) == is_repeat(firsts + copies, line)
  }

  only_firsts_stay(loaded(firsts, file), loaded(copies, file))
}

pub proof fn sorting_keeps_it_right(counted: Recount, sorted: [Delivery], delivered: [Delivery]) {
  require is_right(counted, delivered) and is_permutation(sorted, delivered)
  claim is_right(counted, sorted)

  prove every cell: Cell { correct(sorted, cell) == correct(delivered, cell) } by {
    cell_ignores_order(sorted, delivered, cell)
  }
}

proof fn cell_ignores_order(a: [Delivery], b: [Delivery], cell: Cell) {
  require is_permutation(a, b)
  claim correct(a, cell) == correct(b, cell)

  match cell {
    :installs(installed) =>
      answer_ignores_order(a, b, Question { metric: :installs, installed, day: none })
    :payers(installed) =>
      answer_ignores_order(a, b, Question { metric: :payers, installed, day: none })
    :reached(installed, step) =>
      answer_ignores_order(a, b, Question { metric: :reached(step), installed, day: none })
    :at_age(installed, age, field) => answer_ignores_order(a, b, Question {
      metric: field.metric(),
      installed,
      day: installed + age,
    })
    :news(file, day, field) => {
      question = Question { metric: field.metric(), installed: none, day }
      answer_ignores_order(loaded(a, file), loaded(b, file), question)
      answer_ignores_order(loaded(a, file - 1), loaded(b, file - 1), question)
    }
    :lines(file, _) | :late_uploads(file) => {
      deliveries.uploads_ignore_order(in_file(a, file), in_file(b, file))
    }
  }
}

proof fn answer_ignores_order(a: [Delivery], b: [Delivery], question: Question) {
  require is_permutation(a, b)
  claim answer(without_duplicates(a), question) == answer(without_duplicates(b), question)

  promises.removal_ignores_order(a, b)
  dashboard.order_is_ignored(without_duplicates(a), without_duplicates(b), question)
}
