// Which lines are behind each row of a table, with or without a mistake. Only claims use this.
part proofs/row_lines

import ../compare/mistakes { Method }
import ../deliveries { Delivery }
import ../events { Event, day_of }
import ../layouts { Layout, RowKey }
import ../targets { Targets }
import ./dashboard {
  Metric, Question, answer, asked_about, installed_on, is_repeat, measure, without_duplicates,
}
import ./promises

pub spec fn counts(line: Delivery, method: Method) -> Bool {
  (line.label is not :duplicate
      or method is :duplicates | :duplicates_and_dropping | :duplicates_and_arrival)
    and not (method is :dropping | :duplicates_and_dropping
      and day_of(line.received) > day_of(line.event.at))
}

pub spec fn dated(line: Delivery, method: Method) -> Int {
  day_of(if method is :arrival | :duplicates_and_arrival { line.received } else { line.event.at })
}

spec fn is_install_of(line: Delivery, player: u64, method: Method) -> Bool {
  line.event.player == player and line.event.action is :install and counts(line, method)
}

// The player's first counted install is on this date.
pub spec fn is_in_cohort(lines: [Delivery], player: u64, date: Int, method: Method) -> Bool {
  (any line in lines {
    is_install_of(line, player, method) and dated(line, method) == date
  })
    and every line in lines {
      if is_install_of(line, player, method) { dated(line, method) >= date }
    }
}

pub spec fn falls_in(
  lines: [Delivery],
  line: Delivery,
  layout: Layout,
  key: RowKey,
  method: Method,
) -> Bool {
  is_member = is_in_cohort(lines, line.event.player, key.date, method)
  counts(line, method) and match layout {
    :daily => dated(line, method) == key.date and key.part == 0
    :cohorts => is_member and key.part == 0
    :retention | :spending => is_member and dated(line, method) == key.date + key.part
    :funnel => is_member and line.event.action is :tutorial_step(step) and step == key.part
  }
}

pub spec fn behind(lines: [Delivery], layout: Layout, key: RowKey, method: Method) -> [Event] {
  lines.filter(line => falls_in(lines, line, layout, key, method)).map(line => line.event)
}

// With every file loaded and no mistake, a row's figures are the answers behind `generate`'s
// tables.
pub proof fn agrees_with_the_tables(
  delivered: [Delivery],
  loaded: [Delivery],
  stated: Targets,
  key: RowKey,
  metric: Metric,
) {
  require promises.are_kept(delivered, stated) and is_permutation(loaded, delivered)

  spec played = without_duplicates(delivered)
  claim measure(behind(loaded, :daily, RowKey { date: key.date }, :right), metric)
    == answer(played, Question { metric, installed: none, day: key.date })
  claim measure(behind(loaded, :cohorts, RowKey { date: key.date }, :right), metric)
    == answer(played, Question { metric, installed: key.date, day: none })
  claim every layout in [Layout.retention, Layout.spending] {
    measure(behind(loaded, layout, key, :right), metric)
      == answer(played, Question { metric, installed: key.date, day: key.date + key.part })
  }

  claim measure(behind(loaded, :funnel, key, :right), :players)
    == answer(played, Question { metric: :reached(key.part), installed: key.date, day: none })

  labels_and_cohorts_agree(delivered, loaded, stated)
  same_answer(
    delivered,
    loaded,
    :daily,
    RowKey { date: key.date },
    Question { metric, installed: none, day: key.date },
  )
  same_answer(
    delivered,
    loaded,
    :cohorts,
    RowKey { date: key.date },
    Question { metric, installed: key.date, day: none },
  )
  spec at_age = Question { metric, installed: key.date, day: key.date + key.part }
  same_answer(delivered, loaded, :retention, key, at_age)
  same_answer(delivered, loaded, :spending, key, at_age)
  same_answer(
    delivered,
    loaded,
    :cohorts,
    RowKey { date: key.date },
    Question { metric: :reached(key.part), installed: key.date, day: none },
  )
  step_is_part_of_cohort(loaded, key)
}
