// Why going by labels and first installs gives the same answers as going by ids.
part of row_lines

spec fn go_alike(delivered: [Delivery], loaded: [Delivery]) -> Bool {
  (every line in delivered { counts(line, :right) == not is_repeat(delivered, line) })
    and every player: u64 {
      every date: Int {
        is_in_cohort(loaded, player, date, :right)
          == installed_on(without_duplicates(delivered), player, date)
      }
    }
}

proof fn labels_and_cohorts_agree(delivered: [Delivery], loaded: [Delivery], stated: Targets) {
  require promises.are_kept(delivered, stated) and is_permutation(loaded, delivered)
  claim go_alike(delivered, loaded)
}

proof fn same_answer(
  delivered: [Delivery],
  loaded: [Delivery],
  layout: Layout,
  key: RowKey,
  question: Question,
) {
  spec played = without_duplicates(delivered)

  require is_permutation(loaded, delivered)
  require every line in delivered {
    falls_in(loaded, line, layout, key, :right)
      == (not is_repeat(delivered, line) and dashboard.is_asked(played, line.event, question))
  }

  claim measure(behind(loaded, layout, key, :right), question.metric) == answer(played, question)

  filters_join(
    delivered,
    line => falls_in(loaded, line, layout, key, :right),
    line => not is_repeat(delivered, line),
    event => dashboard.is_asked(played, event, question),
  )
  permutation_filter(loaded, delivered, line => falls_in(loaded, line, layout, key, :right))
  dashboard.measure_ignores_order(
    behind(loaded, layout, key, :right),
    asked_about(played, question),
    question.metric,
  )
}

proof fn filters_join(
  lines: [Delivery],
  both: fn(Delivery) -> Bool,
  first: fn(Delivery) -> Bool,
  second: fn(Event) -> Bool,
) {
  require every line in lines { both(line) == (first(line) and second(line.event)) }
  claim identical(
    lines.filter(both).map(line => line.event),
    lines.filter(first).map(line => line.event).filter(second),
  )

  if lines.size > 0 { filters_join(lines[..lines.size - 1], both, first, second) }
}

proof fn step_is_part_of_cohort(loaded: [Delivery], key: RowKey) {
  spec cohort = behind(loaded, :cohorts, RowKey { date: key.date }, :right)
  claim measure(behind(loaded, :funnel, key, :right), :players)
    == measure(cohort, :reached(key.part))

  filters_join(
    loaded,
    line => falls_in(loaded, line, :funnel, key, :right),
    line => falls_in(loaded, line, :cohorts, RowKey { date: key.date }, :right),
    event => dashboard.counts_toward(event, :reached(key.part)),
  )
}
