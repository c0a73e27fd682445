// The promises outlast adding the noise, and sorting by arrival.
part of promises

pub proof fn delivering_keeps_them(
  delivered: [Delivery],
  sorted: [Delivery],
  played: [Event],
  stated: Targets,
) {
  require meets_targets(played, stated) and are_possible(played) and have_own_ids(played)
  require is_player_by_player(played)
  require every event in played { pays_enough(event, stated.min_price) }
  require is_delivery_of(delivered, played, stated.noise) and is_permutation(sorted, delivered)
  claim are_kept(sorted, stated) and is_permutation(without_duplicates(sorted), played)

  repeats_are_the_copies(delivered, played, stated.noise)
  noise_is_as_stated(delivered, played, stated.noise)
  noise_ignores_order(sorted, delivered, stated.noise)
  removal_ignores_order(sorted, delivered)
  targets_ignore_order(without_duplicates(sorted), played, stated)
  rules_ignore_order(without_duplicates(sorted), played)
  times_differ(without_duplicates(sorted), played)
  batches_ignore_order(sorted, delivered, played, stated.noise)
}

pub proof fn repeats_are_the_copies(delivered: [Delivery], played: [Event], noise: Noise) {
  require is_delivery_of(delivered, played, noise) and have_own_ids(played)
  claim every i, line in delivered { is_repeat(delivered, line) == (i >= played.size) }
  claim without_duplicates(delivered) == played

  filter_all(delivered[..played.size], line => not is_repeat(delivered, line))
  filter_none(delivered[played.size..], line => not is_repeat(delivered, line))
}

proof fn noise_is_as_stated(delivered: [Delivery], played: [Event], noise: Noise) {
  require is_delivery_of(delivered, played, noise) and have_own_ids(played)
  claim has_noise(delivered, noise)

  prove delivered[..played.size].count(line => line.label is :duplicate) == 0
  prove delivered[played.size..].count(line => line.label is :duplicate) == noise.duplicates
  prove every line in delivered { is_in_time(line, noise) }
}

proof fn noise_ignores_order(a: [Delivery], b: [Delivery], noise: Noise) {
  require is_permutation(a, b) and has_noise(b, noise)
  claim has_noise(a, noise)

  deliveries.uploads_ignore_order(a, b)
}

pub proof fn removal_ignores_order(a: [Delivery], b: [Delivery]) {
  require is_permutation(a, b)
  claim is_permutation(without_duplicates(a), without_duplicates(b))

  filter_same(a, line => not is_repeat(a, line), line => not is_repeat(b, line))
}

proof fn targets_ignore_order(a: [Event], b: [Event], stated: Targets) {
  require is_permutation(a, b) and meets_targets(b, stated)
  claim meets_targets(a, stated)

  prove every question: Question { answer(a, question) == answer(b, question) } by {
    dashboard.order_is_ignored(a, b, question)
  }
}

proof fn rules_ignore_order(a: [Event], b: [Event]) {
  require is_permutation(a, b) and are_possible(b) and have_own_ids(b)
  claim are_possible(a) and have_own_ids(a)
}

proof fn times_differ(shuffled: [Event], played: [Event]) {
  require is_permutation(shuffled, played) and is_player_by_player(played)
  claim have_own_times(shuffled)
}

proof fn batches_ignore_order(
  sorted: [Delivery],
  delivered: [Delivery],
  played: [Event],
  noise: Noise,
) {
  require is_delivery_of(delivered, played, noise) and is_permutation(sorted, delivered)
  claim arrive_in_batches(sorted.filter(line => line.label is not :duplicate))
}
