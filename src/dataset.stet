// Goes from the stated targets to what the server receives, and what a dashboard should show.
import random
import ./contradictions { can_be_met }
import ./deliveries { Delivery }
import ./generate/recount { Recount }
import ./population
import ./sizes
import ./specs/dashboard { without_duplicates }
import ./specs/promises
import ./targets { Targets }

// Each cohort takes the random stream of its day number, and this is past them all.
const delivery_stream = 1 << 32

pub data Dataset { delivered: List<Delivery>, counted: Recount }

pub spec fn is_right(made: Dataset, stated: Targets) -> Bool {
  promises.are_kept(made.delivered, stated)
    and recount.is_right(made.counted, made.delivered)
    and sizes.is_near(made.delivered.size, sizes.size_of(stated))
    and made.delivered.sorted((a, b) => a.received.ms() < b.received.ms())
}

// With no ports, it has no clock and no source of chance but the seed.
pub fn invent(stated: Targets) -> Dataset uses nothing {
  claim succeeds == can_be_met(stated)
  claim if succeeds { is_right(result, stated) }

  // The noise doesn't change what anybody did.
  claim if succeeds {
    is_permutation(without_duplicates(result.delivered), population.invent_all(stated))
  }

  contradictions.refuse_any(stated)

  played = population.invent_all(stated)
  var rng = random.stream(stated.seed, delivery_stream)
  var delivered = deliveries.deliver(edit rng, played, stated.noise)
  proof recount.deliveries_are_countable(delivered, played, stated.noise)
  counted = recount.count(delivered)
  spec by_player = delivered
  delivered.sort_by_int(delivery => delivery.received.ms())
  proof promises.delivering_keeps_them(by_player, delivered, played, stated)
  proof recount.sorting_keeps_it_right(counted, delivered, by_player)
  Dataset { delivered, counted }
}
