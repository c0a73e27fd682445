// Goes from the stated targets to everything that the server receives.
import random
import ./contradictions
import ./deliveries { Delivery }
import ./events { Event }
import ./population
import ./targets { Targets }

// Each cohort takes the random stream of its day number, and this is past them all.
const delivery_stream = 1 << 32

// Returns the deliveries in order of arrival.
pub fn invent(stated: Targets) -> List<Delivery> {
  contradictions.refuse_any(stated)

  var played = List<Event>()
  for cohort in stated.cohorts {
    for life in population.invent(stated.seed, cohort) { played.extend(life) }
  }

  var rng = random.stream(stated.seed, delivery_stream)
  var delivered = deliveries.deliver(edit rng, played, stated.noise)
  delivered.sort_by_int(delivery => delivery.received.ms())
  delivered
}
