// Goes from the stated targets to what the server receives, and what a dashboard should show.
import random
import ./contradictions
import ./deliveries { Delivery }
import ./population
import ./recount
import ./tables { Table }
import ./targets { Targets }

// Each cohort takes the random stream of its day number, and this is past them all.
const delivery_stream = 1 << 32

pub data Dataset {
  delivered: List<Delivery>,  // These are in order of arrival.
  tables: List<Table>,
}

pub fn invent(stated: Targets) -> Dataset {
  contradictions.refuse_any(stated)

  played = population.invent_all(stated)
  var rng = random.stream(stated.seed, delivery_stream)
  var delivered = deliveries.deliver(edit rng, played, stated.noise)
  counted = recount.count(delivered)
  delivered.sort_by_int(delivery => delivery.received.ms())
  Dataset { delivered, tables: tables.all(stated, counted) }
}
