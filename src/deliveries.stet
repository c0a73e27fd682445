// How events reach the server.
import random { Rng }
import ./events { Event, day_of, ms_per_day }

pub type Label = on_time | late | duplicate
pub data Delivery { event: Event, received: Moment, label: Label }

pub fn deliver(edit rng: Rng, played: [Event]) -> List<Delivery> {
  played.map(event => on_time(edit rng, event))
}

// An event that's on time arrives within two seconds, and on its own date.
fn on_time(edit rng: Rng, event: Event) -> Delivery {
  sent = event.at.ms()
  received = rng.between(sent, min(sent + 2s.ms(), last_ms_of(day_of(event.at))))
  Delivery { event, received: Moment.from_ms(received), label: :on_time }
}

fn last_ms_of(day: Int) -> Int { (day + 1) * ms_per_day - 1 }
