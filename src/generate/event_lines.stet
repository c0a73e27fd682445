// The format of an event file, which has a JSON object on each line.
import json { Json }
import ../deliveries { Delivery, Label }
import ../ids

data Line is Json {
  event_id: Text,
  player_id: Text,
  session_id: Text,
  event: Text,
  step: Text?,
  cents: Int?,
  occurred_at: Moment,
  received_at: Moment,
  label: Label,
}

pub fn line(delivery: Delivery, step_names: [Text]) -> Text {
  event = delivery.event
  player_id = ids.player_text(event.player)
  json.encode(Line {
    event_id: ids.event_text(player_id, event.number),
    session_id: ids.session_text(player_id, event.session),
    player_id,
    event: event.action.kind().name,
    step: event.action.step().map(step => copy step_names[step]),
    cents: if event.action is :purchase(cents) { cents } else { none },
    occurred_at: event.at,
    received_at: delivery.received,
    label: delivery.label,
  }) + "\n"
}
