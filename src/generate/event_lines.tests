import ../events { Action, Event }

fn line_of(action: Action) -> Text {
  event = Event { player: 255, number: 9, session: 2, at: Moment.from_ms(1500), action }
  line(Delivery { event, received: Moment.from_ms(2000), label: :on_time }, ["move", "say \"hi\""])
}

test "a purchase has cents" {
  expect line_of(:purchase(499))
    == `{"event_id":"p00000000000000ff-e9","player_id":"p00000000000000ff",`
      + `"session_id":"p00000000000000ff-s2","event":"purchase","cents":499,`
      + `"occurred_at":"1970-01-01T00:00:01.500Z","received_at":"1970-01-01T00:00:02.000Z",`
      + `"label":"on_time"}`
      + "\n"
}

test "a step has its name, and other events have neither" {
  expect line_of(:tutorial_step(1)).contains(`"tutorial_step","step":"say \"hi\"","occurred_at"`)
  expect line_of(:install).contains(`"event":"install","occurred_at"`)
}
