// Why each span that's held back makes exactly one late upload, and how late uploads add up.
part of deliveries

// The span is the rest of one player's day.
spec fn ends_day(span: Span, played: [Event]) -> Bool {
  span.start < span.end <= played.size and every i in span.start..played.size {
    (played[i].player_day() == played[span.end - 1].player_day()) == (i < span.end)
  }
}

spec fn end_different_days(spans: [Span], played: [Event]) -> Bool {
  spans.all_distinct(span => span.end) and every span in spans { ends_day(span, played) }
}

spec fn are_different_days(chosen: [Span], left: [Span], played: [Event]) -> Bool {
  end_different_days(chosen, played) and end_different_days(left, played) and every a in chosen {
    every b in left { a.end != b.end }
  }
}

// Just the events in these spans are late, and those in each span arrive together.
spec fn are_late(delivered: [Delivery], spans: [Span]) -> Bool {
  (every i, each in delivered {
    (each.label is :late) == any span in spans { span.start <= i < span.end }
  })
    and every span in spans {
      span.end <= delivered.size and every i in span.start..span.end {
        delivered[i].received == delivered[span.start].received
      }
    }
}

spec fn is_uploaded(before: [Delivery], after: [Delivery], span: Span, received: Moment) -> Bool {
  after.size == before.size and every i, each in after {
    each
      == if span.start <= i < span.end {
        Delivery { event: before[i].event, received, label: :late }
      } else {
        before[i]
      }
  }
}

proof fn one_more_upload(
  before: [Delivery],
  after: [Delivery],
  played: [Event],
  spans: [Span],
  n: Int,
  received: Moment,
) {
  require 0 <= n < spans.size and end_different_days(spans, played) and before.size == played.size
  require are_late(before, spans[..n]) and is_uploaded(before, after, spans[n], received)
  claim are_late(after, spans[..n + 1])
}

proof fn uploads_are_counted(delivered: [Delivery], played: [Event], spans: [Span]) {
  require delivered.size == played.size and every i, each in delivered { each.event == played[i] }
  require end_different_days(spans, played) and are_late(delivered, spans)
  claim late_uploads(delivered) == spans.size

  held = spans.map(span => played[span.end - 1].player_day())
  prove every j in 0..spans.size {
    every i in 0..j { held[i] != held[j] }
  }

  prove every span in spans { delivered[span.end - 1].label is :late }
  distinct.same_members(late_days(delivered), held)
}

proof fn uploads_are_batches(delivered: [Delivery], played: [Event], spans: [Span]) {
  require delivered.size == played.size and every i, each in delivered { each.event == played[i] }
  require is_player_by_player(played)
    and end_different_days(spans, played)
    and are_late(delivered, spans)
  claim arrive_in_batches(delivered)
}

pub proof fn uploads_ignore_order(a: [Delivery], b: [Delivery]) {
  require is_permutation(a, b)
  claim late_uploads(a) == late_uploads(b)

  distinct.same_members(late_days(a), late_days(b))
}

pub proof fn uploads_add_up(a: [Delivery], b: [Delivery]) {
  require every x in a {
    every y in b { x.event.player_day() != y.event.player_day() }
  }

  claim late_uploads(a + b) == late_uploads(a) + late_uploads(b)

  distinct.apart(late_days(a), late_days(b))
}

pub proof fn one_days_uploads(lines: [Delivery], day: PlayerDay) {
  require every line in lines { line.event.player_day() == day }
  claim late_uploads(lines) == Int(any line in lines { line.label is :late })

  distinct.all_alike(late_days(lines), day)
}
