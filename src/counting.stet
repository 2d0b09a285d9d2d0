// What the figures in a statement mean, counted one hour at a time. This is only for proofs, and
// shares no function with the code that adds them up.
import ./custody { Custody, Span }
import ./hours { Period }
import ./names { lessor, Party }
import ./tally { Share }

// One of a party's two figures: its agreed hours, or its disputed ones.
pub data Column { party: Party, is_agreed: Bool }

pub spec fn Column.takes(self, custody: Custody) -> Bool {
  match custody {
    :held(railway) | :settled(railway) | :ruled(railway) => @is_agreed and @party == railway
    :disputed(_, parties) => not @is_agreed and (@party == lessor or parties.has(@party))
  }
}

pub spec fn Column.has_hour(self, spans: [Span], hour: Int) -> Bool {
  any span in spans { span.period.has(hour) and @takes(span.custody) }
}

// How many of the hours from `start` up to `end` the spans put in this column.
pub spec fn Column.hours(self, spans: [Span], start: Int, end: Int) -> Int {
  decreases end - start
  claim if spans.is_empty() { result == 0 }

  if end <= start {
    0
  } else {
    @hours(spans, start, end - 1) + Int(@has_hour(spans, end - 1))
  }
}

pub spec fn Column.figure(self, share: Share) -> Int {
  if share.party != @party { 0 } else if @is_agreed { share.agreed } else { share.disputed }
}

pub spec fn Column.total(self, shares: [Share]) -> Int { shares.sum(share => @figure(share)) }

// ## Adding up whole spans gives the same

pub spec fn Column.length(self, spans: [Span]) -> Int {
  spans.sum(span => if @takes(span.custody) { span.period.end - span.period.start } else { 0 })
}

spec fn Column.overlap(self, span: Span, start: Int, end: Int) -> Int {
  if not @takes(span.custody) { return 0 }
  max(min(span.period.end, end) - max(span.period.start, start), 0)
}

// No hour is in two of the list's items, even equal ones.
pub spec fn are_disjoint(spans: [Span]) -> Bool {
  every j, b in spans {
    every i in 0..j {
      spans[i].period.end <= b.period.start or b.period.end <= spans[i].period.start
    }
  }
}

pub spec fn is_clipped(part: Span, span: Span, period: Period) -> Bool {
  part.custody == span.custody
    and part.period.start == max(span.period.start, period.start)
    and part.period.end == min(span.period.end, period.end)
}

// `parts` has what each of the spans has inside the period, once.
pub spec fn is_part_within(parts: [Span], spans: [Span], period: Period) -> Bool {
  are_disjoint(parts)
    and (every part in parts {
      any span in spans { is_clipped(part, span, period) }
    })
    and every span in spans {
      if period.start < span.period.end and span.period.start < period.end {
        any part in parts { is_clipped(part, span, period) }
      }
    }
}

pub proof fn lengths_are_hours(parts: [Span], spans: [Span], period: Period) {
  require is_part_within(parts, spans, period)

  claim every column: Column {
    column.length(parts) == column.hours(spans, period.start, period.end)
  } by {
    overlaps_are_hours(column, parts, period.start, period.end)

    // Clipping changes no hour inside the period.
    prove every hour in period.start..period.end {
      column.has_hour(parts, hour) == column.has_hour(spans, hour)
    }

    // They agree on each hour, so they agree on the total.
    hours_add_up(column, parts, [], spans, [], period.start, period.end)
  }
}

proof fn overlaps_are_hours(column: Column, spans: [Span], start: Int, end: Int) {
  require are_disjoint(spans)
  decreases spans.size

  claim spans.sum(span => column.overlap(span, start, end)) == column.hours(spans, start, end)

  if spans.last() is some(last) {
    earlier = spans[..spans.size - 1]
    overlaps_are_hours(column, earlier, start, end)
    overlap_is_hours(column, last, start, end)
    hours_add_up(column, earlier, [last], spans, [], start, end)
  }
}

proof fn overlap_is_hours(column: Column, span: Span, start: Int, end: Int) {
  decreases end - start

  claim column.overlap(span, start, end) == column.hours([span], start, end)

  if start < end { overlap_is_hours(column, span, start, end - 1) }
}

// What's true of a + b and c + d for each hour is true of their totals.
pub proof fn hours_add_up(
  column: Column,
  a: [Span],
  b: [Span],
  c: [Span],
  d: [Span],
  start: Int,
  end: Int,
) {
  require every hour in start..end {
    Int(column.has_hour(a, hour)) + Int(column.has_hour(b, hour))
      == Int(column.has_hour(c, hour)) + Int(column.has_hour(d, hour))
  }

  decreases end - start

  claim column.hours(a, start, end) + column.hours(b, start, end)
    == column.hours(c, start, end) + column.hours(d, start, end)

  if start < end { hours_add_up(column, a, b, c, d, start, end - 1) }
}
