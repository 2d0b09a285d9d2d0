// The periods for which one wagon is leased.
import server/store
import ./counting { is_clipped }
import ./custody { are_apart, has_hour, Span }
import ./hours { Hour, Period }
import ./rejection { Rejection }

pub type Leases { pub readonly periods: List<Period> = [] }
  // They're in order, and no hour is leased twice.
  // allow(slow-guard): A wagon has few leases, and only the leasing firm adds them.
  claim every i in 0..@periods.size {
    every j in 0..i { @periods[j].end <= @periods[i].start }
  }

pub Leases is store.Row

pub fn Leases.new() -> Leases { Leases {} }

pub fn Leases.total_hours(self) -> Int { @periods.sum(lease => lease.length()) }

pub spec fn Leases.has(self, hour: Int) -> Bool {
  any lease in @periods { lease.has(hour) }
}

// Returns the period from the first lease's start to the last one's end.
pub fn Leases.extent(self) -> Period? {
  claim every hour: Int {
    if @has(hour) { result is some(period) and period.has(hour) }
  }

  Period { start: (try @periods.first()).start, end: (try @periods.last()).end }
}

// Returns the part that each span has inside each lease.
pub fn Leases.parts_of(self, spans: [Span]) -> List<Span> {
  claim every part in result {
    any span in spans {
      any lease in @periods { is_clipped(part, span, lease) }
    }
  }

  claim every hour: Int {
    has_hour(result, hour) == (has_hour(spans, hour) and @has(hour))
  }

  claim if are_apart(spans) { are_apart(result) }

  spans.flat_map(span => @overlapping(span.period).filter_map(lease => span.within(lease)))
}

fn Leases.overlapping(self, period: Period) -> [Period] {
  claim every lease: Period {
    result.has(lease)
      == (@periods.has(lease) and period.start < lease.end and lease.start < period.end)
  }

  begun = @periods[..@periods.partition_point(lease => lease.start < period.end)]
  begun[begun.partition_point(lease => lease.end <= period.start)..]
}

// Adds a lease, or moves the end of the one that has the same start.
pub fn Leases.set(edit self, lease: Period) {
  earlier = @periods.filter(other => other.start < lease.start)
  later = @periods.filter(other => other.start > lease.start)
  if earlier.any(other => other.end > lease.start) or later.any(other => other.start < lease.end) {
    fail Rejection.overlap
  }

  @periods = earlier + [lease] + later
}

// Removes the lease that starts at this hour.
pub fn Leases.cancel(edit self, start: Hour) {
  index = @periods.find_where(lease => lease.start == start) else fail Rejection.unknown_lease
  _ = @periods.remove(index)
}

test "leases may touch, but not overlap" {
  var leases = Leases()
  leases.set(Period { start: 10, end: 20 })
  expect leases.set(Period { start: 19, end: 30 }) fails :overlap
  expect leases.set(Period { start: 0, end: 11 }) fails :overlap
  leases.set(Period { start: 0, end: 10 })
  expect leases.periods.map(lease => lease.start) == [0, 10]
}

test "a lease can be extended, cut short or canceled" {
  var leases = Leases()
  for end in [20, 30, 15] {
    leases.set(Period { start: 10, end })
    expect leases.periods == [Period { start: 10, end }]
  }

  expect leases.cancel(11) fails :unknown_lease
  leases.cancel(10)
  expect leases.periods.is_empty()
}
