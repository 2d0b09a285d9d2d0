// The periods for which one wagon is leased.
import server/store
import ./hours { Hour, Period }
import ./rejection { Rejection }

pub type Leases { pub readonly periods: List<Period> = [] }
  // They're in order, and no hour is leased twice.
  // allow(slow-guard): A wagon has few leases, and only the leasing firm adds them.
  claim every i in 0..@periods.size {
    every j in 0..i { @periods[j].end <= @periods[i].start }
  }

pub Leases is store.Row

pub fn Leases.new() -> Leases { Leases {} }

pub fn Leases.total_hours(self) -> Int { @periods.sum(lease => lease.length()) }

// Adds a lease, or moves the end of the one that has the same start.
pub fn Leases.set(edit self, lease: Period) {
  earlier = @periods.filter(other => other.start < lease.start)
  later = @periods.filter(other => other.start > lease.start)
  if earlier.any(other => other.end > lease.start) or later.any(other => other.start < lease.end) {
    fail Rejection.overlap
  }

  @periods = earlier + [lease] + later
}

// Removes the lease that starts at this hour.
pub fn Leases.cancel(edit self, start: Hour) {
  index = @periods.find_where(lease => lease.start == start) else fail Rejection.unknown_lease
  _ = @periods.remove(index)
}

test "leases may touch, but not overlap" {
  var leases = Leases()
  leases.set(Period { start: 10, end: 20 })
  expect leases.set(Period { start: 19, end: 30 }) fails :overlap
  expect leases.set(Period { start: 0, end: 11 }) fails :overlap
  leases.set(Period { start: 0, end: 10 })
  expect leases.periods.map(lease => lease.start) == [0, 10]
}

test "a lease can be extended, cut short or canceled" {
  var leases = Leases()
  for end in [20, 30, 15] {
    leases.set(Period { start: 10, end })
    expect leases.periods == [Period { start: 10, end }]
  }

  expect leases.cancel(11) fails :unknown_lease
  leases.cancel(10)
  expect leases.periods.is_empty()
}
