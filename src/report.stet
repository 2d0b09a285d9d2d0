// One party's word on one handover of a wagon.
import ./consent { distance }
import ./hours
import ./names { Party, Place }

// How far apart two parties' clocks may be, or a party's and the server's.
pub const clock_tolerance = 2h

// How far apart two reports' times may be, and still be about one handover.
pub const pairing_window = 24h

pub type Side = gave | received

pub fn Side.opposite(self) -> Side {
  if self is :gave { :received } else { :gave }
}

pub data Report { side: Side, giver: Party, receiver: Party, place: Place, time: Moment }
  where giver != receiver

pub fn Report.author(self) -> read Party {
  match @side {
    :gave => @giver
    :received => @receiver
  }
}

pub fn Report.counterparty(self) -> read Party {
  match @side {
    :gave => @receiver
    :received => @giver
  }
}

// What a party's reports share if they're of like trips.
pub data Route { side: Side, giver: Party, receiver: Party, place: Place }

pub inline fn Report.route(self) -> Route {
  Route { side: @side, giver: @giver, receiver: @receiver, place: @place }
}

// Whether the two have the same route.
pub fn Report.is_like(self, other: Report) -> Bool {
  @side == other.side
    and @giver == other.giver
    and @receiver == other.receiver
    and @place == other.place
}

// The route of the other side's reports.
pub inline fn Route.answered(self) -> Route { Route { ..self, side: @side.opposite() } }

// This goes by the two reports alone, so it's also true of like trips within a day of each other.
// `trips.confirm_each_other` tells those apart.
pub fn Report.could_be_same_handover(self, other: Report) -> Bool {
  @giver == other.giver
    and @receiver == other.receiver
    and @place == other.place
    and -pairing_window <= @time - other.time <= pairing_window
}

pub fn Report.names(self, party: Party) -> Bool { party == @giver or party == @receiver }

// The first hour that the report has a bearing on.
pub fn Report.first_hour(self) -> Int { hours.first_from(@time) }

pub fn gap(a: Moment, b: Moment) -> Duration { max(a - b, b - a) }

pub spec fn is_by_time(reports: [Report]) -> Bool {
  every i in 0..reports.size {
    every j in 0..i { reports[j].time <= reports[i].time }
  }
}

// The reports are in order of time. Of two that are equally near, this returns the earlier.
pub fn nearest(sorted: [Report], time: Moment) -> read Report? {
  claim (result is none) == sorted.is_empty()
  claim if is_by_time(sorted) and result is some(found) {
    sorted.has(found) and every other in sorted {
      distance(found, time) < distance(other, time)
        or (distance(found, time) == distance(other, time) and found.time <= other.time)
    }
  }

  split = sorted.partition_point(report => report.time < time)
  before = sorted.get(split - 1) else return sorted.first()
  after = sorted.get(split) else return before
  if time - before.time <= after.time - time { before } else { after }
}

// Returns those of the reports, which are in order of time, that are no further from the moment.
pub fn around(sorted: [Report], time: Moment, reach: Duration) -> [Report] {
  claim if is_by_time(sorted) {
    is_by_time(result) and every report: Report {
      result.has(report) == (sorted.has(report) and distance(report, time) <= reach.micros())
    }
  }

  by_then = sorted[..sorted.partition_point(report => report.time - time <= reach)]
  by_then[by_then.partition_point(report => time - report.time > reach)..]
}

// A report as its author sends it. It can't name its author, who is whoever signed in.
pub data Unsigned { side: Side, other: Party, place: Place, time: Moment }

// Returns none if the author would be handing the wagon to itself.
pub fn Unsigned.signed_by(self, author: Party) -> Report? {
  claim (result is none) == (author == @other)
  claim if result is some(report) { report.author() == author and report.names(@other) }

  if author == @other { return none }
  (giver, receiver) = match @side {
    :gave => (author, @other)
    :received => (@other, author)
  }

  Report { side: @side, giver, receiver, place: @place, time: @time }
}
