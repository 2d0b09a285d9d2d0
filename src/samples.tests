// Short ways to write reports. Times are in hours since the start of 1970.
import server/store
import ./geography { Atlas, Position }
import ./leases { Leases }
import ./names { Party, Place, Reference }
import ./report { Report }
import ./state { Filing, State }

pub fn gave(giver: Party, receiver: Party, at: Duration, place: Place = "basel") -> Report {
  Report { side: :gave, giver, receiver, place, time: Moment.epoch() + at }
}

pub fn received(giver: Party, receiver: Party, at: Duration, place: Place = "basel") -> Report {
  Report { side: :received, giver, receiver, place, time: Moment.epoch() + at }
}

pub fn both(giver: Party, receiver: Party, at: Duration, place: Place = "basel") -> List<Report> {
  [gave(giver, receiver, at, place), received(giver, receiver, at, place)]
}

pub fn atlas() -> Atlas {
  var places: Atlas = store.Table()
  places.put("hamburg", Position { latitude: 53.55, longitude: 9.99 })
  places.put("basel", Position { latitude: 47.55, longitude: 7.59 })
  places.put("chiasso", Position { latitude: 45.83, longitude: 9.03 })
  places
}

// The wagon w1 has these leases and reports, and no timeline yet.
pub fn state_with(take leases: Leases, reports: [Report]) -> State {
  var state = State { places: atlas() }
  state.wagons.put("w1", leases)
  put_reports(edit state, reports)
  state
}

// Puts the reports on file for w1 at once, since each request would go through all of those before
// it. This builds no timeline, and uses no reference that a generated request does.
pub fn put_reports(edit state: State, reports: [Report]) {
  for number, report in reports {
    filing = Filing { revision: 1, content: :report("w1", report) }
    state.filings.put((report.author(), Reference("old{number}")), filing)
  }
}
