// Short ways to write reports. Times are in hours since the start of 1970.
import server/store
import ./geography { Atlas, Position }
import ./names { Party, Place }
import ./report { Report }

pub fn gave(giver: Party, receiver: Party, at: Duration, place: Place = "basel") -> Report {
  Report { side: :gave, giver, receiver, place, time: Moment.epoch() + at }
}

pub fn received(giver: Party, receiver: Party, at: Duration, place: Place = "basel") -> Report {
  Report { side: :received, giver, receiver, place, time: Moment.epoch() + at }
}

pub fn both(giver: Party, receiver: Party, at: Duration, place: Place = "basel") -> List<Report> {
  [gave(giver, receiver, at, place), received(giver, receiver, at, place)]
}

pub fn atlas() -> Atlas {
  var places: Atlas = store.Table()
  places.put("hamburg", Position { latitude: 53.55, longitude: 9.99 })
  places.put("basel", Position { latitude: 47.55, longitude: 7.59 })
  places.put("chiasso", Position { latitude: 45.83, longitude: 9.03 })
  places
}
