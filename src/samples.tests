// Short ways to write reports. Times are in hours since the start of 1970.
import ./names { Party, Place }
import ./report { Report }

pub fn gave(giver: Party, receiver: Party, at: Duration, place: Place = "basel") -> Report {
  Report { side: :gave, giver, receiver, place, time: Moment.epoch() + at }
}

pub fn received(giver: Party, receiver: Party, at: Duration, place: Place = "basel") -> Report {
  Report { side: :received, giver, receiver, place, time: Moment.epoch() + at }
}

pub fn both(giver: Party, receiver: Party, at: Duration, place: Place = "basel") -> List<Report> {
  [gave(giver, receiver, at, place), received(giver, receiver, at, place)]
}
