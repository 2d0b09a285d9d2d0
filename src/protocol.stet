// Parses a line into a request. README.md describes the protocol.
import time
import ./geography { Latitude, Longitude, Position }
import ./hours { Hour, Period }
import ./names { Place, Wagon }
import ./rejection { Rejection }

pub type Request = command(Command)

// A request that writes.
pub type Command = set_place(Place, Position) | set_lease(Wagon, Period) | cancel_lease(Wagon, Hour)

// Returns the token of a LOGIN line, or none for any other line.
pub fn parse_login(line: [u8]) -> Str? {
  ["LOGIN", token] = (try line.utf8()).words().list() else return none
  token
}

pub fn parse(line: [u8]) -> Request {
  text = line.utf8() else fail Rejection.bad_request
  match text.words().list() {
    ["PLACE", name, north, east] => :command(:set_place(place(name), position(north, east)))
    ["LEASE", name, start, end] => :command(:set_lease(wagon(name), period(start, end)))
    ["UNLEASE", name, start] => :command(:cancel_lease(wagon(name), hour(start)))
    else => fail Rejection.bad_request
  }
}

fn place(word: Str) -> Place { Place.of(word) else fail Rejection.bad_name }

fn wagon(word: Str) -> Wagon { Wagon.of(word) else fail Rejection.bad_name }

fn moment(word: Str) -> Moment {
  parsed = time.parse(word) else fail Rejection.bad_time
  if parsed < Moment.epoch() { fail Rejection.bad_time }
  parsed
}

fn hour(word: Str) -> Hour { hours.starting_at(moment(word)) else fail Rejection.bad_time }

fn period(from: Str, until: Str) -> Period {
  (start, end) = (hour(from), hour(until))
  if start >= end { fail Rejection.bad_time }
  Period { start, end }
}

fn position(north: Str, east: Str) -> Position {
  Position {
    latitude: Latitude.of(degrees(north)) else fail Rejection.bad_number,
    longitude: Longitude.of(degrees(east)) else fail Rejection.bad_number,
  }
}

fn degrees(word: Str) -> F64 { word.to_float() else fail Rejection.bad_number }
