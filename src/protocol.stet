// Parses a line into a request. README.md describes the protocol.
import ./geography { Latitude, Longitude, Position }
import ./names { Place }
import ./rejection { Rejection }

pub type Request = command(Command)

// A request that writes.
pub type Command = set_place(Place, Position)

// Returns the token of a LOGIN line, or none for any other line.
pub fn parse_login(line: [u8]) -> Str? {
  ["LOGIN", token] = (try line.utf8()).words().list() else return none
  token
}

pub fn parse(line: [u8]) -> Request {
  text = line.utf8() else fail Rejection.bad_request
  match text.words().list() {
    ["PLACE", name, north, east] => :command(:set_place(place(name), position(north, east)))
    else => fail Rejection.bad_request
  }
}

fn place(word: Str) -> Place { Place.of(word) else fail Rejection.bad_name }

fn position(north: Str, east: Str) -> Position {
  Position {
    latitude: Latitude.of(degrees(north)) else fail Rejection.bad_number,
    longitude: Longitude.of(degrees(east)) else fail Rejection.bad_number,
  }
}

fn degrees(word: Str) -> F64 { word.to_float() else fail Rejection.bad_number }
