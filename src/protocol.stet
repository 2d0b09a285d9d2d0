// Parses a line into a request. README.md describes the protocol.
import time
import ./geography { Latitude, Longitude, Position }
import ./hours { Hour, Month, Period }
import ./names { Party, Place, Reference, Wagon }
import ./proposal { Kind, Terms }
import ./rejection { Rejection }
import ./report { Side, Unsigned }
import ./state { OfferId, Revision }

pub type Request = command(Command) | query(Query)

// A request that only reads. `after` is where the previous page ended.
pub type Query =
  | timeline(Wagon)
  | disputes(after: Wagon?)
  | reports(Wagon)
  | flagged(after: Wagon?)
  | offers(Wagon)
  | pending(after: Wagon?)
  | hours(month: Month, after: Wagon?)
  | statement(month: Month, after: Wagon?)
  | adjustments(after: Int)

// A request that writes.
pub type Command =
  | manage(LessorCommand)
  | report(Reference, Revision, Wagon, Unsigned)
  | propose(Reference, Revision, Wagon, Terms)
  | accept(Reference, Revision, OfferId)
  | withdraw(Reference, Revision)

pub type LessorCommand =
  | set_place(Place, Position)
  | set_lease(Wagon, Period)
  | cancel_lease(Wagon, Hour)
  | close(Month)

// Returns the token of a LOGIN line, or none for any other line.
pub fn parse_login(line: [u8]) -> Str? {
  ["LOGIN", token] = (try line.utf8()).words().list() else return none
  token
}

pub fn parse(line: [u8]) -> Request {
  text = line.utf8() else fail Rejection.bad_request
  words = text.words().list()
  match words {
    ["PLACE", name, north, east] => manage(:set_place(place(name), position(north, east)))
    ["LEASE", name, start, end] => manage(:set_lease(wagon(name), period(start, end)))
    ["UNLEASE", name, start] => manage(:cancel_lease(wagon(name), hour(start)))
    ["CLOSE", name] => manage(:close(month(name)))
    ["GAVE", ..] => :command(parse_report(:gave, words[1..]))
    ["RECEIVED", ..] => :command(parse_report(:received, words[1..]))
    ["OFFER", ..] => :command(parse_proposal(:offer, words[1..]))
    ["RULE", ..] => :command(parse_proposal(:ruling, words[1..]))
    ["ACCEPT", ..] => :command(parse_acceptance(words[1..]))
    ["WITHDRAW", name, number] => :command(:withdraw(reference(name), revision(number)))
    ["TIMELINE", name] => :query(:timeline(wagon(name)))
    ["DISPUTES", ..] => :query(:disputes(optional_wagon(words[1..])))
    ["REPORTS", name] => :query(:reports(wagon(name)))
    ["FLAGGED", ..] => :query(:flagged(optional_wagon(words[1..])))
    ["OFFERS", name] => :query(:offers(wagon(name)))
    ["PENDING", ..] => :query(:pending(optional_wagon(words[1..])))
    ["HOURS", name, ..] => :query(:hours(month(name), optional_wagon(words[2..])))
    ["STATEMENT", name, ..] => :query(:statement(month(name), optional_wagon(words[2..])))
    ["ADJUSTMENTS"] => :query(:adjustments(0))
    ["ADJUSTMENTS", number] => :query(:adjustments(whole_number(number)))
    else => fail Rejection.bad_request
  }
}

fn manage(take command: LessorCommand) -> Request { :command(:manage(command)) }

fn parse_report(side: Side, words: [Str]) -> Command {
  [name, number, wagon_name, other, place_name, at] = words else fail Rejection.bad_request
  unsigned = Unsigned { side, other: party(other), place: place(place_name), time: moment(at) }
  :report(reference(name), revision(number), wagon(wagon_name), unsigned)
}

fn parse_proposal(kind: Kind, words: [Str]) -> Command {
  [name, number, wagon_name, start, end, railway] = words else fail Rejection.bad_request
  terms = Terms { kind, period: period(start, end), railway: party(railway) }
  :propose(reference(name), revision(number), wagon(wagon_name), terms)
}

fn parse_acceptance(words: [Str]) -> Command {
  [name, number, author, their_name, their_number] = words else fail Rejection.bad_request
  :accept(reference(name), revision(number), OfferId {
    author: party(author),
    reference: reference(their_name),
    revision: revision(their_number),
  })
}

// ## Words

fn party(word: Str) -> Party { Party.of(word) else fail Rejection.bad_name }

fn place(word: Str) -> Place { Place.of(word) else fail Rejection.bad_name }

fn wagon(word: Str) -> Wagon { Wagon.of(word) else fail Rejection.bad_name }

fn optional_wagon(words: [Str]) -> Wagon? {
  if words.size > 1 { fail Rejection.bad_request }
  wagon(try words.first())
}

fn reference(word: Str) -> Reference { Reference.of(word) else fail Rejection.bad_name }

fn whole_number(word: Str) -> Int {
  Int.of(word.to_u64() else fail Rejection.bad_number) else fail Rejection.bad_number
}

fn revision(word: Str) -> Revision {
  Revision.of(whole_number(word)) else fail Rejection.bad_number
}

fn moment(word: Str) -> Moment {
  parsed = time.parse(word) else fail Rejection.bad_time
  if parsed < Moment.epoch() { fail Rejection.bad_time }
  parsed
}

fn hour(word: Str) -> Hour { hours.starting_at(moment(word)) else fail Rejection.bad_time }

fn month(word: Str) -> Month {
  parsed = time.YearMonth.parse(word) else fail Rejection.bad_time
  if parsed.year < 1970 { fail Rejection.bad_time }
  parsed
}

fn period(from: Str, until: Str) -> Period {
  (start, end) = (hour(from), hour(until))
  if start >= end { fail Rejection.bad_time }
  Period { start, end }
}

fn position(north: Str, east: Str) -> Position {
  Position {
    latitude: Latitude.of(degrees(north)) else fail Rejection.bad_number,
    longitude: Longitude.of(degrees(east)) else fail Rejection.bad_number,
  }
}

fn degrees(word: Str) -> F64 { word.to_float() else fail Rejection.bad_number }
