// Generated runs of requests, about two wagons on the day that January turns into February.
import time
import ./desk { Desk }

pub type Name = lessor | db | sbb | fs | sncf
pub type Car = w1 | w2
pub type Small = Int where 0 <= it <= 2
pub type Length = Int where 1 <= it <= 24
pub type HalfHour = Int where 0 <= it < 48  // from the day's start, 12 hours before February

// Where Chiasso is: no time from Basel, about 1.4 hours, or about 12.
pub table Site | latitude: F64 | longitude: F64 {
  next_door    | 47.55         | 7.59
  real         | 45.83         | 9.03
  remote       | 30.0          | 9.03
}

pub data Handover { from: Name, to: Name, reference: Small, wagon: Car, is_far: Bool, at: HalfHour }

// A lease begins at the start of one of the day's three shifts.
pub data Lease { wagon: Car, shift: Small, length: Length }

pub fn Lease.start(self) -> Int { 8 * @shift }

pub fn Lease.end(self) -> Int { @start() + @length }

pub type HourOfDay = Int where 0 <= it < 24
pub type FewHours = Int where 1 <= it <= 8

// What an offer or a ruling says.
pub data Bid { reference: Small, wagon: Car, start: HourOfDay, length: FewHours, railway: Name }

// An ACCEPT, which picks what `author` has under `their_reference`.
pub data Pick { reference: Small, author: Name, their_reference: Small, their_revision: Int }

// Picks the offer that the author makes of this bid.
pub fn Bid.pick(self, author: Name, revision: Int) -> Pick {
  Pick { reference: @reference, author, their_reference: @reference, their_revision: revision }
}

pub type Step =
  | gave(Handover)
  | received(Handover)
  | both(Handover)
  | offer(by: Name, bid: Bid)
  | all_offer(Bid)
  | all_accept(from: Name, bid: Bid)  // One party offers, and then each tries to accept.
  | rule(Bid)
  | withdraw(by: Name, reference: Small)
  | lease(Lease)
  | unlease(wagon: Car, shift: Small)
  | move_chiasso(Site)
  | close(is_january: Bool)

pub fn Step.is_about_reports(self) -> Bool {
  self is :gave(_) | :received(_) | :both(_) | :withdraw(_, _)
}

pub fn Step.is_proposal(self) -> Bool {
  self is :offer(_, _) | :all_offer(_) | :all_accept(_, _) | :rule(_)
}

pub fn Step.is_filing(self) -> Bool { @is_about_reports() or @is_proposal() }

pub const first_leases: List<Lease> = [
  Lease { wagon: :w1, shift: 0, length: 24 },
  Lease { wagon: :w2, shift: 0, length: 6 },
  Lease { wagon: :w2, shift: 1, length: 8 },
]

pub fn new_desk() -> Desk {
  var desk = Desk()
  desk.expect_ok(["lessor UNLEASE w1 2027-01-01T00:00:00Z"])
  for lease in first_leases { desk.expect_ok([lease_request(lease)]) }
  desk
}

pub fn desk_after(requests: [Text]) -> Desk {
  var desk = new_desk()
  for request in requests { _ = desk.ask(request) }
  desk
}

// ## Requests

pub fn moment(at: Int) -> Moment {
  (time.parse("2027-01-31T12:00:00Z") else panic("it's a valid time")) + 30m * at
}

fn timestamp(at: Int) -> Text { time.format(moment(at)) }

// Each step has a higher revision than those before it.
pub fn requests_for(steps: [Step], first_revision: Int = 1) -> List<Text> {
  var requests = List<Text>()
  for index, step in steps { requests.append(step.requests(first_revision + index)) }
  requests
}

pub fn Step.requests(self, revision: Int) -> List<Text> {
  match self {
    :gave(it) => [report("GAVE", it.from, it.to, it, revision)]
    :received(it) => [report("RECEIVED", it.to, it.from, it, revision)]
    :both(it) => Step.gave(it).requests(revision) + Step.received(it).requests(revision)
    :offer(by, bid) => [proposal("OFFER", by, bid, revision)]
    :all_offer(bid) => Name.all.map(by => proposal("OFFER", by, bid, revision))
    :all_accept(from, bid) => {
      acceptances = Name.all.map(by => acceptance(by, bid.pick(from, revision), revision))
      [proposal("OFFER", from, bid, revision)] + acceptances
    }
    :rule(bid) => [proposal("RULE", :lessor, bid, revision)]
    :withdraw(by, reference) => ["{by.name} WITHDRAW r{reference} {revision}"]
    :lease(lease) => [lease_request(lease)]
    :unlease(wagon, shift) => ["lessor UNLEASE {wagon.name} {timestamp(16 * shift)}"]
    :move_chiasso(site) => ["lessor PLACE chiasso {site.latitude} {site.longitude}"]
    :close(is_january) => ["lessor CLOSE 2027-0{if is_january { 1 } else { 2 }}"]
  }
}

fn report(verb: Str, by: Name, other: Name, handover: Handover, revision: Int) -> Text {
  Handover { reference, wagon, is_far, at, .. } = handover
  place = if is_far { "chiasso" } else { "basel" }
  "{by.name} {verb} r{reference} {revision} {wagon.name} {other.name} {place} {timestamp(at)}"
}

fn proposal(verb: Str, by: Name, bid: Bid, revision: Int) -> Text {
  Bid { reference, wagon, start, length, railway } = bid
  period = "{timestamp(2 * start)} {timestamp(2 * (start + length))}"
  "{by.name} {verb} r{reference} {revision} {wagon.name} {period} {railway.name}"
}

pub fn acceptance(by: Name, pick: Pick, revision: Int) -> Text {
  theirs = "{pick.author.name} r{pick.their_reference} {pick.their_revision}"
  "{by.name} ACCEPT r{pick.reference} {revision} {theirs}"
}

fn lease_request(lease: Lease) -> Text {
  "lessor LEASE {lease.wagon.name} {timestamp(2 * lease.start())} {timestamp(2 * lease.end())}"
}

// ## Replies

// Returns the words of each line in a listing, from all of its pages.
pub fn rows(edit desk: Desk, request: Str, cursor: Str = "") -> List<List<Text>> {
  var lines =
    desk.ask("{request} {cursor}").lines().map(line => line.words().map(word => Text(word)))
  head = lines.remove(0)
  expect head[..2] == ["OK", "{lines.size}"]
  if head is [_, _, "more", next] { lines + rows(edit desk, request, next) } else { lines }
}

pub fn number(word: Str) -> Int { word.to_int() else panic("a count isn't a number") }
