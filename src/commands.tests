// Checks the rules in NOTES.md on generated requests, going only by the replies that callers get.
import random
import time
import ./desk { Desk }

type Railway = db | sbb | fs | sncf
type Small = Int where 1 <= it <= 3
type HalfHour = Int where 0 <= it < 48  // from the lease's start, half a day before February

data Handover { from: Railway, to: Railway, reference: Small, is_far: Bool, at: HalfHour }

type Step =
  | gave(Handover)
  | received(Handover)
  | both(Handover)
  | withdraw(by: Railway, reference: Small)
  | end_lease(HalfHour)
  | close(is_january: Bool)

fn timestamp(at: Int) -> Text {
  time.format((time.parse("2027-01-31T12:00:00Z") else panic("it's a valid time")) + 30m * at)
}

fn report(verb: Str, by: Railway, other: Railway, handover: Handover, revision: Int) -> Text {
  place = if handover.is_far { "chiasso" } else { "basel" }
  "{by.name} {verb} r{handover.reference} {revision} w2 {other.name} {place} {timestamp(handover.at)}"
}

// Each step has a higher revision than those before it.
fn requests_for(steps: [Step]) -> List<Text> {
  var requests = List<Text>()
  for index, step in steps {
    revision = index + 1
    if step is :gave(it) | :both(it) { requests.push(report("GAVE", it.from, it.to, it, revision)) }
    match step {
      :gave(_) => {}
      :received(it) | :both(it) => requests.push(report("RECEIVED", it.to, it.from, it, revision))
      :withdraw(by, reference) => requests.push("{by.name} WITHDRAW r{reference} {revision}")
      :end_lease(at) => requests.push(lease_for(at / 2 + 1))
      :close(is_january) => requests.push("lessor CLOSE 2027-0{if is_january { 1 } else { 2 }}")
    }
  }

  requests
}

fn lease_for(length: Int) -> Text { "lessor LEASE w2 {timestamp(0)} {timestamp(2 * length)}" }

fn new_desk() -> Desk {
  var desk = Desk()
  desk.accept(["lessor UNLEASE w1 2027-01-01T00:00:00Z", lease_for(24)])
  desk
}

// Returns the words of each line in a listing, from all of its pages.
fn rows(edit desk: Desk, request: Str, cursor: Str = "") -> List<List<Text>> {
  var lines =
    desk.ask("{request} {cursor}").lines().map(line => line.words().map(word => Text(word)))
  head = lines.remove(0)
  expect head[..2] == ["OK", "{lines.size}"]
  if head is [_, _, "more", next] { lines + rows(edit desk, request, next) } else { lines }
}

fn number(word: Str) -> Int { word.to_int() else panic("a count isn't a number") }

// Returns each hour's railway, or none if it's disputed.
fn holders(edit desk: Desk) -> List<Text?> {
  var found = List<Text?>()
  for row in rows(edit desk, "lessor TIMELINE w2") {
    expect time.parse(row[1]) == time.parse(timestamp(2 * found.size))
    found.grow_by(number(row[3]), if row[4] == "held" { row[5] } else { none })
  }

  found
}

// Adds up the agreed and disputed hours in the rows that end with this party's share.
fn total(listed: [List<Text>], party: Str) -> (Int, Int) {
  own = listed.map(row => copy row.last_items(3)).filter(share => share[0] == party)
  (own.sum(share => number(share[1])), own.sum(share => number(share[2])))
}

test "every leased hour is counted once, for one railway or as disputed" (steps: List<Step>) {
  var desk = new_desk(), leased = 24
  for request in requests_for(steps) { _ = desk.ask(request) }
  for step in steps {
    if step is :end_lease(at) { leased = at / 2 + 1 }
  }

  hourly = holders(edit desk)
  expect hourly.size == leased
  counted = rows(edit desk, "lessor HOURS 2027-01") + rows(edit desk, "lessor HOURS 2027-02")
  expect total(counted, "lessor") == (0, hourly.count(holder => holder is none))
  for railway in Railway.all {
    expect total(counted, railway.name).0 == hourly.count(holder => holder == railway.name)
  }
}

test "nothing that one railway sends moves an hour from one holder to another" (
  steps: List<Step>,
  tricks: List<Step>,
  cheat: Railway,
) {
  var desk = new_desk()
  honest_count = requests_for(steps).size
  requests = requests_for(steps + tricks)
  for request in requests[..honest_count] { _ = desk.ask(request) }

  before = holders(edit desk)
  for request in requests[honest_count..].filter(line => line.starts_with("{cheat.name} ")) {
    _ = desk.ask(request)
    for hour, holder in holders(edit desk) {
      expect holder is none or before[hour] is none or holder == before[hour]
    }
  }
}

test "a statement never changes, and with its adjustments gives today's hours" (steps: List<Step>) {
  var desk = new_desk(), at_closing = Map<Text, List<List<Text>>>()
  for request in requests_for(steps) {
    _ = desk.ask(request)
    if request.strip_prefix("lessor CLOSE ") is some(month) and not at_closing.has(month) {
      at_closing[month] = rows(edit desk, "lessor HOURS {month}")
    }
  }

  for month, statement in at_closing {
    expect rows(edit desk, "lessor STATEMENT {month}") == statement
    for party in ["lessor", "db", "sbb", "fs", "sncf"] {
      adjustments = rows(edit desk, "{party} ADJUSTMENTS").filter(row => row[2] == month)
      current = rows(edit desk, "{party} HOURS {month}")
      expect total(statement + adjustments, party) == total(current, party)
    }
  }
}

test "the order of reports, and repeats of them, make no difference" (
  steps: List<Step>,
  seed: u32,
) {
  reports = requests_for(steps).filter(line => not line.starts_with("lessor"))
  var jumbled = reports + reports, rng = random.new(seed)
  rng.shuffle(edit jumbled)

  var orderly = new_desk(), messy = new_desk()
  for request in reports { _ = orderly.ask(request) }
  for request in jumbled { _ = messy.ask(request) }
  for query in ["lessor TIMELINE w2", "lessor REPORTS w2"] {
    expect messy.ask(query) == orderly.ask(query)
  }
}

test "every line that a railway is shown names it" (steps: List<Step>) {
  var desk = new_desk()
  for request in requests_for(steps + [Step.close(true)]) { _ = desk.ask(request) }

  for query in [
    "TIMELINE w2", "DISPUTES", "REPORTS w2", "FLAGGED", "HOURS 2027-02", "STATEMENT 2027-01",
    "ADJUSTMENTS",
  ] {
    for row in rows(edit desk, "sbb {query}") { expect row.any(word => word.split(',').has("sbb")) }
  }
}
