import random
import ./hours { Period }
import ./names { Place }
import ./report { Side }
import ./samples { both, gave, received }
import ./timeline

fn statuses(reports: List<Report>) -> List<Status> {
  review = Review(History(reports), samples.atlas(), lessor)
  reports.map(report => review.status(report))
}

test "a report pairs with the other side's, if that's within a day and at the same place" {
  giving = gave("db", "sbb", 30h)
  expect statuses([giving]) == [:unpaired]
  expect statuses([giving, received("db", "sbb", each(28h, 32h))]) == [:paired, :paired]
  expect statuses([giving, received("db", "sbb", each(6h, 54h))]) == [:times_differ, :times_differ]
  expect statuses([giving, received("db", "sbb", 5h)]) == [:unpaired, :unpaired]
  expect statuses([giving, received("db", "sbb", 30h, "chiasso")]) == [:unpaired, :unpaired]
}

test "one report doesn't pair with two trips, but it does with exact copies" {
  expect statuses(both("db", "sbb", 10h) + [gave("db", "sbb", 18h)])
    == [:paired, :paired, :unpaired]
  expect statuses(both("db", "sbb", 10h) + [gave("db", "sbb", 10h)]) == [:paired, :paired, :paired]
  expect statuses([gave("db", "sbb", 9h), received("db", "sbb", 10h), gave("db", "sbb", 11h)])
    == [:paired, :paired, :unpaired]
}

test "a handover that both sides repeat at another time is flagged, but exact copies aren't" {
  first = both("db", "sbb", 10h)
  expect statuses(first + both("db", "sbb", 30h)).all(status => status is :missing_link)
  expect statuses(first + first).all(status => status is :paired)
}

test "an impossible journey is flagged even if it's within one hour" {
  expect statuses(both("db", "sbb", 10m, "hamburg") + both("sbb", "fs", 20m, "chiasso"))
    == [:paired, :impossible_journey, :impossible_journey, :paired]
}

test "an impossible journey comes before times that differ" {
  arrival = [gave("db", "sbb", 5h, "hamburg"), received("db", "sbb", 10h, "hamburg")]
  expect statuses(arrival + both("sbb", "fs", 11h))
    == [:times_differ, :impossible_journey, :impossible_journey, :paired]
}

test "of two departures at one moment, either can make the arrival's journey impossible" {
  (near, far) = each((Party("sbb"), Party("fs")), (Party("fs"), Party("sbb")))
  reports = [received("lessor", "db", 0h), gave("db", near, 2h), gave("db", far, 2h, "hamburg")]
  expect statuses(reports).all(status => status is :impossible_journey)
}

// ## Generated reports

type Who = Int where 0 <= it < 4
type Town = Int where 0 <= it < 2
type OneOfThree = Int where 0 <= it < 3

const parties: List<Party> = ["lessor", "db", "sbb", "fs"]
const towns: List<Place> = ["basel", "hamburg"]

data Word { side: Side, from: Who, to: Who, town: Town, at: OneOfThree }

fn named(words: [Word], names: [Party], places: [Place]) -> List<Report> {
  words.filter(word => word.from != word.to).map(word => Report {
    side: word.side,
    giver: names[word.from],
    receiver: names[word.to],
    place: places[word.town],
    time: Moment.epoch() + 3h * word.at,
  })
}

// Whether a party gives the wagon to another and gets it from them at one moment, as in a renewal.
fn has_round_trip(words: [Word]) -> Bool {
  words.any(a => words.any(b => a.side != b.side and (a.from, a.to, a.at) == (b.to, b.from, b.at)))
}

test "no status depends on what the parties and places are called" (words: List<Word>, seed: u32) {
  var names = copy parties, places = copy towns, rng = random.new(seed)

  // Only a renewal depends on who the lessor is.
  rng.shuffle(edit names[Int(has_round_trip(words))..])
  rng.shuffle(edit places)
  expect statuses(named(words, names, places)) == statuses(named(words, parties, towns))
}

// Which of the three other railways gets the wagon next, and how soon.
data Leg { onward: OneOfThree, wait: OneOfThree }

// Returns both sides' reports of each handover, after the wagon's delivery to db.
fn travels(legs: [Leg]) -> List<List<Report>> {
  railways: List<Party> = ["db", "sbb", "fs", "sncf"]
  var handovers: List<List<Report>> = [both("lessor", "db", 0h)], holder = 0, at = 0h
  for leg in legs {
    next = (holder + 1 + leg.onward) % railways.size
    at += [5m, 25m, 5h][leg.wait]
    handovers.push(both(railways[holder], railways[next], at))
    holder = next
  }

  handovers
}

fn is_noticed(handovers: [List<Report>]) -> Bool {
  reports = handovers.flat_map(it => it)
  spans = timeline.build(History(reports), samples.atlas(), Period { start: 0, end: 100_000 })
  spans.any(span => span.custody is :disputed(_, _))
    or statuses(reports).any(status => status is not :paired)
}

test "a whole journey raises no doubt, but leaving out any link does" (legs: List<Leg>) {
  handovers = travels(legs)
  expect not is_noticed(handovers)
  for lost in 1..legs.size {
    expect (lost, is_noticed(handovers[..lost] + handovers[lost + 1..])) == (lost, true)
  }
}

const clock_errors: List<Duration> = [1s, 2h, 2h + 1us, 5h, 24h, 24h + 1us]

test "a time that's over 2 hours out is flagged at its own handover" (legs: List<Leg>, pick: u16) {
  right = travels(legs).flat_map(it => it)
  wrong = pick % right.size
  other_side = wrong ^ 1
  for error in clock_errors + clock_errors.map(it => -it) {
    var reports = copy right
    reports[wrong].time += error
    is_far_out = error > 2h or error < -2h
    for at, status in statuses(reports) {
      // A wrong report that's an exact copy of another is taken for that one.
      if is_far_out and (at == other_side or not right.has(reports[at])) {
        expect status is not :paired
      } else {
        expect status is not :times_differ
      }
    }
  }
}
