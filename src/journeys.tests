// Draws journeys that really happened, and compares what the reports give with the truth. Unlike
// the slow model, this knows none of the rules.
import ./custody { Custody }
import ./history { History }
import ./hours { Period }
import ./names { lessor, Party }
import ./report { Report }
import ./review { Review }
import ./samples
import ./timeline

const parties: List<Party> = ["lessor", "db", "sbb", "fs", "obb"]
const stays: List<Duration> = [0m, 5m, 25m, 1h, 3h, 8h, 16h]

type Onward = Int where 1 <= it <= 4
type Stay = Int where 0 <= it < 7

// After its stay, the holder renews its lease, or else passes the wagon to one of the other four.
data Leg { stay: Stay, is_renewal: Bool, onward: Onward }

// These are indexes into `parties`.
data Move { giver: Int, receiver: Int, at: Duration }

// Apart from a renewal, nobody gets the wagon back at the moment that it gave it away. Its reports
// would say that it received it first.
fn moves(legs: [Leg]) -> List<Move> {
  var made: List<Move> = [Move { giver: 0, receiver: 1, at: 0h }], holder = 1, at = 0h
  for leg in legs {
    if leg.is_renewal and holder != 0 {
      at += max(stays[leg.stay], 1m)
      made.push(Move { giver: holder, receiver: 0, at })
      made.push(Move { giver: 0, receiver: holder, at })
    } else {
      receiver = (holder + leg.onward) % parties.size
      at += stays[leg.stay]
      if made.any(move => move.giver == receiver and move.at == at) { at += 1m }
      made.push(Move { giver: holder, receiver, at })
      holder = receiver
    }
  }

  made
}

// Returns the giving and then the receipt.
fn Move.reports(self) -> List<Report> { samples.both(parties[@giver], parties[@receiver], @at) }

// The lease goes on for a day after the last report.
fn hourly(reports: [Report]) -> List<Custody> {
  end = (reports.map(report => report.first_hour()).max() else 0) + 24
  var custodies = List<Custody>()
  for span in timeline.build(History(reports), samples.atlas(), Period { start: 0, end }) {
    custodies.grow_to(span.period.end, span.custody)
  }

  custodies
}

fn holder_at(journey: [Move], hour: Int) -> Party {
  last = journey.last_where(move => move.at <= 1h * hour) else panic("it's delivered at hour 0")
  parties[last.receiver]
}

test "if both sides report every handover exactly, nothing is in doubt" (legs: List<Leg>) {
  journey = moves(legs)
  reports = journey.flat_map(move => move.reports())
  for hour, custody in hourly(reports) {
    holder = holder_at(journey, hour)
    if holder == lessor {
      expect custody is :disputed(:returned, _)
    } else {
      expect (hour, custody) == (hour, :held(holder))
    }
  }

  review = Review(History(reports), samples.atlas(), lessor)
  for report in reports { expect review.status(report) == :paired }
}
