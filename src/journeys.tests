// Draws journeys that really happened, and compares what the reports give with the truth. Unlike
// the slow model, this knows none of the rules.
import ./custody { Custody, dispute }
import ./history { History }
import ./hours { Period }
import ./names { lessor, Party }
import ./report { Report }
import ./review { Review }
import ./samples
import ./timeline

const parties: List<Party> = ["lessor", "db", "sbb", "fs", "obb"]
const stays: List<Duration> = [0m, 5m, 25m, 1h, 3h, 8h, 16h]

type Onward = Int where 1 <= it <= 4
type Stay = Int where 0 <= it < 7

// After its stay, the holder renews its lease, or else passes the wagon to one of the other four.
data Leg { stay: Stay, is_renewal: Bool, onward: Onward }

// These are indexes into `parties`.
data Move { giver: Int, receiver: Int, at: Duration }

// Apart from a renewal, nobody gets the wagon back at the moment that it gave it away. Its reports
// would say that it received it first.
fn moves(legs: [Leg]) -> List<Move> {
  var made: List<Move> = [Move { giver: 0, receiver: 1, at: 0h }], holder = 1, at = 0h
  for leg in legs {
    if leg.is_renewal and holder != 0 {
      at += max(stays[leg.stay], 1m)
      made.push(Move { giver: holder, receiver: 0, at })
      made.push(Move { giver: 0, receiver: holder, at })
    } else {
      receiver = (holder + leg.onward) % parties.size
      at += stays[leg.stay]
      if made.any(move => move.giver == receiver and move.at == at) { at += 1m }
      made.push(Move { giver: holder, receiver, at })
      holder = receiver
    }
  }

  made
}

// Returns the giving and then the receipt.
fn Move.reports(self) -> List<Report> { samples.both(parties[@giver], parties[@receiver], @at) }

// The lease goes on for a day after the last report.
fn hourly(reports: [Report]) -> List<Custody> {
  end = (reports.map(report => report.first_hour()).max() else 0) + 24
  var custodies = List<Custody>()
  for span in timeline.build(History(reports), samples.atlas(), Period { start: 0, end }) {
    custodies.grow_to(span.period.end, span.custody)
  }

  custodies
}

// Returns the index of the last move before the hour began.
fn move_at(journey: [Move], hour: Int) -> Int {
  journey.find_last_where(move => move.at <= 1h * hour) else panic("it's delivered at hour 0")
}

test "if both sides report every handover exactly, nothing is in doubt" (legs: List<Leg>) {
  journey = moves(legs)
  reports = journey.flat_map(move => move.reports())
  for hour, custody in hourly(reports) {
    holder = parties[journey[move_at(journey, hour)].receiver]
    if holder == lessor {
      expect custody is :disputed(:returned, _)
    } else {
      expect (hour, custody) == (hour, :held(holder))
    }
  }

  review = Review(History(reports), samples.atlas(), lessor)
  for report in reports { expect review.status(report) == :paired }
}

// ## Missing reports

// Each stay is over 2 hours, so that the trips can be told apart. Many of them go back and forth.
fn unhurried_moves(legs: [Leg]) -> List<Move> {
  moves(legs.map(leg => Leg { ..leg, stay: 4 + leg.stay % 3, onward: 1 + leg.onward % 2 * 3 }))
}

test "while one party's reports are late, nobody holds an hour on one side's word" (
  legs: [Leg; 6],
  late: Onward,
) {
  journey = unhurried_moves(legs)
  for silent_from in 0..journey.size {
    filed = journey[..silent_from].flat_map(move => move.reports())
      + journey[silent_from..]
        .flat_map(move => move.reports())
        .filter(report => report.author() != parties[late])
    for hour, custody in hourly(filed) {
      :held(railway) = custody else continue
      move = journey[move_at(journey, hour)]
      expect (hour, railway) == (hour, parties[move.receiver])
      expect move.reports().all(report => filed.has(report))
    }
  }
}

test "the hours after a lost report are unconfirmed, between its two sides" (legs: [Leg; 6]) {
  journey = unhurried_moves(legs)
  reports = journey.flat_map(move => move.reports())
  for index, lost in reports {
    for hour, custody in hourly(reports.filter(report => report != lost)) {
      if move_at(journey, hour) != index / 2 { continue }
      expect (hour, custody) == (hour, dispute(:unconfirmed, [lost.giver, lost.receiver]))
    }
  }
}

// ## Clocks

// How far each party's clock is ahead, in steps of 10 minutes.
type Lead = Int where 0 <= it <= 12
type Clocks = [Lead; 5]

// Returns the giving and then the receipt, each by its author's clock.
fn Move.reports_by(self, clocks: Clocks) -> List<Report> {
  (giver, receiver) = (parties[@giver], parties[@receiver])
  [
    samples.gave(giver, receiver, @at + 10m * clocks[@giver]),
    samples.received(giver, receiver, @at + 10m * clocks[@receiver]),
  ]
}

// No stay is over 25 minutes, so the wagon often makes the same trip twice within 2 hours.
fn hurried_moves(legs: [Leg]) -> List<Move> {
  moves(legs.map(leg => Leg { ..leg, stay: leg.stay % 3 }))
}

test "if only one side reports the last handover, just its two sides dispute it" (
  legs: [Leg; 8],
  clocks: Clocks,
) {
  for journey in [moves(legs), hurried_moves(legs)] {
    for count, last in journey {
      earlier = journey[..count].flat_map(move => move.reports_by(clocks))
      for lone in last.reports_by(clocks) {
        expect hourly(earlier + [lone]).last() is some(:disputed(_, involved))
          and involved == [lone.giver, lone.receiver].sorted()
      }
    }
  }
}

test "no hour is unconfirmed if both sides report every handover" (legs: [Leg; 8], clocks: Clocks) {
  for journey in [moves(legs), hurried_moves(legs)] {
    for hour, custody in hourly(journey.flat_map(move => move.reports_by(clocks))) {
      expect (hour, custody) is not (_, :disputed(:unconfirmed, _))
    }
  }
}

test "if the last handover's sides name different places, that's what they dispute" (
  legs: [Leg; 8],
  clocks: Clocks,
) {
  for journey in [moves(legs), hurried_moves(legs)] {
    for count in 1..=journey.size {
      var reports = journey[..count].flat_map(move => move.reports_by(clocks))
      receipt = reports.pop() else panic("each move has two reports")
      reports.push(Report { ..receipt, place: "chiasso" })
      expect hourly(reports).last() == dispute(:places_differ, [receipt.giver, receipt.receiver])
    }
  }
}
