// What the reports have to say before a railway is charged for an hour. This is only for proofs,
// and on purpose it shares no function or constant with the code that it judges.
import ./names { lessor, Party }
import ./report { Report }

pub spec fn author_of(report: Report) -> Party {
  if report.side is :gave { report.giver } else { report.receiver }
}

pub spec fn has_happened(report: Report, hour: Int) -> Bool {
  report.time.micros() <= hour * 3_600_000_000
}

// The report is of a return, and its author also reports a delivery for that moment.
pub spec fn is_turnaround(reports: [Report], giving: Report) -> Bool {
  giving.side is :gave and giving.receiver == lessor and any other in reports {
    other.side is :received
      and (other.giver, other.receiver, other.time) == (lessor, giving.giver, giving.time)
  }
}

// Between the receipt and the moment, its author only gave the wagon away to get it straight back.
pub spec fn is_kept(reports: [Report], receipt: Report, until: Moment) -> Bool {
  every other in reports {
    if other.side is :gave and other.giver == receipt.receiver and other.time < until {
      other.time < receipt.time or (other.time > receipt.time and is_turnaround(reports, other))
    }
  }
}

// The report is the return in a renewal. Its author's last report before that moment is a receipt,
// which may be the delivery in an earlier renewal.
pub spec fn is_renewed(reports: [Report], giving: Report) -> Bool {
  opaque

  is_turnaround(reports, giving) and any receipt in reports {
    receipt.side is :received
      and receipt.receiver == giving.giver
      and receipt.time < giving.time
      and is_kept(reports, receipt, giving.time)
  }
}

// A moment's renewed returns come first, then its receipts, and then its other givings.
pub spec fn turn(reports: [Report], report: Report) -> Int {
  if report.side is :received { 1 } else if is_renewed(reports, report) { 0 } else { 2 }
}

pub spec fn is_after(reports: [Report], a: Report, b: Report) -> Bool {
  a.time > b.time or (a.time == b.time and turn(reports, a) > turn(reports, b))
}

// The report is the latest of its author's, when the hour begins.
pub spec fn is_last_word(reports: [Report], hour: Int, report: Report) -> Bool {
  reports.has(report) and has_happened(report, hour) and every other in reports {
    not (author_of(other) == author_of(report)
      and has_happened(other, hour)
      and is_after(reports, other, report))
  }
}

// This goes by the two reports alone, and doesn't tell trips apart.
pub spec fn could_be_two_sides(gave: Report, received: Report) -> Bool {
  gave.side is :gave
    and received.side is :received
    and gave.giver == received.giver
    and gave.receiver == received.receiver
    and gave.place == received.place
    and -24h <= gave.time - received.time <= 24h
}

pub spec fn is_like(a: Report, b: Report) -> Bool {
  (a.side, a.giver, a.receiver, a.place) == (b.side, b.giver, b.receiver, b.place)
}

// Their author reported no receipt between two givings, or no giving between two receipts.
pub spec fn are_one_trip(reports: [Report], a: Report, b: Report) -> Bool {
  every other in reports {
    if author_of(other) == author_of(a) and other.side != a.side {
      not (is_after(reports, other, a) and is_after(reports, b, other))
        and not (is_after(reports, other, b) and is_after(reports, a, other))
    }
  }
}

pub spec fn distance(report: Report, time: Moment) -> Int {
  (report.time.micros() - time.micros()).abs()
}

// No report like this one is nearer to the moment, or as near and earlier.
pub spec fn is_nearest(reports: [Report], report: Report, time: Moment) -> Bool {
  every other in reports {
    if is_like(other, report) {
      distance(report, time) < distance(other, time)
        or (distance(report, time) == distance(other, time) and report.time <= other.time)
    }
  }
}

// The report's trip is the nearest to the other side's answer, or is within 2 hours of that answer.
pub spec fn confirms(reports: [Report], answer: Report, report: Report) -> Bool {
  opaque

  any other in reports {
    is_like(other, report)
      and are_one_trip(reports, other, report)
      and (distance(other, answer.time) <= 7_200_000_000 or is_nearest(reports, other, answer.time))
  }
}

pub spec fn confirm_each_other(reports: [Report], gave: Report, received: Report) -> Bool {
  could_be_two_sides(gave, received)
    and confirms(reports, gave, received)
    and confirms(reports, received, gave)
}

// A third party's receipt came clearly before this side's report, or its giving not clearly after.
pub spec fn fits(third: Report, side: Report) -> Bool {
  if third.side is :received { side.time - third.time > 2h } else { third.time - side.time <= 2h }
}

pub spec fn stand_by(reports: [Report], hour: Int, gave: Report, received: Report) -> Bool {
  confirm_each_other(reports, gave, received)
    and is_last_word(reports, hour, gave)
    and is_last_word(reports, hour, received)
    and every other in reports {
      if is_last_word(reports, hour, other) and other != gave and other != received {
        author_of(other) != gave.giver
          and author_of(other) != gave.receiver
          and fits(other, gave)
          and fits(other, received)
      }
    }
}

// The railway's last word is that it received the wagon, another party's is that it gave the wagon
// to the railway, and nobody else's contradicts them.
pub spec fn may_charge(reports: [Report], hour: Int, railway: Party) -> Bool {
  any received in reports {
    received.receiver == railway and any gave in reports { stand_by(reports, hour, gave, received) }
  }
}

pub spec fn differ_only_by(party: Party, before: [Report], after: [Report]) -> Bool {
  (every report in before { author_of(report) == party or after.has(report) })
    and every report in after { author_of(report) == party or before.has(report) }
}

// The order of a party's reports goes by its own reports alone.
pub proof fn same_reports_take_same_turns(a: [Report], b: [Report], party: Party) {
  require every report in a { author_of(report) != party or b.has(report) }
  require every report in b { author_of(report) != party or a.has(report) }

  claim every report: Report {
    if author_of(report) == party { turn(a, report) == turn(b, report) }
  }

  prove every receipt: Report {
    every until: Moment {
      if receipt.receiver == party { is_kept(a, receipt, until) == is_kept(b, receipt, until) }
    }
  }
}

// **One word alone.** Whatever one party adds, corrects or withdraws, an hour that could be charged
// to one railway can't then be charged to a different one.
pub proof fn one_party_never_shifts_an_hour(
  party: Party,
  before: [Report],
  after: [Report],
  hour: Int,
  from: Party,
  to: Party,
) {
  require differ_only_by(party, before, after)
  require may_charge(before, hour, from), may_charge(after, hour, to)

  claim from == to

  prove every first: (Report, Report) {
    every second: (Report, Report) {
      if stand_by(before, hour, first.0, first.1) and stand_by(after, hour, second.0, second.1) {
        first.1.receiver == second.1.receiver
      }
    }
  } by {
    if second.1.receiver != party {
      same_receiver(party, before, after, hour, first, second)
    } else if first.1.receiver != party {
      same_receiver(party, after, before, hour, second, first)
    }
  }
}

// The second receiver's last word is the same in both lists, and so is that of at least one side of
// the first handover. Each would have to come clearly before the other.
proof fn same_receiver(
  party: Party,
  a: [Report],
  b: [Report],
  hour: Int,
  first: (Report, Report),
  second: (Report, Report),
) {
  require differ_only_by(party, a, b), second.1.receiver != party
  require stand_by(a, hour, first.0, first.1), stand_by(b, hour, second.0, second.1)

  claim first.1.receiver == second.1.receiver

  last_word_stays(party, b, a, hour, second.1)
  if first.0.giver != party { last_word_stays(party, a, b, hour, first.0) }
  if first.1.receiver != party { last_word_stays(party, a, b, hour, first.1) }
}

proof fn last_word_stays(party: Party, a: [Report], b: [Report], hour: Int, report: Report) {
  require differ_only_by(party, a, b), author_of(report) != party, is_last_word(a, hour, report)

  claim is_last_word(b, hour, report)

  same_reports_take_same_turns(a, b, author_of(report))
}
