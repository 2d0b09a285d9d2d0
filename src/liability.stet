// Exactly when a railway owes for an hour. Like consent.stet, this is only for proofs. All that it
// shares with the code is `is_within_reach`, which compares a distance with a time.
import ./consent { author_of, confirms, has_happened, is_after, stand_by, turn }
import ./custody { Custody }
import ./geography { Atlas }
import ./names { lessor, Party }
import ./report { Report }

// The receiver says that it gave the wagon away.
pub spec fn is_departure(report: Report, receipt: Report) -> Bool {
  report.side is :gave and report.giver == receipt.receiver
}

// The report has someone else handing the wagon over, and isn't a repeat of the receipt's handover.
pub spec fn is_elsewhere(report: Report, receipt: Report) -> Bool {
  report.giver != receipt.receiver
    and not (report.giver == receipt.giver
      and report.receiver == receipt.receiver
      and report.place == receipt.place
      and -24h <= report.time - receipt.time <= 24h)
}

// The departure came first, allowing 2 hours for another party's clock.
pub spec fn explains(all: [Report], departure: Report, report: Report) -> Bool {
  departure.time - report.time <= 2h
    and not (author_of(report) == departure.giver and is_after(all, departure, report))
}

pub spec fn is_reachable(atlas: Atlas, receipt: Report, departure: Report) -> Bool {
  atlas.row(receipt.place) is some(from)
    and atlas.row(departure.place) is some(to)
    and geography.is_within_reach(from, to, departure.time - receipt.time)
}

// No link is missing: wherever else the wagon turns up later, the receiver had given it away.
pub spec fn is_linked(all: [Report], later: [Report], receipt: Report) -> Bool {
  every report in later {
    if is_elsewhere(report, receipt) {
      any departure in later {
        is_departure(departure, receipt) and explains(all, departure, report)
      }
    }
  }
}

// The journey is possible: any departure that's out of reach isn't the receiver's first.
pub spec fn is_possible(all: [Report], later: [Report], atlas: Atlas, receipt: Report) -> Bool {
  every report in later {
    if is_departure(report, receipt) and not is_reachable(atlas, receipt, report) {
      any other in later {
        is_departure(other, receipt) and is_after(all, report, other)
      }
    }
  }
}

pub spec fn joins_up(all: [Report], later: [Report], atlas: Atlas, receipt: Report) -> Bool {
  is_linked(all, later, receipt) and is_possible(all, later, atlas, receipt)
}

pub spec fn still_to_come(reports: [Report], hour: Int) -> [Report] {
  reports.filter(report => not has_happened(report, hour))
}

// Both sides stand by the railway's receipt, and its stay joins up with what's reported next.
pub spec fn owes(reports: [Report], atlas: Atlas, hour: Int, railway: Party) -> Bool {
  opaque

  railway != lessor and any received in reports {
    received.receiver == railway
      and joins_up(reports, still_to_come(reports, hour), atlas, received)
      and any gave in reports { stand_by(reports, hour, gave, received) }
  }
}

// The hour is held by the railway that owes for it, and is disputed only if none does.
pub spec fn is_right(reports: [Report], atlas: Atlas, hour: Int, custody: Custody) -> Bool {
  opaque

  custody is :held(_) | :disputed(_, _) and every railway: Party {
    (custody == :held(railway)) == owes(reports, atlas, hour, railway)
  }
}

// ## Lemmas

pub spec fn are_same_reports(a: [Report], b: [Report]) -> Bool {
  (every report in a { b.has(report) }) and every report in b { a.has(report) }
}

pub proof fn order_joins_nothing(
  all: [Report],
  a: [Report],
  b: [Report],
  atlas: Atlas,
  receipt: Report,
) {
  require are_same_reports(a, b)

  claim joins_up(all, a, atlas, receipt) == joins_up(all, b, atlas, receipt)
}

proof fn same_reports_have_same_order(a: [Report], b: [Report]) {
  require are_same_reports(a, b)

  claim every report: Report { turn(a, report) == turn(b, report) } by {
    consent.same_reports_take_same_turns(a, b, author_of(report))
  }
}

proof fn confirms_alike(a: [Report], b: [Report], answer: Report, report: Report) {
  require are_same_reports(a, b), confirms(a, answer, report)

  claim confirms(b, answer, report)

  same_reports_have_same_order(a, b)
}

// The atlases agree on each place that the reports name.
pub spec fn are_placed_alike(reports: [Report], a: Atlas, b: Atlas) -> Bool {
  every report in reports { identical(a.row(report.place), b.row(report.place)) }
}

// Who owes for an hour doesn't depend on the reports' order or repeats, or on other places.
pub proof fn owes_alike(
  a: [Report],
  b: [Report],
  a_atlas: Atlas,
  b_atlas: Atlas,
  hour: Int,
  railway: Party,
) {
  require are_same_reports(a, b), are_placed_alike(a, a_atlas, b_atlas)

  claim if owes(a, a_atlas, hour, railway) { owes(b, b_atlas, hour, railway) }

  same_reports_have_same_order(a, b)
  (a_later, b_later) = (still_to_come(a, hour), still_to_come(b, hour))
  prove every receipt in a {
    if joins_up(a, a_later, a_atlas, receipt) { joins_up(b, b_later, b_atlas, receipt) }
  } by {
    prove are_same_reports(a_later, b_later)
    order_joins_nothing(b, a_later, b_later, b_atlas, receipt)
  }

  prove every received in a {
    every gave in a {
      if stand_by(a, hour, gave, received) { stand_by(b, hour, gave, received) }
    }
  } by {
    confirms_alike(a, b, gave, received)
    confirms_alike(a, b, received, gave)
  }
}

pub proof fn stays_right(
  a: [Report],
  b: [Report],
  a_atlas: Atlas,
  b_atlas: Atlas,
  hour: Int,
  custody: Custody,
) {
  require are_same_reports(a, b), are_placed_alike(a, a_atlas, b_atlas)
  require is_right(a, a_atlas, hour, custody)

  claim is_right(b, b_atlas, hour, custody)

  prove every railway: Party {
    owes(a, a_atlas, hour, railway) == owes(b, b_atlas, hour, railway)
  } by {
    owes_alike(a, b, a_atlas, b_atlas, hour, railway)
    owes_alike(b, a, b_atlas, a_atlas, hour, railway)
  }
}
