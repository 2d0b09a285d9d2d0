// Tells a party's like trips apart, so that the other side's report confirms just the right one.
import ./consent { distance, is_like }
import ./history { History }
import ./report { around, clock_tolerance, gap, is_by_time, nearest, pairing_window, Report }

// Whether two of the history's reports are the two sides of one handover, and confirm each other.
pub fn confirm_each_other(history: History, a: Report, b: Report) -> Bool {
  claim if history.reports.has(a) and history.reports.has(b) {
    result
      == (consent.confirm_each_other(history.reports, a, b)
        or consent.confirm_each_other(history.reports, b, a))
  }

  a.side != b.side
    and a.could_be_same_handover(b)
    and (are_close(a, b)
      or (confirms(history, a, b, history.on_route(b.route()))
        and confirms(history, b, a, history.on_route(a.route()))))
}

// Whether they name different places, but would be the two sides of a handover if no place counted.
pub fn differ_in_place(history: History, a: Report, b: Report) -> Bool {
  a.side != b.side
    and a.place != b.place
    and Report { ..a, place: b.place }.could_be_same_handover(b)
    and (are_close(a, b)
      or (confirms(history, a, b, anywhere(history, b, a.time))
        and confirms(history, b, a, anywhere(history, a, b.time))))
}

fn are_close(a: Report, b: Report) -> Bool { gap(a.time, b.time) <= clock_tolerance }

// The answer confirms the nearest of the trips in `like`, and any within the clocks' tolerance.
// Returns whether the report's is one of those, given that the report itself isn't that close.
fn confirms(history: History, answer: Report, report: Report, like: [Report]) -> Bool {
  spec reports = history.reports
  claim if reports.has(report)
      and not are_close(answer, report)
      and are_like(like, reports, report) {
    result == consent.confirms(reports, answer, report)
  }

  close = around(like, answer.time, clock_tolerance)
  outermost = if report.time < answer.time { close.first() } else { close.last() }
  confirmed = outermost else (nearest(like, answer.time) else return false)
  proof if reports.has(report)
      and not are_close(answer, report)
      and are_like(like, reports, report) {
    prove like.has(confirmed) and is_confirmed(reports, answer, confirmed)

    // This is why one report is enough to try: it lies between this one and any other confirmed.
    prove every other in reports {
      if is_like(other, report) and is_confirmed(reports, answer, other) {
        report.time <= confirmed.time <= other.time or other.time <= confirmed.time <= report.time
      }
    }

    prove every other in reports {
      if is_like(other, report)
          and is_confirmed(reports, answer, other)
          and consent.are_one_trip(reports, other, report) {
        consent.are_one_trip(reports, confirmed, report)
      }
    }
  }

  are_one_trip(history, confirmed, report)
}

// A party's two givings are of different trips if it received the wagon between, and the reverse.
pub fn are_one_trip(history: History, a: Report, b: Report) -> Bool {
  claim if history.reports.has(a) and history.reports.has(b) {
    result == consent.are_one_trip(history.reports, a, b)
  }

  opposites = history.ranks.get((a.author(), a.side.opposite())) else return true
  (a_rank, b_rank) = (history.rank(a), history.rank(b))
  passed = opposites.partition_point(rank => rank <= min(a_rank, b_rank))
  next = opposites.get(passed) else return true
  next >= max(a_rank, b_rank)
}

// Returns the reports around the moment that are like this one, at any place.
fn anywhere(history: History, report: Report, time: Moment) -> List<Report> {
  around(history.reports, time, pairing_window).filter(
    it => it.side == report.side and it.giver == report.giver and it.receiver == report.receiver
  )
}

// ## Proofs

spec fn are_like(like: [Report], reports: [Report], report: Report) -> Bool {
  is_by_time(like) and every other: Report {
    like.has(other) == (reports.has(other) and is_like(other, report))
  }
}

spec fn is_confirmed(reports: [Report], answer: Report, report: Report) -> Bool {
  distance(report, answer.time) <= 7_200_000_000 or consent.is_nearest(reports, report, answer.time)
}
