// All the reports about one wagon, in the order that things happened.
import ./consent { is_after, is_renewed, is_turnaround }
import ./names { lessor, Party }
import ./report { Report }

pub type History {
  pub readonly reports: List<Report>,  // with no exact copies
  renewals: Set<Report>,               // the returns that came before a delivery at their moment
}
  claim is_in_order(@reports, @reports)
  claim every report in @reports { @renewals.has(report) == is_renewed(@reports, report) }

// `part` is in the order that `all` of the wagon's reports give it.
pub spec fn is_in_order(all: [Report], part: [Report]) -> Bool {
  every i in 0..part.size {
    every j in 0..i { not is_after(all, part[j], part[i]) }
  }
}

// Ties go by what the reports say, so that their references and order of arrival never matter.
pub fn History.new(filed: [Report]) -> History {
  claim every report: Report { result.reports.has(report) == filed.has(report) }

  var reports = filed.sorted_by(
    it => (it.rank(), not is_return(it), Str(it.giver), Str(it.receiver), Str(it.place))
  )
  reports.dedup()
  renewals = find_renewals(reports)
  if not renewals.is_empty() { reports.sort_by(report => rank_with(renewals, report)) }
  History { reports, renewals }
}

// This is `Report.rank`, except that a renewal's return comes first at its moment.
fn rank_with(renewals: Set<Report>, report: Report) -> Int {
  2 * report.rank() - if is_return(report) and renewals.has(report) { 3 } else { 0 }
}

fn is_return(report: Report) -> Bool { report.side is :gave and report.receiver == lessor }

fn is_delivery(report: Report) -> Bool { report.side is :received and report.giver == lessor }

// The reports are in order of rank, with a moment's returns ahead of its other givings.
fn find_renewals(reports: [Report]) -> Set<Report> {
  deliveries = Set.of(reports.filter(it => is_delivery(it)).map(it => (it.receiver, it.time)))
  var renewals = Set<Report>()
  var held_since = Map<Party, Moment>()  // by each party's own word, and through its renewals
  for report in reports {
    if report.side is :received {
      _ = held_since.get_or_insert(report.receiver, report.time)
    } else if is_return(report)
        and deliveries.has((report.giver, report.time))
        and held_since.get(report.giver) is some(since)
        and since < report.time {
      renewals.add(report)
    } else {
      held_since.swap_remove(report.giver)
    }
  }

  renewals
}
