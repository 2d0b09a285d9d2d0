// Finds the renewals among a wagon's reports. In a renewal, a railway that has the wagon returns it
// and takes delivery of it again at the same moment.
import ./consent { is_kept, is_renewed, is_turnaround }
import ./names { lessor, Party }
import ./report { Report }

pub fn is_return(report: Report) -> Bool { report.side is :gave and report.receiver == lessor }

fn is_delivery(report: Report) -> Bool { report.side is :received and report.giver == lessor }

// The order that `find_renewals` needs. A moment has its receipts, then its returns, and then its
// other givings.
pub fn search_order(report: Report) -> (Moment, Bool, Bool) {
  (report.time, report.side is :gave, not is_return(report))
}

// Returns the renewals' returns.
pub fn find_renewals(reports: [Report]) -> Set<Report> {
  proved require every i in 0..reports.size {
    every j in 0..i { search_order(reports[j]) <= search_order(reports[i]) }
  }

  claim every report: Report {
    result.has(report) == (reports.has(report) and is_renewed(reports, report))
  }

  deliveries = Set.of(reports.filter(it => is_delivery(it)).map(it => (it.receiver, it.time)))
  prove every giving in reports {
    is_turnaround(reports, giving)
      == (is_return(giving) and deliveries.has((giving.giver, giving.time)))
  }

  var renewals = Set<Report>()
  var held_since = Map<Party, Moment>()  // by each party's own word, and through its renewals
  for at, report in reports {
    invariant every it: Report {
      renewals.has(it) == (reports[..at].has(it) and is_renewed(reports, it))
    }

    invariant every party, since in held_since {
      any i in 0..at {
        reports[i].receiver == party
          and reports[i].time == since
          and still_stands(reports, at, reports[i])
      }
    }

    invariant every i in 0..at {
      if still_stands(reports, at, reports[i]) {
        held_since.get(reports[i].receiver) is some(since) and since <= reports[i].time
      }
    }

    prove if is_turnaround(reports, report) {
      every receipt in reports {
        if receipt.side is :received
            and receipt.receiver == report.giver
            and receipt.time < report.time {
          reports[..at].has(receipt)
            and is_kept(reports, receipt, report.time) == still_stands(reports, at, receipt)
        }
      }
    }

    prove is_renewed(reports, report)
      == (is_turnaround(reports, report)
        and held_since.get(report.giver) is some(since)
        and since < report.time)
    if report.side is :received {
      _ = held_since.get_or_insert(report.receiver, report.time)
    } else if is_return(report)
        and deliveries.has((report.giver, report.time))
        and held_since.get(report.giver) is some(since)
        and since < report.time {
      renewals.add(report)
    } else {
      held_since.swap_remove(report.giver)
    }
  }

  renewals
}

// ## Proofs

// Since this receipt, the first `done` reports only have its author giving the wagon away to get it
// straight back.
spec fn still_stands(reports: [Report], done: Int, receipt: Report) -> Bool {
  receipt.side is :received and every i, other in reports {
    if i < done and other.side is :gave and other.giver == receipt.receiver {
      other.time < receipt.time or (other.time > receipt.time and is_turnaround(reports, other))
    }
  }
}
