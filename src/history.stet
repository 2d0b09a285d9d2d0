// All the reports about one wagon, in the order that things happened.
import ./consent { author_of, is_after, turn }
import ./names { Party }
import ./renewal { find_renewals, is_return, search_order }
import ./report { is_by_time, Report, Route, Side }

// The order of the reports for one moment. A wagon that a party both received and gave then has
// passed through it, so receipts come first. Only a renewal's return comes before those.
type Turn = renewed_return | receipt | giving

// A report's place in the order that things happened. Reports that tie have the same rank.
pub data Rank { time: Moment, turn: Int }  // `turn` is a Turn's position.

Rank is Ordered

pub type History {
  pub readonly reports: List<Report>,  // with no exact copies
  renewals: Set<Report>,               // the returns that came before a delivery at their moment

  // These two are for telling trips apart, and each of their lists is in order. `ranks` has those
  // of each party's givings, and of its receipts.
  pub readonly by_route: Map<Route, List<Report>>,
  pub readonly ranks: Map<(Party, Side), List<Rank>>,
}
  claim is_in_order(@reports) and are_renewals(@renewals, @reports)
  claim are_routes(@by_route, @reports) and are_ranks(@ranks, @reports)

// Ties go by what the reports say, so that their references and order of arrival never matter.
pub fn History.new(take reports: List<Report>) -> History {
  claim every report: Report { result.reports.has(report) == (old reports).has(report) }

  // Ranks depend on the renewals, so those have to be found first, in an order of their own.
  reports.sort_by(it => (search_order(it), Str(it.giver), Str(it.receiver), Str(it.place)))
  reports.dedup()
  renewals = find_renewals(reports)
  spec by_time = reports
  if not renewals.is_empty() { reports.sort_by(report => rank_with(renewals, report)) }
  prove every report: Report { turn(reports, report) == turn(by_time, report) } by {
    consent.same_reports_take_same_turns(reports, by_time, author_of(report))
  }

  prove are_renewals(renewals, reports)
  prove every report in reports { rank_with(renewals, report) == rank_in(reports, report) }
  prove every i in 0..reports.size {
    every j in 0..i { rank_in(reports, reports[j]) <= rank_in(reports, reports[i]) }
  }

  prove is_in_order(reports)
  by_route = group_by_route(reports)
  ranks = ranks_by_side(reports, renewals)
  History { reports, renewals, by_route, ranks }
}

fn group_by_route(reports: [Report]) -> Map<Route, List<Report>> {
  claim if is_by_time(reports) { are_routes(result, reports) }

  reports.group_by(report => report.route())
}

fn ranks_by_side(reports: [Report], renewals: Set<Report>) -> Map<(Party, Side), List<Rank>> {
  proved require is_in_order(reports) and are_renewals(renewals, reports)

  claim are_ranks(result, reports)

  var ranks = Map<(Party, Side), List<Rank>>()
  for at, report in reports {
    invariant every key, listed in ranks {
      every rank in listed {
        any i in 0..at {
          side_of(reports[i]) == key and rank_in(reports, reports[i]) == rank
        }
      }
    }

    invariant every i in 0..at {
      ranks.get(side_of(reports[i])) is some(listed) and listed.has(rank_in(reports, reports[i]))
    }

    invariant every _, listed in ranks { listed.is_sorted() }

    ranks.get_or_insert((report.author(), report.side), []).push(rank_with(renewals, report))
  }

  ranks
}

pub fn History.rank(self, report: Report) -> Rank {
  claim if @reports.has(report) { result == rank_in(@reports, report) }

  rank_with(@renewals, report)
}

fn rank_with(renewals: Set<Report>, report: Report) -> Rank {
  turn_taken: Turn = match report.side {
    :received => :receipt
    :gave if is_return(report) and renewals.has(report) => :renewed_return
    :gave => :giving
  }

  Rank { time: report.time, turn: Int(turn_taken) }
}

pub fn History.on_route(self, route: Route) -> [Report] {
  claim is_by_time(result) and every report: Report {
    result.has(report) == (@reports.has(report) and report.route() == route)
  }

  @by_route.get(route) else []
}

// ## Proofs

pub spec fn rank_in(reports: [Report], report: Report) -> Rank {
  Rank { time: report.time, turn: turn(reports, report) }
}

pub spec fn is_in_order(reports: [Report]) -> Bool {
  every i in 0..reports.size {
    every j in 0..i { not is_after(reports, reports[j], reports[i]) }
  }
}

spec fn are_renewals(renewals: Set<Report>, reports: [Report]) -> Bool {
  every report in reports {
    (is_return(report) and renewals.has(report)) == (turn(reports, report) == 0)
  }
}

spec fn are_routes(by_route: Map<Route, List<Report>>, reports: [Report]) -> Bool {
  opaque

  (every report in reports {
    by_route.get(report.route()) is some(like) and like.has(report)
  })
    and every route, like in by_route {
      is_by_time(like) and every report in like { reports.has(report) and report.route() == route }
    }
}

spec fn side_of(report: Report) -> (Party, Side) { (author_of(report), report.side) }

spec fn are_ranks(ranks: Map<(Party, Side), List<Rank>>, reports: [Report]) -> Bool {
  opaque

  (every report in reports {
    ranks.get(side_of(report)) is some(listed) and listed.has(rank_in(reports, report))
  })
    and every key, listed in ranks {
      listed.is_sorted() and every rank in listed {
        any report in reports { side_of(report) == key and rank_in(reports, report) == rank }
      }
    }
}
