// All the reports about one wagon, in the order that things happened, and which trips they confirm.
import ./consent {
  author_of, distance, is_after, is_kept, is_like, is_renewed, is_turnaround, turn,
}
import ./names { lessor, Party }
import ./report {
  around, clock_tolerance, gap, is_by_time, nearest, pairing_window, Report, Route, Side,
}

// The order of the reports for one moment. A wagon that a party both received and gave then has
// passed through it, so receipts come first. Only a renewal's return comes before those.
type Turn = renewed_return | receipt | giving

// A report's place in the order that things happened. Reports that tie have the same rank.
pub data Rank { time: Moment, turn: Int }  // `turn` is a Turn's position.

Rank is Ordered

pub type History {
  pub readonly reports: List<Report>,  // with no exact copies
  renewals: Set<Report>,               // the returns that came before a delivery at their moment

  // Each group is in order.
  pub readonly by_route: Map<Route, List<Report>>,
  ranks: Map<(Party, Side), List<Rank>>,  // of each party's givings, and of its receipts
}
  claim is_in_order(@reports) and are_renewals(@renewals, @reports)
  claim are_routes(@by_route, @reports) and are_ranks(@ranks, @reports)

// Ties go by what the reports say, so that their references and order of arrival never matter.
pub fn History.new(take reports: List<Report>) -> History {
  claim every report: Report { result.reports.has(report) == (old reports).has(report) }

  // Renewals aren't known yet, so this is the order that `find_renewals` needs.
  reports.sort_by(it => (search_order(it), Str(it.giver), Str(it.receiver), Str(it.place)))
  reports.dedup()
  renewals = find_renewals(reports)
  spec by_time = reports
  if not renewals.is_empty() { reports.sort_by(report => rank_with(renewals, report)) }
  prove every report: Report { turn(reports, report) == turn(by_time, report) } by {
    consent.same_reports_take_same_turns(reports, by_time, author_of(report))
  }

  prove are_renewals(renewals, reports)
  prove every report in reports { rank_with(renewals, report) == rank_in(reports, report) }
  prove every i in 0..reports.size {
    every j in 0..i { rank_in(reports, reports[j]) <= rank_in(reports, reports[i]) }
  }

  prove is_in_order(reports)
  by_route = group_by_route(reports)
  ranks = ranks_by_side(reports, renewals)
  History { reports, renewals, by_route, ranks }
}

fn group_by_route(reports: [Report]) -> Map<Route, List<Report>> {
  claim if is_by_time(reports) { are_routes(result, reports) }

  reports.group_by(report => report.route())
}

fn ranks_by_side(reports: [Report], renewals: Set<Report>) -> Map<(Party, Side), List<Rank>> {
  proved require is_in_order(reports) and are_renewals(renewals, reports)

  claim are_ranks(result, reports)

  var ranks = Map<(Party, Side), List<Rank>>()
  for at, report in reports {
    invariant every key, listed in ranks {
      every rank in listed {
        any i in 0..at {
          side_of(reports[i]) == key and rank_in(reports, reports[i]) == rank
        }
      }
    }

    invariant every i in 0..at {
      ranks.get(side_of(reports[i])) is some(listed) and listed.has(rank_in(reports, reports[i]))
    }

    invariant every _, listed in ranks { listed.is_sorted() }

    ranks.get_or_insert((report.author(), report.side), []).push(rank_with(renewals, report))
  }

  ranks
}

pub fn History.rank(self, report: Report) -> Rank {
  claim if @reports.has(report) { result == rank_in(@reports, report) }

  rank_with(@renewals, report)
}

fn rank_with(renewals: Set<Report>, report: Report) -> Rank {
  turn_taken: Turn = match report.side {
    :received => :receipt
    :gave if is_return(report) and renewals.has(report) => :renewed_return
    :gave => :giving
  }

  Rank { time: report.time, turn: Int(turn_taken) }
}

// ## Renewals

fn is_return(report: Report) -> Bool { report.side is :gave and report.receiver == lessor }

fn search_order(report: Report) -> (Moment, Bool, Bool) {
  (report.time, report.side is :gave, not is_return(report))
}

fn is_delivery(report: Report) -> Bool { report.side is :received and report.giver == lessor }

// The reports are in order of time. A moment has its receipts, then its returns, and then its other
// givings.
fn find_renewals(reports: [Report]) -> Set<Report> {
  proved require every i in 0..reports.size {
    every j in 0..i { search_order(reports[j]) <= search_order(reports[i]) }
  }

  claim every report: Report {
    result.has(report) == (reports.has(report) and is_renewed(reports, report))
  }

  deliveries = Set.of(reports.filter(it => is_delivery(it)).map(it => (it.receiver, it.time)))
  prove every giving in reports {
    is_turnaround(reports, giving)
      == (is_return(giving) and deliveries.has((giving.giver, giving.time)))
  }

  var renewals = Set<Report>()
  var held_since = Map<Party, Moment>()  // by each party's own word, and through its renewals
  for at, report in reports {
    invariant every it: Report {
      renewals.has(it) == (reports[..at].has(it) and is_renewed(reports, it))
    }

    invariant every party, since in held_since {
      any i in 0..at {
        reports[i].receiver == party
          and reports[i].time == since
          and still_stands(reports, at, reports[i])
      }
    }

    invariant every i in 0..at {
      if still_stands(reports, at, reports[i]) {
        held_since.get(reports[i].receiver) is some(since) and since <= reports[i].time
      }
    }

    prove if is_turnaround(reports, report) {
      every receipt in reports {
        if receipt.side is :received
            and receipt.receiver == report.giver
            and receipt.time < report.time {
          reports[..at].has(receipt)
            and is_kept(reports, receipt, report.time) == still_stands(reports, at, receipt)
        }
      }
    }

    prove is_renewed(reports, report)
      == (is_turnaround(reports, report)
        and held_since.get(report.giver) is some(since)
        and since < report.time)
    if report.side is :received {
      _ = held_since.get_or_insert(report.receiver, report.time)
    } else if is_return(report)
        and deliveries.has((report.giver, report.time))
        and held_since.get(report.giver) is some(since)
        and since < report.time {
      renewals.add(report)
    } else {
      held_since.swap_remove(report.giver)
    }
  }

  renewals
}

// ## Trips

// Whether two of the history's reports are the two sides of one handover, and confirm each other.
pub fn History.confirm_each_other(self, a: Report, b: Report) -> Bool {
  claim if @reports.has(a) and @reports.has(b) {
    result
      == (consent.confirm_each_other(@reports, a, b) or consent.confirm_each_other(@reports, b, a))
  }

  a.side != b.side
    and a.could_be_same_handover(b)
    and (are_close(a, b)
      or (@confirms(a, b, @on_route(b.route())) and @confirms(b, a, @on_route(a.route()))))
}

// Whether they name different places, but would be the two sides of a handover if no place counted.
pub fn History.differ_in_place(self, a: Report, b: Report) -> Bool {
  a.side != b.side
    and a.place != b.place
    and Report { ..a, place: b.place }.could_be_same_handover(b)
    and (are_close(a, b)
      or (@confirms(a, b, @anywhere(b, a.time)) and @confirms(b, a, @anywhere(a, b.time))))
}

fn are_close(a: Report, b: Report) -> Bool { gap(a.time, b.time) <= clock_tolerance }

// The answer confirms the nearest of the trips in `like`, and any within the clocks' tolerance.
// Returns whether the report's is one of those, given that the report itself isn't that close.
fn History.confirms(self, answer: Report, report: Report, like: [Report]) -> Bool {
  claim if @reports.has(report)
      and not are_close(answer, report)
      and are_like(like, @reports, report) {
    result == consent.confirms(@reports, answer, report)
  }

  close = around(like, answer.time, clock_tolerance)
  outermost = if report.time < answer.time { close.first() } else { close.last() }
  confirmed = outermost else (nearest(like, answer.time) else return false)
  proof if @reports.has(report)
      and not are_close(answer, report)
      and are_like(like, @reports, report) {
    prove like.has(confirmed) and is_confirmed(@reports, answer, confirmed)

    // This is why one report is enough to try: it lies between this one and any other confirmed.
    prove every other in @reports {
      if is_like(other, report) and is_confirmed(@reports, answer, other) {
        report.time <= confirmed.time <= other.time or other.time <= confirmed.time <= report.time
      }
    }

    prove every other in @reports {
      if is_like(other, report)
          and is_confirmed(@reports, answer, other)
          and consent.are_one_trip(@reports, other, report) {
        consent.are_one_trip(@reports, confirmed, report)
      }
    }
  }

  @are_one_trip(confirmed, report)
}

// A party's two givings are of different trips if it received the wagon between, and the reverse.
pub fn History.are_one_trip(self, a: Report, b: Report) -> Bool {
  claim if @reports.has(a) and @reports.has(b) { result == consent.are_one_trip(@reports, a, b) }

  turns = @ranks.get((a.author(), a.side.opposite())) else return true
  (a_rank, b_rank) = (@rank(a), @rank(b))
  next = turns.get(turns.partition_point(rank => rank <= min(a_rank, b_rank))) else return true
  next >= max(a_rank, b_rank)
}

pub fn History.on_route(self, route: Route) -> [Report] {
  claim is_by_time(result) and every report: Report {
    result.has(report) == (@reports.has(report) and report.route() == route)
  }

  @by_route.get(route) else []
}

// Returns the reports around the moment that are like this one, at any place.
fn History.anywhere(self, report: Report, time: Moment) -> List<Report> {
  around(@reports, time, pairing_window).filter(
    it => it.side == report.side and it.giver == report.giver and it.receiver == report.receiver
  )
}

// ## Proofs

pub spec fn rank_in(reports: [Report], report: Report) -> Rank {
  Rank { time: report.time, turn: turn(reports, report) }
}

pub spec fn is_in_order(reports: [Report]) -> Bool {
  every i in 0..reports.size {
    every j in 0..i { not is_after(reports, reports[j], reports[i]) }
  }
}

spec fn are_renewals(renewals: Set<Report>, reports: [Report]) -> Bool {
  every report in reports {
    (is_return(report) and renewals.has(report)) == (turn(reports, report) == 0)
  }
}

spec fn are_routes(by_route: Map<Route, List<Report>>, reports: [Report]) -> Bool {
  opaque

  (every report in reports {
    by_route.get(report.route()) is some(like) and like.has(report)
  })
    and every route, like in by_route {
      is_by_time(like) and every report in like { reports.has(report) and report.route() == route }
    }
}

spec fn side_of(report: Report) -> (Party, Side) { (author_of(report), report.side) }

spec fn are_ranks(ranks: Map<(Party, Side), List<Rank>>, reports: [Report]) -> Bool {
  opaque

  (every report in reports {
    ranks.get(side_of(report)) is some(listed) and listed.has(rank_in(reports, report))
  })
    and every key, listed in ranks {
      listed.is_sorted() and every rank in listed {
        any report in reports { side_of(report) == key and rank_in(reports, report) == rank }
      }
    }
}

// Since this receipt, the first `done` reports only have its author giving the wagon away to get it
// straight back.
spec fn still_stands(reports: [Report], done: Int, receipt: Report) -> Bool {
  receipt.side is :received and every i, other in reports {
    if i < done and other.side is :gave and other.giver == receipt.receiver {
      other.time < receipt.time or (other.time > receipt.time and is_turnaround(reports, other))
    }
  }
}

spec fn are_like(like: [Report], reports: [Report], report: Report) -> Bool {
  is_by_time(like) and every other: Report {
    like.has(other) == (reports.has(other) and is_like(other, report))
  }
}

spec fn is_confirmed(reports: [Report], answer: Report, report: Report) -> Bool {
  distance(report, answer.time) <= 7_200_000_000 or consent.is_nearest(reports, report, answer.time)
}
