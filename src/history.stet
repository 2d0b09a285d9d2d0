// All the reports about one wagon, in the order that things happened, and which trips they confirm.
import ./consent { is_after, is_renewed, is_turnaround }
import ./names { lessor, Party }
import ./report { around, clock_tolerance, gap, nearest, pairing_window, Report, Route, Side }

pub type History {
  pub readonly reports: List<Report>,  // with no exact copies
  renewals: Set<Report>,               // the returns that came before a delivery at their moment

  // Each group is in order.
  pub readonly by_route: Map<Route, List<Report>>,
  ranks: Map<(Party, Side), List<Int>>,  // of each party's givings, and of its receipts
}
  claim is_in_order(@reports, @reports)
  claim every report in @reports { @renewals.has(report) == is_renewed(@reports, report) }

// `part` is in the order that `all` of the wagon's reports give it.
pub spec fn is_in_order(all: [Report], part: [Report]) -> Bool {
  every i in 0..part.size {
    every j in 0..i { not is_after(all, part[j], part[i]) }
  }
}

// Ties go by what the reports say, so that their references and order of arrival never matter.
pub fn History.new(take reports: List<Report>) -> History {
  claim every report: Report { result.reports.has(report) == (old reports).has(report) }

  reports.sort_by(
    it => (it.rank(), not is_return(it), Str(it.giver), Str(it.receiver), Str(it.place))
  )
  reports.dedup()
  renewals = find_renewals(reports)
  if not renewals.is_empty() { reports.sort_by(report => rank_with(renewals, report)) }
  by_route = reports.group_by(report => report.route())
  ranks = ranks_by_side(reports, renewals)
  History { reports, renewals, by_route, ranks }
}

fn ranks_by_side(reports: [Report], renewals: Set<Report>) -> Map<(Party, Side), List<Int>> {
  var ranks = Map<(Party, Side), List<Int>>()
  for report in reports {
    ranks.get_or_insert((report.author(), report.side), []).push(rank_with(renewals, report))
  }

  ranks
}

// ## Renewals

// This orders reports as `Report.rank` does, but a renewal's return comes first at its moment.
pub fn History.rank(self, report: Report) -> Int { rank_with(@renewals, report) }

fn rank_with(renewals: Set<Report>, report: Report) -> Int {
  2 * report.rank() - if is_return(report) and renewals.has(report) { 3 } else { 0 }
}

fn is_return(report: Report) -> Bool { report.side is :gave and report.receiver == lessor }

fn is_delivery(report: Report) -> Bool { report.side is :received and report.giver == lessor }

// The reports are in order of rank, with a moment's returns ahead of its other givings.
fn find_renewals(reports: [Report]) -> Set<Report> {
  deliveries = Set.of(reports.filter(it => is_delivery(it)).map(it => (it.receiver, it.time)))
  var renewals = Set<Report>()
  var held_since = Map<Party, Moment>()  // by each party's own word, and through its renewals
  for report in reports {
    if report.side is :received {
      _ = held_since.get_or_insert(report.receiver, report.time)
    } else if is_return(report)
        and deliveries.has((report.giver, report.time))
        and held_since.get(report.giver) is some(since)
        and since < report.time {
      renewals.add(report)
    } else {
      held_since.swap_remove(report.giver)
    }
  }

  renewals
}

// ## Trips

// Whether two of the history's reports are the two sides of one handover, and confirm each other.
pub fn History.are_two_sides(self, a: Report, b: Report) -> Bool {
  a.side != b.side
    and a.is_same_handover(b)
    and (are_close(a, b)
      or (@confirms(a, b, @on_route(b.route())) and @confirms(b, a, @on_route(a.route()))))
}

// Whether they name different places, but would be the two sides of a handover if no place counted.
pub fn History.differ_in_place(self, a: Report, b: Report) -> Bool {
  a.side != b.side
    and a.place != b.place
    and Report { ..a, place: b.place }.is_same_handover(b)
    and (are_close(a, b)
      or (@confirms(a, b, @anywhere(b, a.time)) and @confirms(b, a, @anywhere(a, b.time))))
}

fn are_close(a: Report, b: Report) -> Bool { gap(a.time, b.time) <= clock_tolerance }

// The answer confirms the nearest of the trips in `like`, and any within the clocks' tolerance.
// Returns whether the report's is one of those, given that the report itself isn't that close.
fn History.confirms(self, answer: Report, report: Report, like: [Report]) -> Bool {
  close = around(like, answer.time, clock_tolerance)
  outermost = if report.time < answer.time { close.first() } else { close.last() }
  confirmed = outermost else (nearest(like, answer.time) else return false)
  @are_one_trip(confirmed, report)
}

// A party's two givings are of different trips if it received the wagon between, and the reverse.
pub fn History.are_one_trip(self, a: Report, b: Report) -> Bool {
  turns = @ranks.get((a.author(), a.side.opposite())) else return true
  (a_rank, b_rank) = (@rank(a), @rank(b))
  next = turns.get(turns.partition_point(turn => turn <= min(a_rank, b_rank))) else return true
  next >= max(a_rank, b_rank)
}

pub fn History.on_route(self, route: Route) -> [Report] { @by_route.get(route) else [] }

// Returns the reports around the moment that are like this one, at any place.
fn History.anywhere(self, report: Report, time: Moment) -> List<Report> {
  around(@reports, time, pairing_window).filter(
    it => it.side == report.side and it.giver == report.giver and it.receiver == report.receiver
  )
}
