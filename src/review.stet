// Finds the reports that need someone's attention. A timeline can't show all of those, since the
// trouble may lie within a single hour.
import ./geography { Atlas }
import ./history { History }
import ./journey
import ./names { lessor, Party }
import ./report { clock_tolerance, gap, nearest, Report }

pub type Status =
  | paired
  | unpaired  // The other side has no report of this handover.
  | times_differ  // It's paired, but the two times are further apart than clocks may be.
  | missing_link  // It's paired, but its author got the wagon twice running, or gave it twice.
  | impossible_journey  // It's too far from its author's previous or next report.

pub type Review {
  unpaired: Set<Report> = Set(),
  mistimed: Set<Report> = Set(),
  unlinked: Set<Report> = Set(),
  impossible: Set<Report> = Set(),
}

// The history has just the reports that the viewer can see.
pub fn Review.new(history: History, atlas: Atlas, viewer: Party) -> Review {
  var review = Review {}
  for route, like in history.by_route { review.pair(like, history.on_route(route.answered())) }

  for author, own in grouped(history, report => report.author()) {
    review.check_journeys(own, atlas)

    // A railway sees only some of another's reports, so it can't tell if one is missing.
    if viewer == lessor or viewer == author { review.check_links(own) }
  }

  review
}

pub fn Review.status(self, report: Report) -> Status {
  if @impossible.has(report) { return :impossible_journey }
  if @unlinked.has(report) { return :missing_link }
  if @mistimed.has(report) { return :times_differ }
  if @unpaired.has(report) { :unpaired } else { :paired }
}

// Returns each viewer whose own review has a status other than `paired`. The history has all of the
// wagon's reports. This runs at every filing, so it doesn't make those reviews one by one.
pub fn viewers_with_flags(history: History, atlas: Atlas) -> List<Party> {
  whole = Review(history, atlas, lessor)
  var viewers = Set<Party>()

  // Both sides see all that a pair depends on, and an author sees all of its own reports.
  for report in whole.unpaired.union(whole.mistimed) {
    viewers.extend([report.giver, report.receiver])
  }

  for report in whole.unlinked.union(whole.impossible) { viewers.add(report.author()) }
  if not viewers.is_empty() { viewers.add(lessor) }

  // A railway judges another party's journeys by just the reports that name it.
  for (_, viewer), seen in grouped(history, it => (it.author(), it.counterparty())) {
    if viewer == lessor or viewers.has(viewer) { continue }
    var partial = Review {}
    partial.check_journeys(seen, atlas)
    if not partial.impossible.is_empty() { viewers.add(viewer) }
  }

  viewers.keys().sorted()
}

// This is `group_by`, with no copies of the reports.
fn grouped<K: Key + Copy>(history: History, key: fn(Report) -> K) -> Map<K, List<read Report>> {
  var groups = Map<K, List<read Report>>()
  for report in history.reports { groups.get_or_insert(key(report), []).push(report) }
  groups
}

// Reports that tie for a moment have no order, so each is next to all of them, and to all of those
// for the moments on either side. Neighbors tie if they have the same time and side. That needs no
// rank, since a renewal's delivery lies between its return and the moment's other givings.
fn Review.check_journeys(edit self, own: [read Report], atlas: Atlas) {
  moments = own.chunks_by(report => (report.time, report.side))
  var found_before = @impossible.size
  for at, tied in moments {
    // The previous moment's reports have been compared with these, so that's only done again to
    // find which of these is to blame.
    previous = if @impossible.size > found_before { moments[at - 1] } else { [] }
    found_before = @impossible.size
    next = moments.get(at + 1) else []
    for report in tied {
      // The ties go first, since a large group has several places and so ends the search at once.
      if tied.any(other => is_too_far(atlas, report, other))
          or previous.any(other => is_too_far(atlas, other, report))
          or next.any(other => is_too_far(atlas, report, other)) {
        @impossible.add(report)
      }
    }
  }
}

fn is_too_far(atlas: Atlas, from: Report, to: Report) -> Bool {
  from.place != to.place and journey.is_impossible(atlas, from, to)
}

// A party receives and gives in turn, whatever its clock says. An unpaired report may be a repeat.
fn Review.check_links(edit self, own: [read Report]) {
  for run in own.chunks_by(report => report.side) {
    if run.count(report => not @unpaired.has(report)) < 2 { continue }
    for report in run {
      if not @unpaired.has(report) { @unlinked.add(report) }
    }
  }
}

// Two reports pair if each is the other's nearest, so one report can't confirm two trips.
fn Review.pair(edit self, like: [Report], answers: [Report]) {
  for report in like {
    if nearest(answers, report.time) is some(answer)
        and answer.could_be_same_handover(report)
        and nearest(like, answer.time) == report {
      if gap(report.time, answer.time) > clock_tolerance { @mistimed.add(report) }
    } else {
      @unpaired.add(report)
    }
  }
}
