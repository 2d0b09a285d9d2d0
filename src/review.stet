// Finds the reports that need someone's attention. A timeline can't show all of those, since the
// trouble may lie within a single hour.
import ./geography { Atlas }
import ./history { History }
import ./journey
import ./names { lessor, Party }
import ./report { clock_tolerance, gap, nearest, Report }

pub type Status =
  | paired
  | unpaired  // The other side has no report of this handover.
  | times_differ  // It's paired, but the two times are further apart than clocks may be.
  | missing_link  // It's paired, but its author got the wagon twice running, or gave it twice.
  | impossible_journey  // It's too far from its author's previous or next report.

pub type Review {
  paired: Set<Report> = Set(),
  mistimed: Set<Report> = Set(),
  unlinked: Set<Report> = Set(),
  impossible: Set<Report> = Set(),
}

// The history has just the reports that the viewer can see.
pub fn Review.new(history: History, atlas: Atlas, viewer: Party) -> Review {
  var review = Review {}
  reports = history.reports
  for _, alike in reports.group_by(report => (report.giver, report.receiver, report.place)) {
    review.pair(alike)
  }

  for author, own in reports.group_by(report => report.author()) {
    review.check_journeys(own, atlas)

    // A railway sees only some of another's reports, so it can't tell if one is missing.
    if viewer == lessor or viewer == author { review.check_links(own) }
  }

  review
}

pub fn Review.status(self, report: Report) -> Status {
  if @impossible.has(report) { return :impossible_journey }
  if @unlinked.has(report) { return :missing_link }
  if @mistimed.has(report) { return :times_differ }
  if @paired.has(report) { :paired } else { :unpaired }
}

// Reports that tie for a moment have no order, so each is next to all of them, and to all of those
// for the moments on either side.
fn Review.check_journeys(edit self, own: [Report], atlas: Atlas) {
  moments = own.chunks_by(report => report.rank())
  for at, tied in moments {
    previous = moments.get(at - 1) else []
    next = moments.get(at + 1) else []
    for report in tied {
      // The ties go first, since a large group has several places and so ends the search at once.
      if tied.any(other => journey.is_impossible(atlas, report, other))
          or previous.any(other => journey.is_impossible(atlas, other, report))
          or next.any(other => journey.is_impossible(atlas, report, other)) {
        @impossible.add(report)
      }
    }
  }
}

// A party receives and gives in turn, whatever its clock says. An unpaired report may be a repeat.
fn Review.check_links(edit self, own: [Report]) {
  for run in own.chunks_by(report => report.side) {
    confirmed = run.filter(report => @paired.has(report))
    if confirmed.size > 1 { @unlinked.extend(confirmed) }
  }
}

// Two reports pair if each is the other's nearest, so one report can't confirm two trips.
fn Review.pair(edit self, alike: [Report]) {
  givings = alike.filter(report => report.side is :gave)
  receipts = alike.filter(report => report.side is :received)
  for giving in givings {
    receipt = nearest(receipts, giving.time) else continue
    if receipt.is_same_handover(giving) and nearest(givings, receipt.time) == giving {
      @paired.extend([giving, receipt])
      if gap(giving.time, receipt.time) > clock_tolerance { @mistimed.extend([giving, receipt]) }
    }
  }
}
