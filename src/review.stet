// Finds the reports that need someone's attention. A timeline can't show all of those, since the
// trouble may lie within a single hour.
import ./geography { Atlas }
import ./journey
import ./report { History, Report }

pub type Status =
  | paired
  | unpaired            // The other side has no report of this handover.
  | impossible_journey  // It's too far from its author's previous or next report.

pub type Review { paired: Set<Report> = Set(), impossible: Set<Report> = Set() }

pub fn Review.new(history: History, atlas: Atlas) -> Review {
  var review = Review {}
  var reports = copy history.reports
  reports.dedup()
  for _, alike in reports.group_by(report => (report.giver, report.receiver, report.place)) {
    review.pair(alike)
  }

  for _, own in reports.group_by(report => report.author()) { review.check_journeys(own, atlas) }

  review
}

pub fn Review.status(self, report: Report) -> Status {
  if @impossible.has(report) { return :impossible_journey }
  if @paired.has(report) { :paired } else { :unpaired }
}

// Reports that tie for a moment have no order, so each is next to all of them, and to all of those
// for the moments on either side.
fn Review.check_journeys(edit self, own: [Report], atlas: Atlas) {
  moments = own.chunks_by(report => report.rank())
  for at, tied in moments {
    previous = moments.get(at - 1) else []
    next = moments.get(at + 1) else []
    for report in tied {
      // The ties go first, since a large group has several places and so ends the search at once.
      if tied.any(other => journey.is_impossible(atlas, report, other))
          or previous.any(other => journey.is_impossible(atlas, other, report))
          or next.any(other => journey.is_impossible(atlas, report, other)) {
        @impossible.add(report)
      }
    }
  }
}

// Two reports pair if each is the other's nearest, so one report can't confirm two trips.
fn Review.pair(edit self, alike: [Report]) {
  givings = alike.filter(report => report.side is :gave)
  receipts = alike.filter(report => report.side is :received)
  for giving in givings {
    receipt = nearest(receipts, giving.time) else continue
    if receipt.is_same_handover(giving) and nearest(givings, receipt.time) == giving {
      @paired.extend([giving, receipt])
    }
  }
}

// Of two that are equally near, this returns the earlier.
fn nearest(sorted: [Report], time: Moment) -> Report? {
  split = sorted.partition_point(report => report.time < time)
  neighbors = sorted[..split].last_items(1) + sorted[split..].first_items(1)
  neighbors.min_by(report => max(report.time - time, time - report.time))
}
