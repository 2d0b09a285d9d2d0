// Decides who has a wagon at one moment, or else why that's disputed, and between whom.
import ./agreement { Handover, Testimony }
import ./consent { has_happened, stand_by }
import ./custody { Custody, dispute, Reason }
import ./geography { Atlas }
import ./history { History, Rank }
import ./hours { Hour }
import ./journey
import ./liability { joins_up, owes, still_to_come }
import ./names { lessor, Party }
import ./report { pairing_window, Report }
import ./trail { Trail }
import ./trips

// The testimony and the trail have the history's first `heard` reports, those up to the moment.
pub fn judge(
  testimony: Testimony,
  trail: Trail,
  history: History,
  heard: Size,
  atlas: Atlas,
  lease_start: Hour,
) -> Custody {
  proved require heard <= history.reports.size
  proved require every _, report in testimony.latest { history.reports.has(report) }

  claim result is :held(_) | :disputed(_, _)
  claim every railway: Party {
    (result == :held(railway)) == is_holder(testimony, history.reports, heard, atlas, railway)
  }

  handover = testimony.agreement(history)
    else return disagreement(testimony, trail, history, history.reports[heard..])
  holder = handover.holder()
  if holder == lessor { return after_return(handover.gave, lease_start) }

  fault = journey.fault(atlas, handover.received, history, heard) else return :held(holder)
  match fault {
    :missing_link(givers) => dispute(:missing_link, givers + [holder])
    :too_far(receivers) => dispute(:impossible_journey, receivers + [handover.gave.giver, holder])
  }
}

// A railway has nothing to do with a lease that starts once it has given the wagon back.
fn after_return(giving: Report, lease_start: Hour) -> Custody {
  if giving.time <= hours.start_of(lease_start) { return dispute(:returned, [lessor]) }
  dispute(:returned, [giving.giver, lessor])
}

fn disagreement(testimony: Testimony, trail: Trail, history: History, later: [Report]) -> Custody {
  if testimony.latest.is_empty() { return dispute(:unreported, [lessor]) }
  dispute(reason(testimony, trail, history, later), involved(testimony, trail, history))
}

fn reason(testimony: Testimony, trail: Trail, history: History, later: [Report]) -> Reason {
  newest = newest_at_issue(testimony, trail, history)
  if newest.any(report => testimony.confirmation(history, report) is not none) { return :conflict }
  if newest.any(report => is_confirmed_later(report, history, later)) { return :times_differ }
  if newest.any(report => is_placed_elsewhere(report, history, testimony)) { return :places_differ }
  :unconfirmed
}

// A fast clock can make the newest report one of a confirmed handover that the other side has moved
// on from. That explains nothing, so it's passed over. Several reports may tie.
fn newest_at_issue(testimony: Testimony, trail: Trail, history: History) -> List<Report> {
  var newest = List<Report>(), newest_rank: Rank? = none
  for author, report in testimony.latest {
    rank = history.rank(report)
    is_clear = not testimony.ambiguous.has(author)
    if newest_rank is some(so_far) and rank < so_far { continue }
    if is_clear
        and trail.has_confirmed(history, report)
        and testimony.confirmation(history, report) is none {
      continue
    }

    if newest_rank != rank { newest.clear() }
    newest_rank = rank
    if is_clear { newest.push(report) }
  }

  newest
}

fn is_confirmed_later(report: Report, history: History, later: [Report]) -> Bool {
  soon = later[..later.partition_point(other => other.time <= report.time + pairing_window)]
  soon.any(other => trips.confirm_each_other(history, other, report))
}

fn is_placed_elsewhere(report: Report, history: History, testimony: Testimony) -> Bool {
  if testimony.ambiguous.has(report.counterparty()) { return false }
  other = testimony.latest.get(report.counterparty()) else return false
  trips.differ_in_place(history, other, report)
}

// The last confirmed holder, and everyone who is named in a report that doesn't fit with that.
fn involved(testimony: Testimony, trail: Trail, history: History) -> List<Party> {
  handovers = trail.last_confirmed(history)
  var parties = handovers.map(handover => handover.holder())
  for author, report in testimony.latest {
    is_open = handovers.is_empty()
      or handovers.any(
        it => it.is_contradicted_by(report) or follows(report, it, testimony, history)
      )
    if not is_open { continue }

    parties.extend([report.giver, report.receiver])
    if testimony.ambiguous.get(author) is some(others) { parties.append(others.keys()) }
  }

  parties
}

// Whether this latest report is by one of the two sides, who has moved on to another handover.
fn follows(report: Report, handover: Handover, testimony: Testimony, history: History) -> Bool {
  if not handover.received.names(report.author()) { return false }
  other_side = if report.side is :gave { handover.received } else { handover.gave }
  testimony.ambiguous.has(report.author())
    or not trips.confirm_each_other(history, report, other_side)
}

// ## Proofs

pub spec fn is_holder(
  testimony: Testimony,
  reports: [Report],
  heard: Int,
  atlas: Atlas,
  railway: Party,
) -> Bool {
  opaque

  railway != lessor
    and testimony.supports(reports, railway)
    and testimony.latest.get(railway) is some(receipt)
    and 0 <= heard <= reports.size
    and joins_up(reports, reports[heard..], atlas, receipt)
}

pub proof fn holder_is_who_owes(
  testimony: Testimony,
  reports: [Report],
  heard: Int,
  atlas: Atlas,
  hour: Int,
  railway: Party,
) {
  require 0 <= heard <= reports.size, testimony.sums_up(reports, reports[..heard])
  require every i, report in reports { has_happened(report, hour) == (i < heard) }

  claim is_holder(testimony, reports, heard, atlas, railway) == owes(reports, atlas, hour, railway)

  prove every gave: Report {
    every received: Report {
      testimony.upholds(reports, gave, received) == stand_by(reports, hour, gave, received)
    }
  } by {
    agreement.support_is_consent(testimony, reports, heard, hour, gave, received)
  }

  to_come = still_to_come(reports, hour)
  prove every receipt: Report {
    joins_up(reports, reports[heard..], atlas, receipt)
      == joins_up(reports, to_come, atlas, receipt)
  } by {
    liability.order_joins_nothing(reports, reports[heard..], to_come, atlas, receipt)
  }
}
