// Decides who has a wagon at one moment, or else why that's disputed, and between whom.
import ./agreement { Handover }
import ./consent { stand_by }
import ./custody { Custody, dispute, Reason }
import ./geography { Atlas }
import ./history { Rank }
import ./hours { Hour }
import ./journey
import ./liability { joins_up, owes, still_to_come }
import ./names { lessor, Party }
import ./report { pairing_window, Report }
import ./trips
import ./walk { Walk }

// The moment is the one that the walk has reached.
pub fn judge(walk: Walk, atlas: Atlas, lease_start: Hour) -> Custody {
  claim result is :held(_) | :disputed(_, _)
  claim every railway: Party {
    (result == :held(railway)) == is_holder(walk, atlas, railway)
  }

  handover = walk.testimony.agreement(walk.history) else return disagreement(walk)
  holder = handover.holder()
  if holder == lessor { return after_return(handover.gave, lease_start) }

  fault = journey.fault(walk, atlas, handover.received) else return :held(holder)
  match fault {
    :missing_link(givers) => dispute(:missing_link, givers + [holder])
    :too_far(receivers) => dispute(:impossible_journey, receivers + [handover.gave.giver, holder])
  }
}

// A railway has nothing to do with a lease that starts once it has given the wagon back.
fn after_return(giving: Report, lease_start: Hour) -> Custody {
  if giving.time <= hours.start_of(lease_start) { return dispute(:returned, [lessor]) }
  dispute(:returned, [giving.giver, lessor])
}

fn disagreement(walk: Walk) -> Custody {
  if walk.testimony.latest.is_empty() { return dispute(:unreported, [lessor]) }
  dispute(reason(walk), involved(walk))
}

fn reason(walk: Walk) -> Reason {
  newest = newest_at_issue(walk)
  if newest.any(report => is_confirmed_now(walk, report)) { return :conflict }
  if newest.any(report => is_confirmed_later(walk, report)) { return :times_differ }
  if newest.any(report => is_placed_elsewhere(walk, report)) { return :places_differ }
  :unconfirmed
}

// A fast clock can make the newest report one of a confirmed handover that the other side has moved
// on from. That explains nothing, so it's passed over. Several reports may tie.
fn newest_at_issue(walk: Walk) -> List<Report> {
  var newest = List<Report>(), newest_rank: Rank? = none
  for author, report in walk.testimony.latest {
    rank = walk.history.rank(report)
    is_clear = not walk.testimony.ambiguous.has(author)
    if newest_rank is some(so_far) and rank < so_far { continue }
    if is_clear and is_left_behind(walk, report) { continue }

    if newest_rank != rank { newest.clear() }
    newest_rank = rank
    if is_clear { newest.push(report) }
  }

  newest
}

fn is_left_behind(walk: Walk, report: Report) -> Bool {
  walk.trail.has_confirmed(walk.history, report) and not is_confirmed_now(walk, report)
}

fn is_confirmed_now(walk: Walk, report: Report) -> Bool {
  walk.testimony.confirmation(walk.history, report) is not none
}

fn is_confirmed_later(walk: Walk, report: Report) -> Bool {
  later = walk.later()
  soon = later[..later.partition_point(other => other.time <= report.time + pairing_window)]
  soon.any(other => trips.confirm_each_other(walk.history, other, report))
}

fn is_placed_elsewhere(walk: Walk, report: Report) -> Bool {
  if walk.testimony.ambiguous.has(report.counterparty()) { return false }
  other = walk.testimony.latest.get(report.counterparty()) else return false
  trips.differ_in_place(walk.history, other, report)
}

// The last confirmed holder, and everyone who is named in a report that doesn't fit with that.
fn involved(walk: Walk) -> List<Party> {
  handovers = walk.trail.last_confirmed(walk.history)
  var parties = handovers.map(handover => handover.holder())
  for author, report in walk.testimony.latest {
    is_open = handovers.is_empty()
      or handovers.any(it => it.is_contradicted_by(report) or follows(walk, report, it))
    if not is_open { continue }

    parties.extend([report.giver, report.receiver])
    if walk.testimony.ambiguous.get(author) is some(others) { parties.append(others.keys()) }
  }

  parties
}

// Whether this latest report is by one of the two sides, who has moved on to another handover.
fn follows(walk: Walk, report: Report, handover: Handover) -> Bool {
  if not handover.received.names(report.author()) { return false }
  other_side = if report.side is :gave { handover.received } else { handover.gave }
  walk.testimony.ambiguous.has(report.author())
    or not trips.confirm_each_other(walk.history, report, other_side)
}

// ## Proofs

pub spec fn is_holder(walk: Walk, atlas: Atlas, railway: Party) -> Bool {
  opaque

  reports = walk.history.reports
  railway != lessor
    and walk.testimony.supports(reports, railway)
    and walk.testimony.latest.get(railway) is some(receipt)
    and joins_up(reports, reports[walk.heard..], atlas, receipt)
}

pub proof fn holder_is_who_owes(walk: Walk, atlas: Atlas, hour: Int, railway: Party) {
  require walk.is_at(hour)

  claim is_holder(walk, atlas, railway) == owes(walk.history.reports, atlas, hour, railway)

  (testimony, reports, heard) = (walk.testimony, walk.history.reports, walk.heard)
  prove every gave: Report {
    every received: Report {
      testimony.upholds(reports, gave, received) == stand_by(reports, hour, gave, received)
    }
  } by {
    agreement.support_is_consent(testimony, reports, heard, hour, gave, received)
  }

  to_come = still_to_come(reports, hour)
  prove every receipt: Report {
    joins_up(reports, reports[heard..], atlas, receipt)
      == joins_up(reports, to_come, atlas, receipt)
  } by {
    liability.order_joins_nothing(reports, reports[heard..], to_come, atlas, receipt)
  }
}
