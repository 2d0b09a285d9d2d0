// Decides who has a wagon at one moment, or else why that's disputed, and between whom.
import ./agreement { Testimony }
import ./custody { Custody, dispute, Reason }
import ./geography { Atlas }
import ./journey
import ./names { lessor, Party }
import ./report { pairing_window, Report }

// `testimony` has heard the reports up to the moment, and `later` has the rest, in order.
pub fn judge(testimony: Testimony, later: [Report], atlas: Atlas) -> Custody {
  claim if result is :held(railway) { railway != lessor and testimony.supports(railway) }

  handover = testimony.agreement() else return disagreement(testimony, later)
  holder = handover.holder()
  if holder == lessor { return dispute(:returned, [handover.gave.giver, lessor]) }

  fault = journey.fault(atlas, handover.received, later) else return :held(holder)
  match fault {
    :missing_link(report) => dispute(:missing_link, [holder, report.giver])
    :too_far(report) => dispute(:impossible_journey, [handover.gave.giver, holder, report.receiver])
  }
}

fn disagreement(testimony: Testimony, later: [Report]) -> Custody {
  newest = testimony.newest else return dispute(:unreported, [lessor])
  dispute(reason(testimony, newest, later), involved(testimony))
}

fn reason(testimony: Testimony, newest: Report, later: [Report]) -> Reason {
  if testimony.confirmation(newest) is not none { return :conflict }

  soon = later[..later.partition_point(report => report.time <= newest.time + pairing_window)]
  if soon.any(report => report.side != newest.side and report.is_same_handover(newest)) {
    return :times_differ
  }

  other = testimony.latest.get(newest.counterparty()) else return :unconfirmed
  moved = Report { ..other, place: newest.place }
  if moved != other and moved.is_same_handover(newest) { :places_differ } else { :unconfirmed }
}

// The last confirmed holder, and everyone who is named in a report that doesn't fit with that.
fn involved(testimony: Testimony) -> List<Party> {
  var parties = List<Party>(), open = testimony.latest.values()
  if testimony.last_confirmed is some(handover) {
    parties.push(handover.holder())
    open.retain(report => handover.is_contradicted_by(report) or handover.is_followed_by(report))
  }

  for report in open { parties.extend([report.giver, report.receiver]) }

  parties
}
