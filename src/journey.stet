// Checks that a wagon's stay with one holder joins up with what was reported next.
import ./geography { Atlas }
import ./liability { is_departure, is_elsewhere, is_linked, is_possible, is_reachable, joins_up }
import ./names { Party }
import ./report { clock_tolerance, Report }
import ./walk { Walk }

pub type Fault =
  | missing_link(givers: List<Party>)  // They handed it over, though the holder never let it go.
  | too_far(receivers: List<Party>)    // The holder gave it to them where it couldn't have been.

// Looks ahead of the walk for how the stay that began with this receipt ends.
pub fn fault(walk: Walk, atlas: Atlas, receipt: Report) -> Fault? {
  proved require receipt.side is :received

  // It finds every missing link and impossible journey, and makes none up.
  spec all = walk.history.reports
  claim (result is some(:missing_link(_))) == not is_linked(all, all[walk.heard..], receipt)
  claim (result is none) == joins_up(all, all[walk.heard..], atlas, receipt)

  later = walk.later()
  holder = receipt.receiver
  var elsewhere: Report? = none
  for at, report in later {
    invariant every i in 0..at { not is_departure(later[i], receipt) }
    invariant if elsewhere is some(first) {
      later[..at].has(first) and is_elsewhere(first, receipt)
    }

    invariant every i in 0..at {
      if is_elsewhere(later[i], receipt) {
        later[i].author() != holder and elsewhere is some(first) and first.time <= later[i].time
      }
    }

    // A slow clock can put the next handover but one just ahead of the holder's departure.
    if elsewhere is some(first) and report.time > first.time + clock_tolerance { break }

    is_by_holder = report.author() == holder
    if report.giver == holder {
      if is_by_holder {
        return departure_fault(atlas, receipt, through(walk, report))
      }
    } else if not report.could_be_same_handover(receipt) {
      if elsewhere is none { elsewhere = report }
      if is_by_holder { break }
    }
  }

  :missing_link(givers_elsewhere(receipt, through(walk, try elsewhere)))
}

// Several reports may tie as the first to have someone else handing the wagon over.
fn givers_elsewhere(receipt: Report, by_then: [Report]) -> List<Party> {
  by_then
    .filter(
      report => report.giver != receipt.receiver and not report.could_be_same_handover(receipt)
    )
    .map(report => report.giver)
}

// The holder may have reported several departures that tie, and each has to be possible.
fn departure_fault(atlas: Atlas, receipt: Report, by_then: [Report]) -> Fault? {
  claim result is not some(:missing_link(_))
  claim (result is none) == every report in by_then {
    if is_departure(report, receipt) { is_reachable(atlas, receipt, report) }
  }

  too_far = by_then.filter(
    it => it.side is :gave and it.giver == receipt.receiver and is_impossible(atlas, receipt, it)
  )
  if too_far.is_empty() { none } else { :too_far(too_far.map(departure => departure.receiver)) }
}

// Returns the later reports up to this one, and those that tie with it.
fn through(walk: Walk, last: Report) -> [Report] {
  from walk

  later = walk.later()
  later[..later.partition_point(report => walk.history.rank(report) <= walk.history.rank(last))]
}

// Whether the wagon couldn't have got from the one report's place to the other's in time.
pub fn is_impossible(atlas: Atlas, from: Report, to: Report) -> Bool {
  claim result == not is_reachable(atlas, from, to)

  not geography.can_travel(atlas, from.place, to.place, to.time - from.time)
}
