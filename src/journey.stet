// Checks that a wagon's stay with one holder joins up with what was reported next.
import ./geography { Atlas }
import ./report { clock_tolerance, Report }

pub type Ending =
  | still_there
  | departure(Report)  // The holder reported giving the wagon away.
  | turned_up(Report)  // Someone else handed the wagon over, though the holder never let it go.

// Finds how the stay that began with this receipt ends, among the later reports.
pub fn ending(receipt: Report, later: [Report]) -> Ending {
  holder = receipt.receiver
  var elsewhere: Report? = none
  for report in later {
    // A slow clock can put the next handover but one just ahead of the holder's departure.
    if elsewhere is some(first) and report.time > first.time + clock_tolerance { break }

    is_by_holder = report.author() == holder
    if report.giver == holder {
      if is_by_holder { return :departure(report) }
    } else if not report.is_same_handover(receipt) {
      if elsewhere is none { elsewhere = report }
      if is_by_holder { break }
    }
  }

  if elsewhere is some(first) { :turned_up(first) } else { :still_there }
}

// Whether the wagon couldn't have got from the one report's place to the other's in time.
pub fn is_impossible(atlas: Atlas, from: Report, to: Report) -> Bool {
  not geography.can_travel(atlas, from.place, to.place, to.time - from.time)
}
