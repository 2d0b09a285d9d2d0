// Decides whether the parties agree on who has a wagon, from the latest report of each.
import ./consent { author_of, confirm_each_other, fits, has_happened, is_after, stand_by }
import ./history { History }
import ./names { Party }
import ./report { clock_tolerance, Report }
import ./trips

// A handover that both sides have reported.
pub data Handover { gave: Report, received: Report }

// The two sides' reports may come in either order.
pub fn Handover.of(a: Report, b: Report) -> Handover {
  if a.side is :gave {
    Handover { gave: a, received: b }
  } else {
    Handover { gave: b, received: a }
  }
}

pub fn Handover.holder(self) -> Party { @received.receiver }

// Whether another party's latest report casts doubt on the wagon's still being with the receiver.
// Doubt within the clocks' tolerance is what keeps one railway from choosing between two holders.
pub fn Handover.is_contradicted_by(self, report: Report) -> Bool {
  if @received.names(report.author()) { return false }
  lead = min(@gave.time, @received.time) - report.time
  match report.side {
    :received => lead <= clock_tolerance  // It may have got the wagon since.
    :gave => lead < -clock_tolerance      // It had the wagon well afterward.
  }
}

// What each party last said about a wagon, up to some moment.
pub type Testimony {
  pub readonly latest: Map<Party, Report> = Map(),

  // The parties whose latest reports are several different ones, for the same moment and side.
  // Each has the other sides of those reports.
  pub readonly ambiguous: Map<Party, Set<Party>> = Map(),
}
  claim every party, report in @latest { author_of(report) == party }

pub fn Testimony.new() -> Testimony { Testimony {} }

// Reports have to be heard in the history's order.
pub fn Testimony.hear(edit self, history: History, report: Report) {
  author = report.author()
  if @latest.get(author) is some(previous) {
    if previous == report { return }
    if history.rank(previous) == history.rank(report) {
      sides: [Party] = [previous.counterparty(), report.counterparty()]
      @ambiguous.get_or_insert(author, Set()).extend(sides)
    } else {
      @ambiguous.swap_remove(author)
    }
  }

  @latest[author] = report
}

// Returns the handover, if this report and the other side's latest one describe the same.
pub fn Testimony.confirmation(self, history: History, report: Report) -> Handover? {
  if @ambiguous.has(report.giver) or @ambiguous.has(report.receiver) { return none }
  other = try @latest.get(report.counterparty())
  if trips.confirm_each_other(history, other, report) { Handover.of(other, report) } else { none }
}

// Returns the handover that both sides still stand by, and that nobody else contradicts.
pub fn Testimony.agreement(self, history: History) -> Handover? {
  proved require every _, report in @latest { history.reports.has(report) }

  claim if result is some(found) { @upholds(history.reports, found.gave, found.received) }
  claim every railway: Party {
    if @supports(history.reports, railway) { result is some(found) and found.holder() == railway }
  }

  // The last receipt would contradict any earlier one, so it's the only candidate.
  receipts = @latest.filter_map((_, report) => if report.side is :received { report } else { none })
  handover = try @confirmation(history, try receipts.max_by(report => report.time))
  if @latest.any((_, report) => handover.is_contradicted_by(report)) { none } else { handover }
}

// ## Proofs

// The testimony has the latest of each author's reports in `heard`, and nothing else.
pub spec fn Testimony.sums_up(self, all: [Report], heard: [Report]) -> Bool {
  (every _, report in @latest { heard.has(report) })
    and @doubts_fairly(all, heard)
    and every report in heard {
      @latest.get(author_of(report)) is some(last)
        and not is_after(all, report, last)
        and (report == last or is_after(all, last, report) or @ambiguous.has(author_of(report)))
    }
}

// Each party that it takes for ambiguous has a report in `heard` that ties with its latest.
spec fn Testimony.doubts_fairly(self, all: [Report], heard: [Report]) -> Bool {
  every party: Party {
    if @ambiguous.has(party) {
      @latest.get(party) is some(last) and any rival in heard {
        author_of(rival) == party and rival != last and not is_after(all, last, rival)
      }
    }
  }
}

pub spec fn Testimony.upholds(self, all: [Report], gave: Report, received: Report) -> Bool {
  confirm_each_other(all, gave, received)
    and not (@ambiguous.has(gave.giver) or @ambiguous.has(gave.receiver))
    and @latest.get(gave.giver) == gave
    and @latest.get(gave.receiver) == received
    and every party, other in @latest {
      party == gave.giver or party == gave.receiver or (fits(other, gave) and fits(other, received))
    }
}

pub spec fn Testimony.supports(self, all: [Report], railway: Party) -> Bool {
  @latest.get(railway) is some(received)
    and @latest.get(received.giver) is some(gave)
    and @upholds(all, gave, received)
}

pub proof fn support_is_consent(
  testimony: Testimony,
  reports: [Report],
  heard: Int,
  hour: Int,
  gave: Report,
  received: Report,
) {
  require 0 <= heard <= reports.size, testimony.sums_up(reports, reports[..heard])
  require every i, report in reports { has_happened(report, hour) == (i < heard) }

  claim testimony.upholds(reports, gave, received) == stand_by(reports, hour, gave, received)
}
