// Follows a wagon along the handovers that both sides have reported, to find who last had it beyond
// doubt. Clocks can put quick handovers out of order, so this goes by each party's own order.
import ./agreement { Handover, Testimony }
import ./history { History, Rank }
import ./names { Party }
import ./report { clock_tolerance, Report, Route }
import ./trips

// An index into the history's reports.
type ReportIndex = Int

// A confirmed handover, as one of its sides sees it.
data Step {
  own: ReportIndex,
  other: ReportIndex,

  // The last reports of it that both sides stood by, which are what made its hours held. Pairing
  // takes a side's first copy, which may be dated hours before its repeat. Going by that time, a
  // third party's report from between the two would draw its parties into the next dispute.
  standing: Handover? = none,
}

pub type Trail {
  traced: ReportIndex = 0,
  waiting: Map<Route, Deque<ReportIndex>> = Map(),  // for the other side's report, in order
  steps: Map<Party, Step> = Map(),                  // each party's last

  // The receivers in the most recently confirmed handover, or in all that tie for that.
  recent: Set<Party> = Set(),
  recent_rank: Rank? = none,
}

pub fn Trail.new() -> Trail { Trail {} }

// Call this after each report that the testimony hears. It waits for all those that tie, since a
// party's two different reports for one moment confirm nothing.
pub fn Trail.catch_up(edit self, history: History, testimony: Testimony, heard: Size) {
  rank = history.rank(history.reports[@traced])
  if history.reports.get(heard) is some(next) and history.rank(next) == rank { return }

  for at in @traced..heard {
    report = history.reports[at]
    if testimony.ambiguous.has(report.author()) { continue }

    @pair_off(history, at)
    if testimony.confirmation(history, report) is some(handover) {
      @note_standing(history, handover, rank)
    }
  }

  @traced = heard
}

// Confirms a handover if the other side's report of it is waiting, even if that side has moved on
// since. A handover that's confirmed late counts from when it was first reported.
fn Trail.pair_off(edit self, history: History, at: ReportIndex) {
  first = @take_partner(history, at) else return
  report = history.reports[at]
  @advance(report.author(), Step { own: at, other: first })
  @advance(report.counterparty(), Step { own: first, other: at })
  @note_recent(report.receiver, history.rank(history.reports[first]))
}

// Notes a handover that's in both sides' latest reports, even if one is a repeat with no partner.
// While both stand by it, it counts from the later of those reports, which has this rank.
fn Trail.note_standing(edit self, history: History, take handover: Handover, rank: Rank) {
  receipt = handover.received
  @note_recent(receipt.receiver, rank)
  edit step = @steps.get(receipt.receiver) else return
  if history.reports[step.own].is_like(receipt) { step.standing = handover }
}

// Reports pair off in order, so that a trip isn't confirmed by the one just before it. Any that
// this report doesn't confirm are too early for later ones too.
fn Trail.take_partner(edit self, history: History, at: ReportIndex) -> ReportIndex? {
  report = history.reports[at]
  route = report.route()
  if edit @waiting.get(route.answered()) is some(others) {
    while others.pop_front() is some(other) {
      if trips.confirm_each_other(history, history.reports[other], report) { return other }
    }
  }

  @waiting.get_or_insert(route, Deque()).push_back(at)
  none
}

fn Trail.advance(edit self, party: Party, take step: Step) {
  if @steps.get(party) is some(last) and last.own > step.own { return }
  @steps[party] = step
}

fn Trail.note_recent(edit self, receiver: Party, rank: Rank) {
  if @recent_rank is some(newest) and rank < newest { return }
  if @recent_rank != rank { @recent.clear() }
  @recent.add(receiver)
  @recent_rank = rank
}

// Whether a party's latest report is of its last confirmed handover, or repeats that soon after.
pub fn Trail.has_confirmed(self, history: History, report: Report) -> Bool {
  own = history.reports[@steps.get(report.author())?.own else return false]
  own.is_like(report)
    and report.time - own.time <= clock_tolerance
    and trips.are_one_trip(history, own, report)
}

// Returns the last handover that both sides reported, or all of those that tie for last.
pub fn Trail.last_confirmed(self, history: History) -> List<Handover> {
  @recent.keys().flat_map(receiver => @end_from(history, receiver))
}

// The trail ends with a receiver that hasn't passed the wagon on. If it goes round in a circle,
// none of those handovers is last, so they all count.
fn Trail.end_from(self, history: History, start: Party) -> List<Handover> {
  var passed = List<Handover>(), party = start
  loop {
    step = @steps.get(party) else panic("both sides of a confirmed handover have a step")
    handover =
      step.standing else Handover.of(history.reports[step.own], history.reports[step.other])
    if handover.holder() == party { return [handover] }
    if passed.find(handover) is some(again) { return passed[again..] }
    party = handover.holder()
    passed.push(handover)
  }
}
