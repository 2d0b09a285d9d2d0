// Follows a wagon along the handovers that both sides have reported, to find who last had it beyond
// doubt. Clocks can put quick handovers out of order, so this goes by each party's own order.
import ./agreement { Handover, Testimony }
import ./history { History, Rank }
import ./names { Party }
import ./report { clock_tolerance, Report, Route }
import ./trips

// A report's place in the history.
type Position = Int

// A confirmed handover, as one of its sides sees it.
data Step {
  own: Position,
  other: Position,
  standing: Handover? = none,  // the last reports of it that both stood by, which may be repeats
}

pub type Trail {
  traced: Position = 0,
  waiting: Map<Route, Deque<Position>> = Map(),  // for the other side's report, in order
  steps: Map<Party, Step> = Map(),               // each party's last

  // The receivers in the most recently confirmed handover, or in all that tie for that.
  recent: Set<Party> = Set(),
  recent_rank: Rank? = none,
}

pub fn Trail.new() -> Trail { Trail {} }

// Call this after each report that the testimony hears. It waits for all those that tie, since a
// party's two different reports for one moment confirm nothing.
pub fn Trail.catch_up(edit self, history: History, testimony: Testimony, heard: Size) {
  rank = history.rank(history.reports[@traced])
  if history.reports.get(heard) is some(next) and history.rank(next) == rank { return }

  for at in @traced..heard {
    report = history.reports[at]
    if testimony.ambiguous.has(report.author()) { continue }

    // A handover that's confirmed late counts from when it was first reported.
    if @take_partner(history, at) is some(first) {
      @advance(report.author(), Step { own: at, other: first })
      @advance(report.counterparty(), Step { own: first, other: at })
      @note_recent(report.receiver, history.rank(history.reports[first]))
    }

    // While both sides stand by it, it counts from the later of their reports.
    handover = testimony.confirmation(history, report) else continue
    @note_recent(report.receiver, rank)
    if edit @steps.get(report.receiver) is some(step)
        and history.reports[step.own].is_like(handover.received) {
      step.standing = handover
    }
  }

  @traced = heard
}

// Reports pair off in order, so that a trip isn't confirmed by the one just before it. Any that
// this report doesn't confirm are too early for later ones too.
fn Trail.take_partner(edit self, history: History, at: Position) -> Position? {
  report = history.reports[at]
  route = report.route()
  if edit @waiting.get(route.answered()) is some(others) {
    while others.pop_front() is some(other) {
      if trips.confirm_each_other(history, history.reports[other], report) { return other }
    }
  }

  @waiting.get_or_insert(route, Deque()).push_back(at)
  none
}

fn Trail.advance(edit self, party: Party, take step: Step) {
  if @steps.get(party) is some(last) and last.own > step.own { return }
  @steps[party] = step
}

fn Trail.note_recent(edit self, receiver: Party, rank: Rank) {
  if @recent_rank is some(newest) and rank < newest { return }
  if @recent_rank != rank { @recent.clear() }
  @recent.add(receiver)
  @recent_rank = rank
}

// Whether a party's latest report is of its last confirmed handover, or repeats that soon after.
pub fn Trail.has_confirmed(self, history: History, report: Report) -> Bool {
  own = history.reports[@steps.get(report.author())?.own else return false]
  own.is_like(report)
    and report.time - own.time <= clock_tolerance
    and trips.are_one_trip(history, own, report)
}

// Returns the last handover that both sides reported, or all of those that tie for last.
pub fn Trail.last_confirmed(self, history: History) -> List<Handover> {
  @recent.keys().flat_map(receiver => @end_from(history, receiver))
}

// The trail ends with a receiver that hasn't passed the wagon on. If it goes round in a circle,
// none of those handovers is last, so they all count.
fn Trail.end_from(self, history: History, start: Party) -> List<Handover> {
  var passed = List<Handover>(), party = start
  loop {
    step = @steps.get(party) else panic("both sides of a confirmed handover have a step")
    handover =
      step.standing else Handover.of(history.reports[step.own], history.reports[step.other])
    if handover.holder() == party { return [handover] }
    if passed.find(handover) is some(again) { return passed[again..] }
    party = handover.holder()
    passed.push(handover)
  }
}
