// Follows a wagon along the handovers that both sides have reported, to find who last had it beyond
// doubt. Clocks can put quick handovers out of order, so this goes by each party's own order.
import ./agreement { Handover, Testimony }
import ./history { History }
import ./names { Party }
import ./report { clock_tolerance, Report, Route }

// A handover, and the report of it that one side was paired by.
data Step { handover: Handover, own: Report }

pub type Trail {
  waiting: Map<Route, Deque<Report>> = Map(),  // for the other side's report, in order
  steps: Map<Party, Step> = Map(),             // each party's last confirmed handover

  // The receivers in the most recently confirmed handover, or in all that tie for that.
  recent: Set<Party> = Set(),
  recent_rank: Int = Int.min_value(),
}

pub fn Trail.new() -> Trail { Trail {} }

// Call this each time that the testimony has heard all the reports of one rank.
pub fn Trail.extend(edit self, history: History, testimony: Testimony, tied: [Report]) {
  for report in tied {
    if testimony.ambiguous.has(report.author()) { continue }

    // A handover that's confirmed late counts from when it was first reported.
    if @take_partner(history, report) is some(first) {
      @advance(history, Handover.of(first, report))
      @note_recent(report.receiver, history.rank(first))
    }

    // While both sides stand by it, it counts from their latest reports, which may be repeats.
    if testimony.confirmation(history, report) is some(handover) {
      if edit @steps.get(report.receiver) is some(step)
          and step.handover.gave.route() == handover.gave.route() {
        step.handover = handover
      }

      @note_recent(report.receiver, history.rank(report))
    }
  }
}

// Reports pair off in order, so that a trip isn't confirmed by the one just before it. Any that
// this report doesn't confirm are too early for later ones too.
fn Trail.take_partner(edit self, history: History, report: Report) -> Report? {
  route = report.route()
  if edit @waiting.get(Route { ..route, side: route.side.opposite() }) is some(others) {
    while others.pop_front() is some(other) {
      if history.are_two_sides(other, report) { return other }
    }
  }

  @waiting.get_or_insert(route, Deque()).push_back(report)
  none
}

fn Trail.advance(edit self, history: History, handover: Handover) {
  for report in [handover.gave, handover.received] {
    author = report.author()
    if @steps.get(author) is some(last) and history.rank(last.own) > history.rank(report) {
      continue
    }

    @steps[author] = Step { handover, own: report }
  }
}

fn Trail.note_recent(edit self, receiver: Party, rank: Int) {
  if rank < @recent_rank { return }
  if rank > @recent_rank { @recent.clear() }
  @recent.add(receiver)
  @recent_rank = rank
}

// Whether this latest report is of its author's last confirmed handover, or repeats that soon
// after.
pub fn Trail.has_confirmed(self, history: History, report: Report) -> Bool {
  own = @steps.get(report.author())?.own else return false
  own.route() == report.route()
    and report.time - own.time <= clock_tolerance
    and history.are_one_trip(own, report)
}

// Returns the last handover that both sides reported, or all of those that tie for last.
pub fn Trail.last_confirmed(self) -> List<Handover> {
  @recent.keys().flat_map(receiver => @end_from(receiver))
}

// The trail ends with a receiver that hasn't passed the wagon on. If it goes round in a circle,
// none of those handovers is last, so they all count.
fn Trail.end_from(self, start: Party) -> List<Handover> {
  var passed = List<Handover>(), party = start
  loop {
    step = @steps.get(party) else panic("both sides of a confirmed handover have a step")
    if step.handover.holder() == party { return [step.handover] }
    if passed.find(step.handover) is some(again) { return passed[again..] }
    passed.push(step.handover)
    party = step.handover.holder()
  }
}
