// Keeps the stored timelines and flags in step with the filings, leases and places that they're
// built from.
import ./accounts { is_difference }
import ./audit {
  has_same_timeline, is_leased, is_orderly, is_sound, is_stored, is_up_to_date, lists_timeline,
  evidence_on,
}
import ./counting { are_disjoint }
import ./custody { are_apart, has_hour, Span }
import ./flags
import ./history { History }
import ./hours { Hour }
import ./names { Wagon }
import ./payment { Evidence, is_all_fair }
import ./report { Report }
import ./settlement
import ./state { Spans, State }
import ./statements
import ./timeline

// Call this in every change that could alter the wagon's timeline, or its reports' statuses.
pub fn refresh(edit state: State, wagon: Wagon, now: Moment) {
  claim if succeeds and is_sound(old state) { is_refreshed(old state, state, wagon) }

  history = state.history(wagon)
  flags.update(edit state, wagon, history)

  before = state.timeline(wagon)
  after = rebuild(state, wagon, history)
  (removed, added) = differences(before, after)
  spec was = state.spans
  replace_spans(edit state.spans, wagon, removed, added)
  prove if is_orderly(was, wagon) { lists_timeline(after, state.spans, wagon) }
  proof if is_sound(old state) {
    prove are_disjoint(removed) and are_disjoint(added)
    accounts.hours_move_with_spans(was, state.spans, wagon, removed, added)
  }

  statements.adjust(edit state, wagon, removed, added, now)
  proof audit.untouched_stay_up_to_date(old state, state)
}

// The wagon's timeline is now up to date, and so is each one that was before.
pub spec fn is_refreshed(before: State, after: State, wagon: Wagon) -> Bool {
  is_sound(after) and every other: Wagon {
    if other == wagon or is_up_to_date(before, other) { is_up_to_date(after, other) }
  }
}

fn rebuild(state: State, wagon: Wagon, history: History) -> List<Span> {
  proved require every report: Report {
    history.reports.has(report) == audit.is_on_file(state.filings, wagon, report)
  }

  claim if succeeds { are_apart(result) }
  claim if succeeds {
    every hour: Int {
      is_leased(state.wagons, wagon, hour) == has_hour(result, hour)
    }
  }

  claim if succeeds {
    every span in result {
      is_all_fair(evidence_on(state.filings, wagon), state.places, span)
    }
  }

  leases = state.leases(wagon)
  extent = leases.extent() else return []

  // One timeline is cut to fit all of the leases, so that the reports are only read once.
  later_starts = leases.periods[1..].map(lease => lease.start)
  reported = timeline.build(history, state.places, extent, later_starts)
  proposals = state.proposals(wagon)
  decided = settlement.apply(reported, proposals)
  spans = leases.parts_of(decided)

  spec used = Evidence { reports: history.reports, proposals }
  spec on_file = evidence_on(state.filings, wagon)
  prove every span in decided { is_all_fair(used, state.places, span) }
  prove every span in spans { is_all_fair(on_file, state.places, span) } by {
    payment.stays_fair(used, on_file, state.places, state.places, span)
  }

  spans
}

// Returns the spans that are only in the first list, and those that are only in the second.
fn differences(before: [Span], after: [Span]) -> (List<Span>, List<Span>) {
  claim is_difference(result.0, before, after) and is_difference(result.1, after, before)
  claim if are_apart(before) and are_apart(after) {
    are_disjoint(result.0) and are_disjoint(result.1)
  }

  (first, second) = (Set.of(before), Set.of(after))
  (first.difference(second).keys(), second.difference(first).keys())
}

fn replace_spans(edit spans: Spans, wagon: Wagon, removed: [Span], added: [Span]) {
  claim every other: Wagon { other == wagon or has_same_timeline(old spans, spans, other) }
  claim every span in added { is_stored(spans, wagon, span) }
  claim every end: Hour {
    if not ends_at(added, end) {
      spans.row((wagon, end))
        == if ends_at(removed, end) { none } else { (old spans).row((wagon, end)) }
    }
  }

  for span in removed { spans.remove((wagon, span.period.end)) }
  for span in added { spans.insert((wagon, span.period.end), span) }
}

spec fn ends_at(spans: [Span], end: Int) -> Bool {
  any span in spans { span.period.end == end }
}
