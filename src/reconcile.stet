// Keeps the stored timelines in step with the reports, leases and places that they're built from.
import ./names { Wagon }
import ./state { State }
import ./statements
import ./timeline

// Call this in every change that could alter the wagon's timeline.
pub fn refresh(edit state: State, wagon: Wagon, now: Moment) {
  history = state.history(wagon)
  before = Set.of(state.timeline(wagon))
  after = Set.of(
    state.leases(wagon).periods.flat_map(lease => timeline.build(history, state.places, lease))
  )

  removed = before.difference(after).keys()
  added = after.difference(before).keys()
  for span in removed { state.spans.remove((wagon, span.period.end)) }
  for span in added { state.spans.insert((wagon, span.period.end), span) }

  statements.adjust(edit state, wagon, removed, added, now)
}
