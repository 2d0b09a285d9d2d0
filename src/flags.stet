// Keeps a note of who has lines in FLAGGED on each wagon, so that it can skip all the others.
import ./history { History }
import ./names { Party, Wagon }
import ./review
import ./state { Flags, State }

// A wagon that an earlier version saved may have no note yet, and then it can't be skipped.
pub fn may_have_lines(state: State, caller: Party, wagon: Wagon) -> Bool {
  flags = state.flags.get(wagon) else return true
  flags.viewers.has(caller)
}

pub fn update(edit state: State, wagon: Wagon, history: History) {
  flags = Flags { viewers: review.viewers_with_flags(history, state.places) }
  if state.flags.get(wagon) != flags { state.flags.put(wagon, flags) }
}

// No wagon is ever removed.
pub fn are_complete(state: State) -> Bool { state.flags.size() == state.wagons.size() }

// Adds the notes that are missing. It changes no timeline.
pub fn fill_in(edit state: State) {
  for wagon in state.wagons.all().keys() {
    if not state.flags.has(wagon) { update(edit state, wagon, state.history(wagon)) }
  }
}
