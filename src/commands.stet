// The requests that write. Each edits a draft of the State, which is discarded if it's rejected.
import ./names { lessor, Party }
import ./protocol { Command }
import ./rejection { Rejection }
import ./state { State }

// Returns the reply.
pub fn run(edit state: State, caller: Party, command: Command) -> Text {
  if caller != lessor { fail Rejection.lessor_only }

  match command {
    :set_place(place, position) => state.places.put(place, position)
  }

  "OK"
}
