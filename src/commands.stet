// The requests that write. Each edits a draft of the State, which is discarded if it's rejected.
import ./filing { Context }
import ./geography { Position }
import ./hours { Hour, Period }
import ./leases { Leases }
import ./names { lessor, Place, Wagon }
import ./protocol { Command, LessorCommand }
import ./reconcile
import ./rejection { Rejection }
import ./state { State }
import ./statements

const max_wagons = 50_000

// Returns the reply.
pub fn run(edit state: State, context: Context, command: Command) -> Text {
  match command {
    :manage(lessor_command) => {
      if context.caller != lessor { fail Rejection.lessor_only }
      manage(edit state, lessor_command, context.now)
      "OK"
    }
    :report(reference, revision, wagon, unsigned) => {
      content = filing.check(state, context, wagon, unsigned)
      "OK {filing.file(edit state, context, reference, revision, content).name}"
    }
    :withdraw(reference, revision) => {
      "OK {filing.file(edit state, context, reference, revision, :withdrawn).name}"
    }
  }
}

fn manage(edit state: State, command: LessorCommand, now: Moment) {
  match command {
    :set_place(place, position) => set_place(edit state, place, position, now)
    :set_lease(wagon, lease) => set_lease(edit state, wagon, lease, now)
    :cancel_lease(wagon, start) => cancel_lease(edit state, wagon, start, now)
    :close(month) => statements.close(edit state, month, now)
  }
}

fn set_place(edit state: State, place: Place, position: Position, now: Moment) {
  has_moved = state.places.get(place) is some(previous) and previous != position
  state.places.put(place, position)
  if not has_moved { return }

  var wagons = Set<Wagon>()
  for row in state.filings.all() {
    if row.value().content is :report(wagon, report) and report.place == place { wagons.add(wagon) }
  }

  for wagon in wagons { reconcile.refresh(edit state, wagon, now) }
}

fn set_lease(edit state: State, wagon: Wagon, lease: Period, now: Moment) {
  if not state.wagons.has(wagon) and state.wagons.size() >= max_wagons { fail Rejection.quota }
  var leases = state.wagons.get(wagon) else Leases()
  leases.set(lease)
  state.wagons.put(wagon, leases)
  reconcile.refresh(edit state, wagon, now)
}

fn cancel_lease(edit state: State, wagon: Wagon, start: Hour, now: Moment) {
  var leases = state.leases(wagon)
  leases.cancel(start)
  state.wagons.put(wagon, leases)
  reconcile.refresh(edit state, wagon, now)
}
