// The requests that write. Each edits a draft of the State, which is discarded if it's rejected.
import ./filing { Context }
import ./geography { Position }
import ./hours { Hour, Period }
import ./leases { Leases }
import ./names { lessor, Party, Place, Reference, Wagon }
import ./protocol { Command, LessorCommand }
import ./reconcile
import ./rejection { Rejection }
import ./state { State }
import ./statements

const max_wagons = 50_000

// Returns the reply.
pub fn run(edit state: State, context: Context, command: Command) -> Text {
  // **Only its own reports.** A request changes nothing that's filed under another party's name.
  claim every key: (Party, Reference) {
    key.0 == context.caller or state.filings.row(key) == (old state).filings.row(key)
  }

  // Only the lessor changes a lease or a place, or closes a month, and never by a report.
  claim if context.caller != lessor or command is not :manage(_) {
    identical(state.wagons, (old state).wagons)
      and identical(state.places, (old state).places)
      and identical(state.closed_months, (old state).closed_months)
  }

  match command {
    :manage(lessor_command) => {
      if context.caller != lessor { fail Rejection.lessor_only }
      manage(edit state, lessor_command, context.now)
      "OK"
    }
    :report(reference, revision, wagon, unsigned) => {
      content = filing.check(state, context, wagon, unsigned)
      "OK {filing.file(edit state, context, reference, revision, content).name}"
    }
    :withdraw(reference, revision) => {
      "OK {filing.file(edit state, context, reference, revision, :withdrawn).name}"
    }
  }
}

fn manage(edit state: State, command: LessorCommand, now: Moment) {
  match command {
    :set_place(place, position) => set_place(edit state, place, position, now)
    :set_lease(wagon, lease) => set_lease(edit state, wagon, lease, now)
    :cancel_lease(wagon, start) => cancel_lease(edit state, wagon, start, now)
    :close(month) => statements.close(edit state, month, now)
  }
}

fn set_place(edit state: State, place: Place, position: Position, now: Moment) {
  has_moved = state.places.get(place) is some(previous) and previous != position
  state.places.put(place, position)
  if not has_moved { return }

  var wagons = Set<Wagon>()
  for row in state.filings.all() {
    if row.value().content is :report(wagon, report) and report.place == place { wagons.add(wagon) }
  }

  for wagon in wagons { reconcile.refresh(edit state, wagon, now) }
}

fn set_lease(edit state: State, wagon: Wagon, lease: Period, now: Moment) {
  if not state.wagons.has(wagon) and state.wagons.size() >= max_wagons { fail Rejection.quota }
  var leases = state.wagons.get(wagon) else Leases()
  leases.set(lease)
  state.wagons.put(wagon, leases)
  reconcile.refresh(edit state, wagon, now)
}

fn cancel_lease(edit state: State, wagon: Wagon, start: Hour, now: Moment) {
  var leases = state.leases(wagon)
  leases.cancel(start)
  state.wagons.put(wagon, leases)
  reconcile.refresh(edit state, wagon, now)
}
