// The requests that write. Each edits a draft of the State, which is discarded if it's rejected.
import ./answers { is_answered, is_carried_out, is_copied, is_early, keeps_answers }
import ./audit { is_sound, is_up_to_date, is_valid }
import ./filing { Context, Outcome }
import ./geography { Position }
import ./hours { Hour, Period }
import ./leases { Leases }
import ./names { lessor, Party, Place, Reference, Wagon }
import ./protocol { Command, LessorCommand }
import ./reconcile
import ./rejection { Rejection }
import ./state { Filing, Filings, State }
import ./statements

const max_wagons = 50_000

// What a command did, if it wasn't rejected. Only a filing's reply has more to say than OK.
pub type Reply = done | filing(Outcome)

pub fn Reply.line(self) -> Text {
  match self {
    :done => "OK"
    :filing(outcome) => "OK {outcome.name}"
  }
}

// Whether the command was a filing that had nothing new, and so changed nothing.
pub fn Reply.is_repeat(self) -> Bool { self is :filing(:duplicate | :superseded) }

pub fn run(edit state: State, context: Context, command: Command) -> Reply {
  // No request leaves a timeline stale, or with a gap or an overlap, or a closed month unbalanced.
  claim if succeeds and is_valid(old state) { is_valid(state) }

  // **Only its own filings.** A request changes nothing that's filed under another party's name.
  claim audit.differ_only_under(context.caller, old state.filings, state.filings)

  // Only the lessor changes a lease or a place, or closes a month, and never by a filing.
  claim if context.caller != lessor or command is not :manage(_) {
    identical(state.wagons, (old state).wagons)
      and identical(state.places, (old state).places)
      and identical(state.closed_months, (old state).closed_months)
  }

  // A request that isn't rejected has done what it asked.
  claim if succeeds { is_carried_out(command, context.caller, old state, state) }

  // An acceptance with a new revision files a copy of the offer. Any other changes nothing.
  claim if succeeds and command is :accept(reference, revision, picked) {
    if revision > ((old state).filings.row((context.caller, reference))?.revision else 0) {
      is_copied(picked, (context.caller, reference), old state.filings, state.filings)
    } else {
      identical(state, old state)
    }
  }

  // **An OK stands.** A filing of any kind that got one gets it again after any other request,
  // unless it's a report, and the clock has been set back so far that it's in the future.
  claim if succeeds and command is not :manage(_) { is_answered(state, context.caller, command) }
  claim if succeeds { keeps_answers(old state, state) }
  claim if is_answered(old state, context.caller, command) and not is_early(command, context.now) {
    succeeds and identical(state, old state)
  }

  match command {
    :manage(lessor_command) => {
      if context.caller != lessor { fail Rejection.lessor_only }
      manage(edit state, lessor_command, context.now)
      :done
    }
    :report(reference, revision, wagon, unsigned) => {
      content = filing.check_report(state, context, reference, revision, wagon, unsigned)
      :filing(filing.file(edit state, context, reference, revision, content))
    }
    :propose(reference, revision, wagon, terms) => {
      content = filing.check_proposal(state, context, reference, revision, wagon, terms)
      :filing(filing.file(edit state, context, reference, revision, content))
    }
    :accept(reference, revision, picked) => {
      :filing(filing.accept(edit state, context, reference, revision, picked))
    }
    :withdraw(reference, revision) => {
      :filing(filing.file(edit state, context, reference, revision, :withdrawn))
    }
  }
}

fn manage(edit state: State, command: LessorCommand, now: Moment) {
  match command {
    :set_place(place, position) => set_place(edit state, place, position, now)
    :set_lease(wagon, lease) => set_lease(edit state, wagon, lease, now)
    :cancel_lease(wagon, start) => cancel_lease(edit state, wagon, start, now)
    :close(month) => statements.close(edit state, month, now)
  }
}

fn set_place(edit state: State, place: Place, position: Position, now: Moment) {
  claim if succeeds and is_valid(old state) { is_valid(state) }

  previous = state.places.get(place)
  if previous == position { return }
  state.places.put(place, position)
  proof audit.untouched_stay_up_to_date(old state, state)
  if previous is none { return }  // No report can name it yet.

  wagons = wagons_reported_at(state.filings, place)
  for wagon in wagons {
    invariant if is_valid(old state) {
      is_sound(state) and every other: Wagon { _rest.has(other) or is_up_to_date(state, other) }
    }

    reconcile.refresh(edit state, wagon, now)
  }
}

fn wagons_reported_at(filings: Filings, place: Place) -> Set<Wagon> {
  claim every key: (Party, Reference) { is_noted(filings.row(key), place, result) }

  var wagons = Set<Wagon>()
  for row in filings.all() {
    invariant every key: (Party, Reference) {
      _rest.rows_left().has(key) or is_noted(filings.row(key), place, wagons)
    }

    if row.value().content is :report(wagon, report) and report.place == place { wagons.add(wagon) }
  }

  wagons
}

fn set_lease(edit state: State, wagon: Wagon, lease: Period, now: Moment) {
  if not state.wagons.has(wagon) and state.wagons.size() >= max_wagons { fail Rejection.quota }
  var leases = state.wagons.get(wagon) else Leases()
  leases.set(lease)
  save_leases(edit state, wagon, leases, now)
}

fn cancel_lease(edit state: State, wagon: Wagon, start: Hour, now: Moment) {
  var leases = state.leases(wagon)
  leases.cancel(start)
  save_leases(edit state, wagon, leases, now)
}

fn save_leases(edit state: State, wagon: Wagon, take leases: Leases, now: Moment) {
  claim if succeeds and is_valid(old state) { is_valid(state) }

  state.wagons.put(wagon, leases)
  proof audit.untouched_stay_up_to_date(old state, state)
  reconcile.refresh(edit state, wagon, now)
}

// ## Proofs

spec fn is_noted(filing: Filing?, place: Place, wagons: Set<Wagon>) -> Bool {
  some(:report(wagon, report)) = filing?.content else return true
  report.place != place or wagons.has(wagon)
}
