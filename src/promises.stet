// Rules 1, 2 and 4 in NOTES.md, proved of the stored data. A new server's State is valid, and
// `State.rules` proves that every change keeps it so.
import ./accounts { Account }
import ./audit { is_leased, is_valid, reports_on }
import ./consent { may_charge }
import ./hours { Hour }
import ./liability { owes }
import ./names { Party, Reference, Wagon }
import ./report { Report }
import ./state { State }

spec fn is_in_span(state: State, wagon: Wagon, hour: Int, end: Hour) -> Bool {
  state.spans.row((wagon, end)) is some(span) and span.period.has(hour)
}

spec fn is_held_by(state: State, wagon: Wagon, hour: Int, railway: Party) -> Bool {
  any end: Hour {
    state.spans.row((wagon, end)) is some(span)
      and span.period.has(hour)
      and span.custody == :held(railway)
  }
}

// **Every hour once.** A leased hour is in exactly one stored span, and any other hour is in none.
pub proof fn every_hour_is_stored_once(state: State, wagon: Wagon, hour: Int) {
  require is_valid(state)

  claim is_leased(state.wagons, wagon, hour)
    == any end: Hour { is_in_span(state, wagon, hour, end) }
  claim every a: Hour {
    every b: Hour {
      if is_in_span(state, wagon, hour, a) and is_in_span(state, wagon, hour, b) { a == b }
    }
  }
}

// **Never stale.** A railway holds just the leased hours that it owes for, going by the reports and
// places that are on file now.
pub proof fn railway_holds_what_it_owes(state: State, wagon: Wagon, hour: Int, railway: Party) {
  require is_valid(state)

  claim is_held_by(state, wagon, hour, railway)
    == (is_leased(state.wagons, wagon, hour)
      and owes(reports_on(state.filings, wagon), state.places, hour, railway))
}

// **One word alone.** While only one party's filings change, no hour passes from one railway to
// another, whatever happens to leases and places. `commands.run` claims that a request changes only
// its caller's filings, so this covers any number of requests from one caller.
pub proof fn one_caller_never_shifts_an_hour(
  before: State,
  after: State,
  caller: Party,
  wagon: Wagon,
  hour: Int,
  from: Party,
  to: Party,
) {
  require is_valid(before),
    is_valid(after),
    audit.differ_only_under(caller, before.filings, after.filings)
  require is_held_by(before, wagon, hour, from), is_held_by(after, wagon, hour, to)

  claim from == to

  (was, now) = (reports_on(before.filings, wagon), reports_on(after.filings, wagon))

  // Each holder had both sides' word for the hour, in the reports of its own time.
  prove may_charge(was, hour, from) by { railway_holds_what_it_owes(before, wagon, hour, from) }
  prove may_charge(now, hour, to) by { railway_holds_what_it_owes(after, wagon, hour, to) }
  prove every report: Report {
    consent.author_of(report) == caller
      or audit.is_on_file(before.filings, wagon, report)
        == audit.is_on_file(after.filings, wagon, report)
  }

  consent.one_party_never_shifts_an_hour(caller, was, now, hour, from, to)
}

// **The books balance.** A closed month's statement plus its adjustments equals the hours that the
// stored timeline has now, for each wagon and party, both agreed and disputed.
pub proof fn adjustments_make_up_the_difference(state: State, account: Account) {
  require is_valid(state), account.is_closed(state)

  claim account.stated(state) + account.adjusted(state) == account.hours_now(state.spans)
}
