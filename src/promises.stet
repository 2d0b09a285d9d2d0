// Rules 1 to 5 in NOTES.md, proved of the stored data. A new server's State is valid, and
// `State.rules` proves that every change keeps it so, and that none alters a closed statement.
import ./accounts { Account }
import ./answers
import ./audit { evidence_on, is_leased, is_valid, proposals_on, reports_on }
import ./consent { may_charge }
import ./custody { Custody }
import ./hours { Hour }
import ./liability { is_right, owes }
import ./names { lessor, Party, Reference, Wagon }
import ./payment { all_name, has_offered, is_paid_by }
import ./proposal { Stance }
import ./report { Report }
import ./state { OfferId, State }

spec fn is_in_span(state: State, wagon: Wagon, hour: Int, end: Hour) -> Bool {
  state.spans.row((wagon, end)) is some(span) and span.period.has(hour)
}

spec fn has_custody(state: State, wagon: Wagon, hour: Int, custody: Custody) -> Bool {
  any end: Hour {
    state.spans.row((wagon, end)) is some(span)
      and span.period.has(hour)
      and span.custody == custody
  }
}

spec fn is_held_by(state: State, wagon: Wagon, hour: Int, railway: Party) -> Bool {
  has_custody(state, wagon, hour, :held(railway))
}

spec fn stances_on(state: State, wagon: Wagon, hour: Int) -> [Stance] {
  payment.stances_at(proposals_on(state.filings, wagon), hour)
}

// **Every hour once.** A leased hour is in exactly one stored span, and any other hour is in none.
pub proof fn every_hour_is_stored_once(state: State, wagon: Wagon, hour: Int) {
  require is_valid(state)

  claim is_leased(state.wagons, wagon, hour)
    == any end: Hour { is_in_span(state, wagon, hour, end) }
  claim every a: Hour {
    every b: Hour {
      if is_in_span(state, wagon, hour, a) and is_in_span(state, wagon, hour, b) { a == b }
    }
  }
}

// **Three steps.** Each stored hour is what the offers and rulings on file now make of the reports'
// answer. If that's a dispute, this doesn't say who its parties are.
pub proof fn stored_hour_is_fair(state: State, wagon: Wagon, hour: Int, custody: Custody) {
  require is_valid(state), has_custody(state, wagon, hour, custody)

  claim any reported: Custody {
    is_right(reports_on(state.filings, wagon), state.places, hour, reported)
      and payment.follows(reported, stances_on(state, wagon, hour), custody)
  }

  prove audit.is_up_to_date(state, wagon)
}

// **Never stale.** A railway holds just the leased hours that it owes for, going by the reports and
// places that are on file now, and for which no offer or ruling names another.
pub proof fn railway_holds_what_it_owes(state: State, wagon: Wagon, hour: Int, railway: Party) {
  require is_valid(state)

  claim is_held_by(state, wagon, hour, railway)
    == (is_leased(state.wagons, wagon, hour)
      and owes(reports_on(state.filings, wagon), state.places, hour, railway)
      and every stance in stances_on(state, wagon, hour) { stance.railway == railway })

  every_hour_is_stored_once(state, wagon, hour)
  prove every custody: Custody {
    if has_custody(state, wagon, hour, custody) {
      (custody == :held(railway))
        == (owes(reports_on(state.filings, wagon), state.places, hour, railway)
          and every stance in stances_on(state, wagon, hour) { stance.railway == railway })
    }
  } by {
    stored_hour_is_fair(state, wagon, hour, custody)
  }
}

// **Two words or a ruling.** A railway pays only on its own report or offer and another party's, or
// by the lessor's ruling. It never pays against a ruling, nor against an offer unless it's ruled.
pub proof fn railway_pays_only_with_cause(
  state: State,
  wagon: Wagon,
  hour: Int,
  custody: Custody,
  railway: Party,
) {
  require is_valid(state), has_custody(state, wagon, hour, custody), is_paid_by(custody, railway)

  spec stances = stances_on(state, wagon, hour)
  claim railway != lessor and all_name(stances, :ruling, railway)
  claim custody is :ruled(_) or all_name(stances, :offer, railway)
  claim if custody is :held(_) { may_charge(reports_on(state.filings, wagon), hour, railway) }
  claim if custody is :settled(_) {
    has_offered(stances, railway)
      and any stance in stances { stance.kind == :offer and stance.author != railway }
  }

  claim if custody is :ruled(_) {
    any stance in stances { stance.kind == :ruling and stance.author == lessor }
  }

  stored_hour_is_fair(state, wagon, hour, custody)
}

// **One word alone.** While only one party's filings change, no hour passes from one holder to
// another, whatever happens to leases and places. `commands.run` claims that a request changes only
// its caller's filings, so this covers any number of requests from one caller.
pub proof fn one_caller_never_shifts_an_hour(
  before: State,
  after: State,
  caller: Party,
  wagon: Wagon,
  hour: Int,
  from: Party,
  to: Party,
) {
  require is_valid(before),
    is_valid(after),
    audit.differ_only_under(caller, before.filings, after.filings)
  require is_held_by(before, wagon, hour, from), is_held_by(after, wagon, hour, to)

  claim from == to

  (was, now) = (reports_on(before.filings, wagon), reports_on(after.filings, wagon))

  // Each holder had both sides' word for the hour, in the reports of its own time.
  prove may_charge(was, hour, from) by { railway_holds_what_it_owes(before, wagon, hour, from) }
  prove may_charge(now, hour, to) by { railway_holds_what_it_owes(after, wagon, hour, to) }
  prove every report: Report {
    consent.author_of(report) == caller
      or audit.is_on_file(before.filings, wagon, report)
        == audit.is_on_file(after.filings, wagon, report)
  }

  consent.one_party_never_shifts_an_hour(caller, was, now, hour, from, to)
}

// The same goes for settled and ruled hours, while the hour's rulings stay the same.
pub proof fn one_caller_never_changes_who_pays(
  before: State,
  after: State,
  caller: Party,
  wagon: Wagon,
  hour: Int,
  custodies: (Custody, Custody),
  from: Party,
  to: Party,
) {
  require is_valid(before),
    is_valid(after),
    audit.differ_only_under(caller, before.filings, after.filings)
  require has_custody(before, wagon, hour, custodies.0), is_paid_by(custodies.0, from)
  require has_custody(after, wagon, hour, custodies.1), is_paid_by(custodies.1, to)
  require every stance: Stance {
    if stance.kind == :ruling {
      stances_on(before, wagon, hour).has(stance) == stances_on(after, wagon, hour).has(stance)
    }
  }

  claim from == to

  railway_pays_only_with_cause(before, wagon, hour, custodies.0, from)
  railway_pays_only_with_cause(after, wagon, hour, custodies.1, to)
  if custodies is (:held(_), :held(_)) {
    one_caller_never_shifts_an_hour(before, after, caller, wagon, hour, from, to)
  }

  // A settlement has offers from two parties, so one of them is on file both before and after.
  prove every stance: Stance {
    if stance.author != caller {
      stances_on(before, wagon, hour).has(stance) == stances_on(after, wagon, hour).has(stance)
    }
  }
}

// **Just what it accepted.** After an acceptance, and whatever others send later, its sender has
// offered nothing new but the picked offer's railway for that offer's hours. `commands.run` claims
// what this requires.
pub proof fn acceptance_commits_to_nothing_else(
  before: State,
  after: State,
  later: State,
  key: (Party, Reference),
  picked: OfferId,
  wagon: Wagon,
  hour: Int,
) {
  require is_valid(later), answers.is_copied(picked, key, before.filings, after.filings)
  require every own: (Party, Reference) {
    if own.0 == key.0 { later.filings.row(own) == after.filings.row(own) }
  }

  spec theirs = before.filings.row((picked.author, picked.reference))
  claim every stance in stances_on(later, wagon, hour) {
    if stance.author == key.0 and not stances_on(before, wagon, hour).has(stance) {
      theirs?.content is some(:proposal(about, offer))
        and about == wagon
        and offer.period.has(hour)
        and (stance.kind, stance.railway) == (:offer, offer.stance.railway)
    }
  }

  prove every proposal in proposals_on(later.filings, wagon) {
    proposal.stance.author != key.0
      or proposals_on(before.filings, wagon).has(proposal)
      or after.filings.row(key)?.content == :proposal(wagon, proposal)
  }
}

// **The books balance.** A closed month's statement plus its adjustments equals the hours that the
// stored timeline has now, for each wagon and party, both agreed and disputed.
pub proof fn adjustments_make_up_the_difference(state: State, account: Account) {
  require is_valid(state), account.is_closed(state)

  claim account.stated(state) + account.adjusted(state) == account.hours_now(state.spans)
}
