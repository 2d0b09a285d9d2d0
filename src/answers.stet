// What an OK says about the stored data, for each command. This is only for proofs.
import ./audit
import ./names { lessor, Party, Reference, Wagon }
import ./proposal { Terms }
import ./protocol { Command }
import ./report { Unsigned }
import ./roster
import ./state { Content, Filing, Filings, OfferId, State }

pub spec fn is_carried_out(command: Command, caller: Party, before: State, after: State) -> Bool {
  match command {
    :manage(:set_place(place, position)) => after.places.row(place) == position
    :manage(:set_lease(wagon, lease)) => {
      after.wagons.row(wagon) is some(leases) and leases.periods.has(lease)
    }
    :manage(:cancel_lease(wagon, start)) => not audit.is_leased(after.wagons, wagon, start)
    :manage(:close(month)) => after.closed_months.row(month) is not none
    :withdraw(reference, revision) => {
      revision < (before.filings.row((caller, reference))?.revision else 0)
        or after.filings.row((caller, reference)) == Filing { revision, content: :withdrawn }
    }
    :report(reference, revision, wagon, sent) => {
      revision < (before.filings.row((caller, reference))?.revision else 0)
        or (after.filings.row((caller, reference)) is some(kept)
          and kept.revision == revision
          and says_the_same(kept.content, caller, wagon, sent))
    }
    :propose(reference, revision, wagon, sent) => {
      revision < (before.filings.row((caller, reference))?.revision else 0)
        or (after.filings.row((caller, reference)) is some(kept)
          and kept.revision == revision
          and proposes_the_same(kept.content, caller, wagon, sent))
    }
    :accept(reference, revision, picked) => {
      revision < (before.filings.row((caller, reference))?.revision else 0)
        or (after.filings.row((caller, reference)) is some(kept)
          and kept.revision == revision
          and kept.accepted == picked)
    }
  }
}

spec fn says_the_same(content: Content, caller: Party, wagon: Wagon, sent: Unsigned) -> Bool {
  :report(about, report) = content else return false
  sides = if sent.side is :gave { (caller, sent.other) } else { (sent.other, caller) }
  about == wagon
    and (report.giver, report.receiver) == sides
    and (report.side, report.place, report.time) == (sent.side, sent.place, sent.time)
}

spec fn proposes_the_same(content: Content, caller: Party, wagon: Wagon, sent: Terms) -> Bool {
  :proposal(about, kept) = content else return false
  (about, kept.period) == (wagon, sent.period)
    and (kept.stance.kind, kept.stance.author) == (sent.kind, caller)
    and kept.stance.railway == sent.railway
}

// The only change is that the key now has an offer with the terms of another party's.
pub spec fn is_copied(
  picked: OfferId,
  key: (Party, Reference),
  before: Filings,
  after: Filings,
) -> Bool {
  theirs = before.row((picked.author, picked.reference)) else return false
  :proposal(wagon, offer) = theirs.content else return false
  terms = Terms { kind: :offer, period: offer.period, railway: offer.stance.railway }
  picked.author != key.0
    and (theirs.revision, offer.stance.kind) == (picked.revision, :offer)
    and (after.row(key) is some(kept) and proposes_the_same(kept.content, key.0, wagon, terms))
    and every other: (Party, Reference) { other == key or after.row(other) == before.row(other) }
}

// ## Repeats

// The filing has had an OK, or is superseded. Nothing here depends on who is in TOKENS now, or on
// an allowance.
pub spec fn is_answered(state: State, caller: Party, command: Command) -> Bool {
  is_carried_out(command, caller, state, state) and match command {
    :manage(_) => false
    :withdraw(_, _) | :accept(_, _, _) => true
    :report(reference, revision, wagon, sent) => {
      state.wagons.row(wagon) is not none
        and state.places.row(sent.place) is not none
        and sent.other != caller
        and roster.may_name(state, (caller, reference), revision, sent.other)
    }
    :propose(reference, revision, wagon, sent) => {
      state.wagons.row(wagon) is not none
        and (sent.kind is :offer or caller == lessor)
        and sent.railway != lessor
        and roster.may_name(state, (caller, reference), revision, sent.railway)
    }
  }
}

pub spec fn keeps_answers(before: State, after: State) -> Bool {
  every caller: Party {
    every command: Command {
      if is_answered(before, caller, command) { is_answered(after, caller, command) }
    }
  }
}

pub spec fn is_early(command: Command, now: Moment) -> Bool {
  command is :report(_, _, _, sent) and sent.time > now + 2h
}
