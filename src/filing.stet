// Takes in reports and proposals, which may be repeated, corrected or withdrawn, in any order.
import ./audit { is_sound, is_up_to_date, is_valid }
import ./hours { Month, Period }
import ./names { Party, Reference, Wagon }
import ./proposal { Terms }
import ./queries
import ./reconcile
import ./rejection { Rejection }
import ./report { clock_tolerance, Unsigned }
import ./roster
import ./state { Content, Filing, OfferId, Revision, State, Usage }

// These quotas are for each party, so that one can't use up another's room. The allowance is for
// each calendar month.
pub const full_allowance: Usage = Usage { references: 1_000_000, adjustments: 1_000_000 }
const max_filings_per_wagon = 10_000

pub type Outcome = filed | duplicate | superseded

// Who is calling, and what their request is checked against.
pub data Context { caller: Party, now: Moment, allowance: Usage = full_allowance }

pub fn check_report(
  state: State,
  context: Context,
  reference: Reference,
  revision: Revision,
  wagon: Wagon,
  unsigned: Unsigned,
) -> Content {
  state.check_wagon(wagon)
  if not roster.may_name(state, (context.caller, reference), revision, unsigned.other) {
    fail Rejection.unknown_party
  }

  if not state.places.has(unsigned.place) { fail Rejection.unknown_place }
  if unsigned.time > context.now + clock_tolerance { fail Rejection.future }
  :report(wagon, unsigned.signed_by(context.caller) else fail Rejection.same_party)
}

pub fn check_proposal(
  state: State,
  context: Context,
  reference: Reference,
  revision: Revision,
  wagon: Wagon,
  terms: Terms,
) -> Content {
  proposal = terms.signed_by(context.caller)
  state.check_wagon(wagon)
  if not roster.may_name(state, (context.caller, reference), revision, terms.railway) {
    fail Rejection.unknown_party
  }

  :proposal(wagon, proposal)
}

// Only the highest revision under a reference counts, whenever it arrives. Returns none if this one
// is the highest so far, and so has to be filed. `is_same` says whether the request repeats what's
// on file under its own revision.
fn outcome_if_not_new(
  on_file: Filing?,
  revision: Revision,
  is_same: fn(Filing) -> Bool,
) -> Outcome? {
  current = try on_file
  if revision > current.revision { return none }
  if revision < current.revision { return :superseded }
  if not is_same(current) { fail Rejection.revision_used }
  :duplicate
}

// Files a copy of another party's offer, as the caller's own.
pub fn accept(
  edit state: State,
  context: Context,
  reference: Reference,
  revision: Revision,
  picked: OfferId,
) -> Outcome {
  // A repeat has to get its OK even if the offer has since been settled, corrected or withdrawn.
  on_file = state.filings.get((context.caller, reference))
  if outcome_if_not_new(on_file, revision, it => it.accepted == picked) is some(outcome) {
    return outcome
  }

  (wagon, terms) = pending_offer(state, context, picked) else fail Rejection.unknown_offer
  content = check_proposal(state, context, reference, revision, wagon, terms)
  file(edit state, context, reference, revision, content, picked)
}

fn pending_offer(state: State, context: Context, picked: OfferId) -> (Wagon, Terms)? {
  theirs = try state.filings.get((picked.author, picked.reference))
  if picked.author == context.caller or theirs.revision != picked.revision { return none }
  :proposal(wagon, proposal) = theirs.content else return none
  if proposal.stance.kind is not :offer { return none }
  if not queries.is_pending(state, context.caller, context.now, wagon, proposal) { return none }
  (wagon, Terms { kind: :offer, period: proposal.period, railway: proposal.stance.railway })
}

// Files the content, unless the reference already has this revision or a higher one.
pub fn file(
  edit state: State,
  context: Context,
  reference: Reference,
  revision: Revision,
  content: Content,
  accepted: OfferId? = none,
) -> Outcome {
  claim if succeeds and is_valid(old state) and is_checked(old state, context.caller, content) {
    is_valid(state)
  }

  // It's filed just if its revision is the highest so far. Otherwise nothing changes.
  spec on_file = (old state).filings.row((context.caller, reference))
  spec is_newer = revision > (on_file?.revision else 0)
  claim if succeeds and is_newer {
    result == :filed
      and state.filings.row((context.caller, reference)) == Filing { revision, content, accepted }
  }

  claim if succeeds and not is_newer { result != :filed and identical(state, old state) }

  claim if succeeds { is_charged(old state, state, context, Int(on_file is none)) }

  author = context.caller
  current = state.filings.get((author, reference))
  if outcome_if_not_new(current, revision, it => it.content == content) is some(outcome) {
    return outcome
  }

  // A repeat has had its OK by now, even if its hours have since left the caller's timeline.
  if content is :proposal(wagon, proposal) {
    known = known_hours(state, context, wagon, current)
    if not proposal.period.is_covered_by(known) { fail Rejection.unknown_hours }
  }

  var wagons = Set<Wagon>()  // A correction can move a filing from one wagon to another.
  if current is some(replaced) {
    if replaced.content.wagon() is some(wagon) { wagons.add(wagon) }
  } else {
    spend(edit state, context, Usage { references: 1 })
  }

  state.filings.put((author, reference), Filing { revision, content, accepted })
  if content.wagon() is some(wagon) {
    count = state.filings.count_by(it => it.reports, (wagon, author))
      + state.filings.count_by(it => it.proposals, (wagon, author))
    if count > max_filings_per_wagon { fail Rejection.quota }
    wagons.add(wagon)
  }

  prove every other: Wagon {
    wagons.has(other) or audit.is_untouched(old state, state, other)
  }

  proof audit.untouched_stay_up_to_date(old state, state)
  for wagon in wagons {
    invariant if is_valid(old state) and is_checked(old state, author, content) {
      is_sound(state) and every other: Wagon { _rest.has(other) or is_up_to_date(state, other) }
    }

    invariant is_charged(old state, state, context, Int(on_file is none))

    refresh_within_quota(edit state, context, wagon)
  }

  :filed
}

fn known_hours(state: State, context: Context, wagon: Wagon, replaced: Filing?) -> List<Period> {
  spans = state.visible_spans(context.caller, wagon, hours.ended_by(context.now))
  var known = spans.map(span => span.period)
  if replaced?.content is some(:proposal(about, proposal)) and about == wagon {
    known.push(proposal.period)
  }

  known
}

fn refresh_within_quota(edit state: State, context: Context, wagon: Wagon) {
  count_before = state.adjustments.size()
  reconcile.refresh(edit state, wagon, context.now)
  made = state.adjustments.size() - count_before
  if made != 0 { spend(edit state, context, Usage { adjustments: made }) }
}

// Takes the amount from the caller's allowance for the month that the request runs in.
fn spend(edit state: State, context: Context, amount: Usage) {
  key = (context.caller, hours.month_at(context.now))
  var used = state.usage.get(key) else Usage {}
  used.references += amount.references
  used.adjustments += amount.adjustments
  if used.references > context.allowance.references { fail Rejection.quota }
  if used.adjustments > context.allowance.adjustments { fail Rejection.quota }
  state.usage.put(key, used)
}

// ## Proofs

spec fn is_checked(state: State, caller: Party, content: Content) -> Bool {
  if content is :proposal(_, proposal) { return proposal.stance.author == caller }
  :report(_, report) = content else return true
  report.author() == caller and state.places.row(report.place) is not none
}

// The caller's month, and no other, has paid for the new references and adjustments, and isn't
// overdrawn by them.
spec fn is_charged(before: State, after: State, context: Context, new_references: Int) -> Bool {
  key = (context.caller, hours.month_at(context.now))
  (was, now) = (before.usage.row(key) else Usage {}, after.usage.row(key) else Usage {})
  now.references - was.references == new_references
    and now.adjustments - was.adjustments == after.adjustments.size() - before.adjustments.size()
    and now.references <= max(was.references, context.allowance.references)
    and now.adjustments <= max(was.adjustments, context.allowance.adjustments)
    and every other: (Party, Month) {
      other == key or after.usage.row(other) == before.usage.row(other)
    }
}
