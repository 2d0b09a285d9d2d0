// The requests that only read. Each shows the caller just what it's a party to.
import ./custody { Span }
import ./flags
import ./history { History }
import ./hours { Month, Period }
import ./names { lessor, Party, Reference, Wagon }
import ./protocol { Query }
import ./proposal { Proposal }
import ./rejection { Rejection }
import ./report { Report }
import ./review { Review, Status }
import ./state { Adjustment, State }
import ./tally { Share }

// A page ends with the wagon that takes it to this many lines.
const page_size = 1_000

// Returns the reply.
pub fn run(state: State, caller: Party, now: Moment, query: Query) -> Text {
  past = hours.ended_by(now)
  match query {
    :timeline(wagon) => {
      state.check_wagon(wagon)
      listing(state.visible_spans(caller, wagon, past).map(span => span_line(wagon, span)))
    }
    :disputes(after) => page(state, after, wagon => dispute_lines(state, caller, wagon, past))
    :reports(wagon) => {
      state.check_wagon(wagon)
      listing(report_lines(state, caller, wagon, _ => true))
    }
    :flagged(after) => page(state, after, wagon => flagged_lines(state, caller, wagon))
    :offers(wagon) => {
      state.check_wagon(wagon)
      listing(proposal_lines(state, wagon, proposal => proposal.stance.concerns(caller)))
    }
    :pending(after) => page(state, after, wagon => pending_lines(state, caller, wagon, past))
    :hours(month, after) => {
      period = hours.of_month(month).overlap(past) else return listing([])
      page(state, after, wagon => share_lines(caller, wagon, state.shares(wagon, period)))
    }
    :statement(month, after) => {
      if not state.closed_months.has(month) { fail Rejection.not_closed }
      page(state, after, wagon => statement_lines(state, caller, wagon, month))
    }
    :adjustments(after) => adjustments_page(state, caller, after)
  }
}

// ## Listings

fn listing(lines: [Text], cursor: Text? = none) -> Text {
  var reply = "OK {lines.size}"
  if cursor is some(last) { reply.add(" more {last}") }
  for line in lines { reply.add("\n{line}") }

  reply
}

// Lists the lines for each wagon that comes after the given one, until the page is full.
fn page(state: State, after: Wagon?, lines_for: fn(Wagon) -> List<Text>) -> Text {
  var lines = List<Text>()
  for row in state.wagons.all().after(after) {
    lines.append(lines_for(row.key()))
    if lines.size >= page_size { return listing(lines, Text(row.key())) }
  }

  listing(lines)
}

// ## Timelines

fn disputes(state: State, caller: Party, wagon: Wagon, past: Period) -> List<Span> {
  state.visible_spans(caller, wagon, past).filter(span => span.custody is :disputed(_, _))
}

fn dispute_lines(state: State, caller: Party, wagon: Wagon, past: Period) -> List<Text> {
  disputes(state, caller, wagon, past).map(span => span_line(wagon, span))
}

fn span_line(wagon: Wagon, span: Span) -> Text {
  custody = match span.custody {
    :held(railway) => "held {railway}"
    :settled(railway) => "settled {railway}"
    :ruled(railway) => "ruled {railway}"
    :disputed(reason, parties) => {
      "disputed {reason.name} {parties.map(party => Text(party)).join(",")}"
    }
  }

  "{wagon} {start_and_end(span.period)} {span.period.length()} {custody}"
}

fn start_and_end(period: Period) -> Text {
  "{hours.format(hours.start_of(period.start))} {hours.format(hours.start_of(period.end))}"
}

// ## Reports

fn flagged_lines(state: State, caller: Party, wagon: Wagon) -> List<Text> {
  if not flags.may_have_lines(state, caller, wagon) { return [] }
  report_lines(state, caller, wagon, status => status is not :paired)
}

fn report_lines(
  state: State,
  caller: Party,
  wagon: Wagon,
  is_wanted: fn(Status) -> Bool,
) -> List<Text> {
  filings = state.reports_for(wagon)
    .filter(((_, filing)) => caller == lessor or filing.report().names(caller))
    .sorted_by(((_, filing)) => listing_order(filing.report()))

  // A status that rested on the hidden reports would tell the caller something about them.
  review = Review(History(filings.map(((_, filing)) => filing.report())), state.places, caller)
  var lines = List<Text>()
  for ((author, reference), filing) in filings {
    report = filing.report()
    status = review.status(report)
    if not is_wanted(status) { continue }

    request = "{report.side.name.upper_ascii()} {reference} {filing.revision} {wagon}"
    handover = "{report.counterparty()} {report.place} {hours.format(report.time)}"
    lines.push("{status.name} {author} {request} {handover}")
  }

  lines
}

// Lines go by time, and a moment's receipts come first. That's so even in a renewal, where the
// History has the return first.
fn listing_order(report: Report) -> (Moment, Bool) { (report.time, report.side is :gave) }

// ## Offers and rulings

fn pending_lines(state: State, caller: Party, wagon: Wagon, past: Period) -> List<Text> {
  open = disputes(state, caller, wagon, past)
  proposal_lines(state, wagon, proposal => overlaps_any(proposal.period, open))
}

// Whether the caller's PENDING lists this proposal, which is on file.
pub fn is_pending(
  state: State,
  caller: Party,
  now: Moment,
  wagon: Wagon,
  proposal: Proposal,
) -> Bool {
  overlaps_any(proposal.period, disputes(state, caller, wagon, hours.ended_by(now)))
}

fn overlaps_any(period: Period, in_order: [Span]) -> Bool {
  ended = in_order.partition_point(span => span.period.end <= period.start)
  in_order.get(ended) is some(next) and next.period.start < period.end
}

fn proposal_lines(state: State, wagon: Wagon, is_wanted: fn(Proposal) -> Bool) -> List<Text> {
  state.proposals_for(wagon)
    .filter(((_, filing)) => is_wanted(filing.proposal()))
    .sorted_by(((key, filing)) => (filing.proposal().period.start, Str(key.0), Str(key.1)))
    .map(((key, filing)) => proposal_line(key.1, filing.revision, wagon, filing.proposal()))
}

fn proposal_line(reference: Reference, revision: Int, wagon: Wagon, proposal: Proposal) -> Text {
  Proposal { stance, period } = proposal
  request = "{stance.kind.verb} {reference} {revision} {wagon}"
  "{stance.author} {request} {start_and_end(period)} {stance.railway}"
}

// ## Hours

fn statement_lines(state: State, caller: Party, wagon: Wagon, month: Month) -> List<Text> {
  statement = state.statements.get((month, wagon)) else return []
  share_lines(caller, wagon, statement.shares)
}

fn share_lines(caller: Party, wagon: Wagon, shares: [Share]) -> List<Text> {
  shares
    .filter(share => caller == lessor or share.party == caller)
    .map(share => share_line(wagon, share))
}

fn share_line(wagon: Wagon, share: Share) -> Text {
  "{wagon} {share.party} {share.agreed} {share.disputed}"
}

// ## Adjustments

// Each caller's adjustments are numbered from 1, since gaps would count other parties'.
fn adjustments_page(state: State, caller: Party, after: Int) -> Text {
  adjustments = if caller == lessor {
    state.adjustments.all().after(after).limit(page_size).values()
  } else {
    last_seen = stored_number(state, caller, after)
    state.adjustments
      .all_with_key(it => it.party, caller)
      .after(last_seen)
      .limit(page_size)
      .values()
  }

  lines = List.filled_by(adjustments.size, i => adjustment_line(after + i + 1, adjustments[i]))
  if lines.size < page_size { listing(lines) } else { listing(lines, "{after + page_size}") }
}

// Finds how far into all the adjustments the party has had `count`, or else returns their end.
fn stored_number(state: State, party: Party, count: Int) -> Int {
  var low = 0, high = Int(state.adjustments.size())
  while low < high {
    middle = (low + high) / 2
    so_far = state.adjustments.all_with_key(it => it.party, party).through(middle).count()
    if so_far < count { low = middle + 1 } else { high = middle }
  }

  low
}

fn adjustment_line(number: Int, adjustment: Adjustment) -> Text {
  change = share_line(adjustment.wagon, adjustment.change)
  "{number} {hours.format(adjustment.made_at.round_down(1s))} {adjustment.month} {change}"
}
