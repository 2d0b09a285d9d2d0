// The stored data, and the rules that every change to it has to follow.
import server/saved_state
import server/store
import ./audit
import ./counting { Column }
import ./custody { Span }
import ./geography { Atlas }
import ./history { History }
import ./hours { Hour, Month, Period }
import ./leases { Leases }
import ./names { Party, Reference, Wagon }
import ./proposal { Proposal }
import ./rejection { Rejection }
import ./report { Report }
import ./tally { Share }

pub type Revision = Int where it >= 1

// A withdrawal stays on file, so that a late copy of its report can't bring that back.
pub type Content = report(Wagon, Report) | withdrawn | proposal(Wagon, Proposal)

pub fn Content.wagon(self) -> Wagon? {
  match self {
    :report(wagon, _) | :proposal(wagon, _) => wagon
    :withdrawn => none
  }
}

// One revision of an offer, as its line in PENDING gives it.
pub data OfferId { author: Party, reference: Reference, revision: Revision }

// An acceptance has its own copy of the terms. `accepted` only serves to recognize a repeat, since
// that offer may be gone by then.
pub data Filing { revision: Revision, content: Content, accepted: OfferId? = none }
  where accepted is none or content is :proposal(_, _)

// Each is by wagon and author.
pub data FilingIndexes {
  reports: store.Index<(Wagon, Party)>,
  proposals: store.Index<(Wagon, Party)>,
}

pub FilingIndexes is store.Indexes<(Party, Reference), Filing> {
  fn add_keys(edit self, key: (Party, Reference), filing: Filing) {
    (author, _) = key
    if filing.content is :report(wagon, _) { @reports.add((wagon, author)) }
    if filing.content is :proposal(wagon, _) { @proposals.add((wagon, author)) }
  }
}

// One wagon's hours in one month, as they stood when the month was closed.
pub data Statement { shares: List<Share> }

// A change to one party's hours in a month that had already closed.
pub data Adjustment { month: Month, wagon: Wagon, change: Share, made_at: Moment }

pub data AdjustmentIndexes { party: store.Index<Party> }

pub AdjustmentIndexes is store.Indexes<Int, Adjustment> {
  fn add_keys(edit self, _number: Int, adjustment: Adjustment) {
    @party.add(adjustment.change.party)
  }
}

// The callers for whom some report on a wagon isn't `paired`, in order of name.
pub data Flags { viewers: List<Party> }

// A party's new references, and the adjustments that its filings cause for anyone.
pub data Usage { references: Int = 0, adjustments: Int = 0 }

pub type Wagons = store.Table<Wagon, Leases>
pub type Filings = store.Table<(Party, Reference), Filing, store.InMemory, FilingIndexes>
pub type Spans = store.Table<(Wagon, Hour), Span>

pub data State {
  parties: store.Table<Party, Moment> = store.Table(),  // when each was put on the roster
  places: Atlas = store.Table(),
  wagons: Wagons = store.Table(),
  filings: Filings = store.Table(),

  // The revision that each filing had when the roster began, if that wasn't its first.
  revisions_before_roster: store.Table<(Party, Reference), Revision> = store.Table(),

  // The timelines, which are built from the tables above. A span's key has the hour that it ends.
  spans: Spans = store.Table(),

  // These are built from them too. A version that changes any report's status has to drop them.
  flags: store.Table<Wagon, Flags> = store.Table(),

  closed_months: store.Table<Month, Moment> = store.Table(),  // when each was closed
  statements: store.Table<(Month, Wagon), Statement> = store.Table(),

  // These are numbered from 1, in the order that they were made.
  adjustments: store.Table<Int, Adjustment, store.InMemory, AdjustmentIndexes> = store.Table(),

  // Earlier months are kept, so that setting the clock back renews nothing.
  usage: store.Table<(Party, Month), Usage> = store.Table(),
}

pub State is store.Tables { removed = ["adjustments_caused"] }

pub const database = saved_state.Database<State>.new()

pub State is saved_state.Stored {
  // This runs after every change, and nothing is saved if a rule is broken.
  fn rules(before: State, after: State, edit tx: saved_state.Tx) {
    leased = after.wagons.total_change(before.wagons, leases => leases.total_hours())
    accounted_for = after.spans.total_change(before.spans, span => span.period.length())
    tx.guard_rule("the timelines have as many hours as the leases", accounted_for == leased)

    own_name = after.filings.all_changes(before.filings, ((party, _), _, filing) => {
      match filing?.content {
        some(:report(_, report)) => report.author() == party
        some(:proposal(_, proposal)) => proposal.stance.author == party
        some(:withdrawn) | none => true
      }
    })

    kept_own_name = tx.keeps_rule("a filing is kept under its author's name", own_name)
    proved require kept_own_name

    stays_known = after.parties.all_old_rows(before.parties, _ => false)
    kept_stays_known = tx.keeps_rule("a party stays on the roster", stays_known)
    proved require kept_stays_known

    stays_closed = after.closed_months.all_old_rows(before.closed_months, _ => false)
    kept_stays_closed = tx.keeps_rule("a closed month stays closed", stays_closed)
    proved require kept_stays_closed

    statements_are_fixed = after.statements.all_changes(before.statements, ((month, _), _, _) => {
      not before.closed_months.has(month)
    })

    kept_statements_are_fixed =
      tx.keeps_rule("a closed statement never changes", statements_are_fixed)
    proved require kept_statements_are_fixed

    adjustments_are_fixed = after.adjustments.all_old_rows(before.adjustments, _ => false)
    kept_adjustments_are_fixed =
      tx.keeps_rule("an adjustment is never changed or removed", adjustments_are_fixed)
    proved require kept_adjustments_are_fixed

    // This one is only proved, and never runs.
    if not tx.skips_proof {
      proved require if audit.is_valid(before) { audit.is_valid(after) }
    }
  }
}

pub fn State.leases(self, wagon: Wagon) -> Leases {
  @wagons.get(wagon) else fail Rejection.unknown_wagon
}

pub fn State.check_wagon(self, wagon: Wagon) {
  if not @wagons.has(wagon) { fail Rejection.unknown_wagon }
}

pub fn State.reports_for(self, wagon: Wagon) -> List<((Party, Reference), Filing)> {
  claim every (key, filing) in result {
    @filings.row(key) == filing and filing.content is :report(about, _) and about == wagon
  }

  claim every key: (Party, Reference) {
    if @filings.row(key) is some(filing)
        and filing.content is :report(about, _)
        and about == wagon {
      result.has((key, filing))
    }
  }

  @filings.all_by(it => it.reports).under(wagon).to_list()
}

pub fn State.history(self, wagon: Wagon) -> History {
  claim every report: Report {
    result.reports.has(report) == audit.is_on_file(@filings, wagon, report)
  }

  var reports = List<Report>()
  for row in @filings.all_by(it => it.reports).under(wagon) {
    invariant every report in reports { audit.is_on_file(@filings, wagon, report) }
    invariant every key: (Party, Reference) {
      if @filings.row(key)?.content is some(:report(about, report)) and about == wagon {
        _rest.rows_left().has(key) or reports.has(report)
      }
    }

    reports.push(row.value().report())
  }

  History(reports)
}

// This is for a filing from `reports_for`.
pub fn Filing.report(self) -> Report {
  :report(_, report) = @content else panic("the index of reports has nothing else")
  report
}

pub fn State.proposals_for(self, wagon: Wagon) -> List<((Party, Reference), Filing)> {
  claim every (key, filing) in result {
    @filings.row(key) == filing and filing.content is :proposal(about, _) and about == wagon
  }

  claim every key: (Party, Reference) {
    if @filings.row(key) is some(filing)
        and filing.content is :proposal(about, _)
        and about == wagon {
      result.has((key, filing))
    }
  }

  @filings.all_by(it => it.proposals).under(wagon).to_list()
}

pub fn State.proposals(self, wagon: Wagon) -> List<Proposal> {
  claim every proposal: Proposal {
    result.has(proposal) == audit.is_proposed(@filings, wagon, proposal)
  }

  @proposals_for(wagon).map(((_, filing)) => filing.proposal())
}

// This is for a filing from `proposals_for`.
pub fn Filing.proposal(self) -> Proposal {
  :proposal(_, proposal) = @content else panic("the index of proposals has nothing else")
  proposal
}

pub fn State.timeline(self, wagon: Wagon) -> List<Span> {
  claim if audit.is_orderly(@spans, wagon) { audit.lists_timeline(result, @spans, wagon) }

  @spans.all().under(wagon).values()
}

// Returns the part of the wagon's timeline that's inside the period.
pub fn State.spans_in(self, wagon: Wagon, period: Period) -> List<Span> {
  claim if audit.is_orderly(@spans, wagon) {
    counting.is_part_within(result, audit.timeline_of(@spans, wagon), period)
  }

  var found = List<Span>()
  spec var reached: Int = period.start  // the end of the last span that was read
  spec is_orderly = audit.is_orderly(@spans, wagon)
  for row in @spans.all().under(wagon).after((wagon, period.start)) {
    invariant reached >= period.start
    invariant every key: (Wagon, Hour) {
      _rest.rows_left().has(key)
        == (key.0 == wagon and key.1 > reached and @spans.row(key) is not none)
    }

    invariant found.is_empty()
      or (Hour.of(reached) is some(end) and @spans.row((wagon, end)) is not none)
    invariant if is_orderly {
      counting.are_disjoint(found) and every part in found { part.period.end <= reached }
    }

    invariant if is_orderly {
      every part in found {
        any span: Span {
          audit.is_stored(@spans, wagon, span) and counting.is_clipped(part, span, period)
        }
      }
    }

    invariant if is_orderly {
      every span: Span {
        if audit.is_stored(@spans, wagon, span) and period.start < span.period.end <= reached {
          any part in found { counting.is_clipped(part, span, period) }
        }
      }
    }

    found.push(row.value().within(period) else break)
    spec reached = row.key().1
  }

  found
}

// Returns as much of that as the party may see.
pub fn State.visible_spans(self, party: Party, wagon: Wagon, period: Period) -> List<Span> {
  @spans_in(wagon, period).filter(span => span.custody.concerns(party))
}

// Returns each party's hours with the wagon in the period. HOURS and CLOSE both use this.
pub fn State.shares(self, wagon: Wagon, period: Period) -> List<Share> {
  claim if audit.is_orderly(@spans, wagon) {
    every column: Column {
      column.total(result)
        == column.hours(audit.timeline_of(@spans, wagon), period.start, period.end)
    }
  }

  parts = @spans_in(wagon, period)
  proof if audit.is_orderly(@spans, wagon) {
    counting.lengths_are_hours(parts, audit.timeline_of(@spans, wagon), period)
  }

  tally.shares(parts)
}
