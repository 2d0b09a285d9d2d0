// What it means for the statements and adjustments to match the timelines. This is only for proofs.
import ./audit { has_same_timeline, timeline_of }
import ./counting { Column }
import ./custody { are_apart, Span }
import ./hours { Month, Period }
import ./names { Wagon }
import ./state { Adjustment, Spans, State }

// One party's agreed or disputed hours, for one wagon in one month.
pub data Account { month: Month, wagon: Wagon, column: Column }

// A closed month's statement plus its adjustments equals its hours now. An open one has neither.
pub spec fn is_balanced(state: State) -> Bool {
  every account: Account {
    account.stated(state) + account.adjusted(state)
      == if account.is_closed(state) { account.hours_now(state.spans) } else { 0 }
  }
}

pub spec fn Account.is_closed(self, state: State) -> Bool {
  state.closed_months.row(@month) is not none
}

pub spec fn Account.stated(self, state: State) -> Int {
  statement = state.statements.row((@month, @wagon)) else return 0
  @column.total(statement.shares)
}

pub spec fn Account.adjusted(self, state: State) -> Int {
  state.adjustments.entries().sum(((_, adjustment)) => @change_by(adjustment))
}

pub spec fn Account.change_by(self, adjustment: Adjustment) -> Int {
  is_ours = adjustment.month == @month and adjustment.wagon == @wagon
  if is_ours { @column.figure(adjustment.change) } else { 0 }
}

pub spec fn Account.hours_now(self, spans: Spans) -> Int { @hours_in(timeline_of(spans, @wagon)) }

pub spec fn Account.hours_in(self, spans: [Span]) -> Int {
  period = period_of(@month) else return 0
  @column.hours(spans, period.start, period.end)
}

pub fn period_of(month: Month) -> Period? {
  if month.year < 1970 { none } else { hours.of_month(month) }
}

// ## Lemmas

pub spec fn is_difference(only: [Span], first: [Span], second: [Span]) -> Bool {
  every span: Span { only.has(span) == (first.has(span) and not second.has(span)) }
}

// The spans that two timelines share cancel out.
pub proof fn only_differences_count(
  account: Account,
  before: [Span],
  after: [Span],
  removed: [Span],
  added: [Span],
) {
  require are_apart(before), are_apart(after)
  require is_difference(removed, before, after), is_difference(added, after, before)

  claim account.hours_in(after) + account.hours_in(removed)
    == account.hours_in(before) + account.hours_in(added)

  if period_of(account.month) is some(period) {
    counting.hours_add_up(account.column, after, removed, before, added, period.start, period.end)
  }
}

pub proof fn hours_move_with_spans(
  before: Spans,
  after: Spans,
  wagon: Wagon,
  removed: [Span],
  added: [Span],
) {
  require every other: Wagon {
    audit.is_orderly(before, other) and audit.is_orderly(after, other)
  }

  require every other: Wagon { other == wagon or has_same_timeline(before, after, other) }
  require is_difference(removed, timeline_of(before, wagon), timeline_of(after, wagon))
  require is_difference(added, timeline_of(after, wagon), timeline_of(before, wagon))

  claim every account: Account {
    account.hours_now(after) == account.hours_now(before) + account.gain(wagon, removed, added)
  } by {
    (was, now) = (timeline_of(before, account.wagon), timeline_of(after, account.wagon))

    // Any other wagon's timeline has no differences.
    if account.wagon == wagon {
      only_differences_count(account, was, now, removed, added)
    } else {
      only_differences_count(account, was, now, [], [])
    }
  }
}

// What the account gains when some of the wagon's spans replace others.
pub spec fn Account.gain(self, wagon: Wagon, removed: [Span], added: [Span]) -> Int {
  if wagon == @wagon { @hours_in(added) - @hours_in(removed) } else { 0 }
}
