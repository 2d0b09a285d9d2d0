// Closes a month, which fixes its statement for good, and records later changes as adjustments.
import ./accounts { Account }
import ./audit { is_valid }
import ./counting { are_disjoint, Column }
import ./custody { Span }
import ./hours { Month, Period }
import ./names { Wagon }
import ./rejection { Rejection }
import ./state { Adjustment, State, Statement }
import ./tally { Share }

// Closing a month again does nothing.
pub fn close(edit state: State, month: Month, now: Moment) {
  claim if succeeds and is_valid(old state) { is_valid(state) }

  // It makes no adjustment, so the books only balance if the statement has all the month's hours.
  claim identical(state.adjustments, (old state).adjustments)

  if state.closed_months.has(month) { return }
  period = hours.of_month(month)
  if now < hours.start_of(period.end) { fail Rejection.future }

  wagons = state.wagons.all().keys()
  for at, wagon in wagons {
    invariant every key: (Month, Wagon) {
      key.0 == month or identical(state.statements.row(key), (old state).statements.row(key))
    }

    invariant if is_valid(old state) {
      every account: Account {
        account.stated(state)
          == account.stated(old state)
            + if account.month == month and wagons[..at].has(account.wagon) {
              account.hours_now(state.spans)
            } else {
              0
            }
      }
    }

    prove not wagons[..at].has(wagon)
    shares = state.shares(wagon, period)
    if not shares.is_empty() {
      state.statements.insert((month, wagon), Statement { shares })
    }
  }

  // Any other wagon has never been leased.
  prove every other: Wagon {
    if is_valid(old state) and not wagons.has(other) {
      audit.timeline_of(state.spans, other).is_empty()
    }
  } by {
    if audit.timeline_of(state.spans, other).first() is some(span) {
      prove audit.is_covered(state.spans, other, span.period.start)
    }
  }

  state.closed_months.insert(month, now)
}

// Records what it means for each closed month that some of a wagon's spans have replaced others.
pub fn adjust(edit state: State, wagon: Wagon, removed: [Span], added: [Span], now: Moment) {
  claim if are_disjoint(removed) and are_disjoint(added) {
    every account: Account {
      account.adjusted(state) - account.adjusted(old state)
        == if account.is_closed(state) { account.gain(wagon, removed, added) } else { 0 }
    }
  }

  months = state.closed_months.all().keys()
  for at, month in months {
    invariant if are_disjoint(removed) and are_disjoint(added) {
      every account: Account {
        account.adjusted(state) - account.adjusted(old state)
          == if months[..at].has(account.month) { account.gain(wagon, removed, added) } else { 0 }
      }
    }

    period = hours.of_month(month)
    changes = tally.changes(parts_within(removed, period), parts_within(added, period))
    record(edit state, month, wagon, changes, now)
  }
}

fn parts_within(spans: [Span], period: Period) -> List<Span> {
  claim if are_disjoint(spans) {
    every column: Column {
      column.length(result) == column.hours(spans, period.start, period.end)
    }
  }

  parts = spans.filter_map(span => span.within(period))
  proof if are_disjoint(spans) { counting.lengths_are_hours(parts, spans, period) }
  parts
}

fn record(edit state: State, month: Month, wagon: Wagon, changes: [Share], now: Moment) {
  claim every account: Account {
    account.adjusted(state) - account.adjusted(old state)
      == if account.month == month and account.wagon == wagon {
        account.column.total(changes)
      } else {
        0
      }
  }

  for at, change in changes {
    invariant every account: Account {
      account.adjusted(state) - account.adjusted(old state)
        == if account.month == month and account.wagon == wagon {
          account.column.total(changes[..at])
        } else {
          0
        }
    }

    number = state.adjustments.size() + 1
    state.adjustments.insert(number, Adjustment { month, wagon, change, made_at: now })
  }
}
