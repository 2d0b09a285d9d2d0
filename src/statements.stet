// Closes a month, which fixes its statement for good, and records later changes as adjustments.
import ./custody { Span }
import ./hours { Month }
import ./names { Wagon }
import ./rejection { Rejection }
import ./state { Adjustment, State, Statement }
import ./tally

// Closing a month again does nothing.
pub fn close(edit state: State, month: Month, now: Moment) {
  if state.closed_months.has(month) { return }
  period = hours.of_month(month)
  if now < hours.start_of(period.end) { fail Rejection.future }

  for wagon in state.wagons.all().keys() {
    invariant every key: (Month, Wagon) {
      key.0 == month or identical(state.statements.row(key), (old state).statements.row(key))
    }

    shares = state.shares(wagon, period)
    if not shares.is_empty() {
      state.statements.insert((month, wagon), Statement { shares })
    }
  }

  state.closed_months.insert(month, now)
}

// Records what it means for each closed month that some of a wagon's spans have replaced others.
pub fn adjust(edit state: State, wagon: Wagon, removed: [Span], added: [Span], now: Moment) {
  for month in state.closed_months.all().keys() {
    period = hours.of_month(month)
    before = removed.filter_map(span => span.within(period))
    after = added.filter_map(span => span.within(period))
    for change in tally.changes(before, after) {
      number = state.adjustments.size() + 1
      state.adjustments.insert(number, Adjustment { month, wagon, change, made_at: now })
    }
  }
}
