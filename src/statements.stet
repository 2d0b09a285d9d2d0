// Closes a month, which fixes its statement for good.
import ./hours { Month }
import ./rejection { Rejection }
import ./state { State, Statement }
import ./tally

// Closing a month again does nothing.
pub fn close(edit state: State, month: Month, now: Moment) {
  if state.closed_months.has(month) { return }
  period = hours.of_month(month)
  if now < hours.start_of(period.end) { fail Rejection.future }

  for wagon in state.wagons.all().keys() {
    shares = tally.shares(state.spans_in(wagon, period))
    if not shares.is_empty() {
      state.statements.insert((month, wagon), Statement { shares })
    }
  }

  state.closed_months.insert(month, now)
}
