// These tests break each rule in `State.rules` on purpose, which the commands never do.
import ./desk { Desk, january }

fn is_allowed(before: State, make_edit: fn(edit State)) -> Bool {
  var after = copy before, tx = saved_state.fake_tx("", Moment.epoch())
  make_edit(edit after)
  saved_state.run_rules(before, after, edit tx)
  tx.broken_rule is none
}

test "a timeline can't lose or gain hours" {
  before = Desk().state
  key = before.spans.all().keys()[0]
  expect is_allowed(before, state => {
    _ = state.spans.update(key, span => { span.custody = :held("db") })
  })

  expect not is_allowed(before, state => state.spans.remove(key))
  expect not is_allowed(before, state => {
    _ = state.spans.update(key, span => { span.period.end += 1 })
  })
}

test "a closed month can't be reopened, and its statement can't be edited or added to" {
  var desk = Desk()
  desk.expect_ok(["lessor CLOSE 2027-01"])
  month = desk.state.closed_months.all().keys()[0]
  wagon = Wagon(each("w1", "w2"))
  expect not is_allowed(desk.state, state => state.closed_months.remove(month))
  expect not is_allowed(desk.state, state => state.statements.remove((month, "w1")))
  expect not is_allowed(desk.state, state => state.statements.put((month, wagon), Statement {
    shares: [],
  }))
}

test "an adjustment can't be edited or removed" {
  var desk = Desk()
  desk.expect_ok(["lessor CLOSE 2027-01", "lessor UNLEASE w1 2027-01-01T00:00:00Z"])
  expect not is_allowed(desk.state, state => state.adjustments.remove(1))
  expect not is_allowed(desk.state, state => {
    _ = state.adjustments.update(1, adjustment => { adjustment.change.agreed = 1 })
  })
}

test "a report can't be filed under another party's name" {
  before = Desk.after_delivery().state
  receipt = before.filings.get(("db", "lessor-db")) else panic("db has reported the delivery")
  expect is_allowed(before, state => state.filings.put(("db", "r1"), receipt))
  expect not is_allowed(before, state => state.filings.put(("lessor", "r1"), receipt))
}

test "an offer can't be filed under another party's name" {
  var desk = Desk.after_january("w1")
  desk.expect_ok(["db OFFER o1 1 w1 {january(1, 2)} db"])
  offer = desk.state.filings.get(("db", "o1")) else panic("it was just filed")
  expect is_allowed(desk.state, state => state.filings.put(("db", "o2"), offer))
  expect not is_allowed(desk.state, state => state.filings.put(("sbb", "o2"), offer))
}

test "a party can't be taken off the roster" {
  expect not is_allowed(Desk().state, state => state.parties.remove("db"))
}
