// These tests break each rule in `State.rules` on purpose, which the commands never do.
import ./desk { Desk }

fn is_allowed(before: State, make_edit: fn(edit State)) -> Bool {
  var after = copy before, tx = saved_state.fake_tx("", Moment.epoch())
  make_edit(edit after)
  saved_state.run_rules(before, after, edit tx)
  tx.broken_rule is none
}

test "a timeline can't lose or gain hours" {
  before = Desk().state
  key = before.spans.all().keys()[0]
  expect is_allowed(before, state => {
    _ = state.spans.update(key, span => { span.custody = :held("db") })
  })

  expect not is_allowed(before, state => state.spans.remove(key))
  expect not is_allowed(before, state => {
    _ = state.spans.update(key, span => { span.period.end += 1 })
  })
}
