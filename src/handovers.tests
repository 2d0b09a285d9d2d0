// Renewals, shuttles and quick handovers, from the requests to the replies. Dates are in 2026.
import ./desk { Desk }

// Files a report under a new reference. `when` is a day and a time, as in "01-05 08:00".
fn report(edit desk: Desk, by: Str, verb: Str, other: Str, when: Str) {
  reference = "r{desk.state.filings.size()}"
  desk.accept(["{by} {verb} {reference} 1 w1 {other} basel 2026-{when.replace(" ", "T")}:00Z"])
}

fn both(edit desk: Desk, giver: Str, receiver: Str, when: Str) {
  report(edit desk, giver, "GAVE", receiver, when)
  report(edit desk, receiver, "RECEIVED", giver, when)
}

const february = "w1 2026-02-01T00:00:00Z 2026-03-01T00:00:00Z"

// ## Renewals

test "a return and a new delivery at one moment renew the lease" {
  var desk = Desk.after_january("w1")
  desk.accept(["lessor LEASE {february}"])
  both(edit desk, "db", "lessor", "02-01 00:00")
  both(edit desk, "lessor", "db", "02-01 00:00")
  expect desk.timeline() == ["744 held db", "672 held db"]
  expect desk.ask("{each("lessor", "db", "sbb", "fs", "obb")} FLAGGED") == "OK 0"
}

test "a railway that didn't have the wagon received it before it returned it" {
  var desk = Desk.after_january("w1")
  desk.accept(["lessor LEASE {february}"])
  desk.hand_over("db", "lessor", "basel 2026-01-31T23:59:59Z")
  both(edit desk, "lessor", "sbb", "02-01 00:00")
  both(edit desk, "sbb", "lessor", "02-01 00:00")
  expect desk.timeline() == ["744 held db", "672 disputed unconfirmed lessor,sbb"]
}
