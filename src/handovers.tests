// Renewals, shuttles and quick handovers, from the requests to the replies. Dates are in 2026.
import ./desk { Desk }

// Files a report under a new reference. `when` is a day and a time, as in "01-05 08:00".
fn report(edit desk: Desk, by: Str, verb: Str, other: Str, when: Str) {
  reference = "r{desk.state.filings.size()}"
  desk.expect_ok(["{by} {verb} {reference} 1 w1 {other} basel 2026-{when.replace(" ", "T")}:00Z"])
}

fn both(edit desk: Desk, giver: Str, receiver: Str, when: Str) {
  report(edit desk, giver, "GAVE", receiver, when)
  report(edit desk, receiver, "RECEIVED", giver, when)
}

const february = "w1 2026-02-01T00:00:00Z 2026-03-01T00:00:00Z"

// ## Renewals

test "a return and a new delivery at one moment renew the lease" {
  var desk = Desk.after_january("w1")
  desk.expect_ok(["lessor LEASE {february}"])
  both(edit desk, "db", "lessor", "02-01 00:00")
  both(edit desk, "lessor", "db", "02-01 00:00")
  expect desk.timeline() == ["744 held db", "672 held db"]
  expect desk.ask("{each("lessor", "db", "sbb", "fs", "obb")} FLAGGED") == "OK 0"
}

test "a railway that didn't have the wagon received it before it returned it" {
  var desk = Desk.after_january("w1")
  desk.expect_ok(["lessor LEASE {february}"])
  desk.hand_over("db", "lessor", "basel 2026-01-31T23:59:59Z")
  both(edit desk, "lessor", "sbb", "02-01 00:00")
  both(edit desk, "sbb", "lessor", "02-01 00:00")
  expect desk.timeline() == ["744 held db", "672 disputed unconfirmed lessor,sbb"]
}

// ## Shuttles

test "a receipt from the day before doesn't confirm a new trip" {
  var desk = Desk.after_january("w1")
  both(edit desk, "db", "sbb", "01-05 08:00")
  report(edit desk, "db", "RECEIVED", "sbb", "01-05 16:00")
  report(edit desk, "db", "GAVE", "sbb", "01-06 08:00")
  desk.expect_ok(["lessor CLOSE 2026-01"])
  expect desk.timeline() == ["104 held db", "8 held sbb", "632 disputed unconfirmed db,sbb"]
  expect desk.lines("sbb STATEMENT 2026-01") == ["w1 sbb 8 632"]

  report(edit desk, "sbb", "GAVE", "db", "01-05 16:00")
  report(edit desk, "sbb", "RECEIVED", "db", "01-06 08:00")
  expect desk.timeline() == ["104 held db", "8 held sbb", "16 held db", "616 held sbb"]
  expect desk.lines("sbb STATEMENT 2026-01") == ["w1 sbb 8 632"]
  expect desk.lines("sbb HOURS 2026-01") == ["w1 sbb 624 0"]
}

test "a second giving with no receipt between is a repeat" {
  var desk = Desk.after_january("w1")
  both(edit desk, "db", "sbb", "01-05 08:00")
  report(edit desk, "db", "GAVE", "sbb", "01-06 08:00")
  expect desk.timeline() == ["104 held db", "640 held sbb"]
}

test "a lost receipt is unconfirmed, though the next trip follows within a day" {
  var desk = Desk.after_january("w1")
  report(edit desk, "db", "GAVE", "sbb", "01-05 08:00")
  both(edit desk, "sbb", "db", "01-05 16:00")
  both(edit desk, "db", "sbb", "01-06 08:00")
  expect desk.timeline()
    == ["104 held db", "8 disputed unconfirmed db,sbb", "16 held db", "616 held sbb"]
}

test "a new trip to another place isn't compared with the last trip's receipt" {
  var desk = Desk.after_january("w1")
  both(edit desk, "db", "sbb", "01-05 08:00")
  report(edit desk, "db", "RECEIVED", "sbb", "01-05 16:00")
  desk.expect_ok(["lessor PLACE weil 47.59 7.61", "db GAVE b1 1 w1 sbb weil 2026-01-06T08:00:00Z"])
  expect desk.timeline()
    == ["104 held db", "8 disputed missing_link db,sbb", "632 disputed unconfirmed db,sbb"]
}

// ## Quick handovers

test "the last lessee isn't drawn into a lease that starts as it returns the wagon" {
  var desk = Desk.after_january("w1")
  desk.expect_ok(["lessor LEASE {february}"])
  both(edit desk, "db", "lessor", "02-01 00:00")
  report(edit desk, "lessor", "GAVE", "sbb", "02-01 00:00")
  desk.expect_ok(["lessor CLOSE 2026-02"])
  expect desk.timeline() == ["744 held db", "672 disputed unconfirmed lessor,sbb"]

  desk.expect_ok(["lessor OFFER o1 1 {february} sbb"])
  expect desk.ask("db PENDING") == "OK 0"
  desk.expect_ok(["sbb ACCEPT a1 1 lessor o1 1"])
  expect desk.timeline() == ["744 held db", "672 settled sbb"]
  expect desk.ask("db STATEMENT 2026-02") == "OK 0"
}

// By sbb's clock, it passes the wagon on before db has let it go.
fn desk_with_clocks_apart() -> Desk {
  var desk = Desk.after_january("w1")
  report(edit desk, "db", "GAVE", "sbb", "01-05 10:25")
  report(edit desk, "sbb", "RECEIVED", "db", "01-05 10:00")
  report(edit desk, "sbb", "GAVE", "fs", "01-05 10:20")
  desk
}

test "the next handover's settlement doesn't wait for a giver whose clock is ahead" {
  var desk = desk_with_clocks_apart()
  expect desk.timeline()
    == ["106 held db", "1 disputed times_differ db,sbb", "637 disputed unconfirmed fs,sbb"]

  desk.expect_ok([
    "sbb OFFER o1 1 w1 2026-01-05T11:00:00Z 2026-02-01T00:00:00Z fs",
    "fs ACCEPT a1 1 sbb o1 1",
  ])
  expect desk.timeline()[2..] == ["637 settled fs"]
}

test "a railway that's said to have got a wagon as it passed through is a party" {
  var desk = Desk.after_january("w1")
  both(edit desk, "db", "sbb", "01-01 01:00")
  report(edit desk, "sbb", "GAVE", "fs", "01-01 01:00")
  expect desk.timeline() == ["1 held db", "743 disputed unconfirmed fs,sbb"]
  expect desk.lines("fs DISPUTES") == desk.lines("lessor DISPUTES")
  expect desk.ask("fs OFFER o1 1 w1 2026-01-01T02:00:00Z 2026-02-01T00:00:00Z fs") == "OK filed"
}

test "the handover after a quick one isn't unconfirmed if both sides have reported it" {
  var desk = desk_with_clocks_apart()
  desk.expect_ok([
    "lessor PLACE weil 47.59 7.61",
    "fs RECEIVED f1 1 w1 sbb weil 2026-01-05T10:20:00Z",
  ])
  expect desk.timeline()[2..] == ["637 disputed places_differ fs,sbb"]

  desk.expect_ok(["fs RECEIVED f1 2 w1 sbb basel 2026-01-05T12:00:00Z"])
  expect desk.timeline()[2..] == ["1 disputed times_differ fs,sbb", "636 held fs"]
}

test "a giving that's dated well after the next handover is a conflict, and not a missing report" {
  var desk = Desk.after_january("w1")
  report(edit desk, "db", "GAVE", "sbb", "01-05 15:00")
  report(edit desk, "sbb", "RECEIVED", "db", "01-05 10:00")
  both(edit desk, "sbb", "fs", "01-05 12:00")
  expect desk.timeline().last() == "633 disputed conflict db,fs,sbb"
}
