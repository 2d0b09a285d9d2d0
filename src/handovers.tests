// Renewals, shuttles and quick handovers, from the requests to the replies.
import ./desk { Desk }
import ./runs { rows }

const february = "w1 2026-02-01T00:00:00Z 2026-03-01T00:00:00Z"

// ## Renewals

test "a return and a new delivery at one moment renew the lease" {
  var desk = Desk.after_january("w1")
  desk.expect_ok(["lessor LEASE {february}"])
  desk.hand_over("db", "lessor", "basel 2026-02-01T00:00:00Z")
  desk.hand_over("lessor", "db", "basel 2026-02-01T00:00:00Z")
  expect desk.timeline() == ["744 held db", "672 held db"]
  expect desk.ask("{each("lessor", "db", "sbb", "fs", "obb")} FLAGGED") == "OK 0"

  // The lines keep their usual order, though the return came first.
  lines = rows(edit desk, "db REPORTS w1")
  expect lines.map(row => row[0]) == List.filled(6, Text("paired"))
  expect lines[2..].map(row => "{row[1]} {row[2]}")
    == ["db RECEIVED", "lessor RECEIVED", "db GAVE", "lessor GAVE"]
}

test "a railway that didn't have the wagon received it before it returned it" {
  var desk = Desk.after_january("w1")
  desk.expect_ok(["lessor LEASE {february}"])
  desk.hand_over("db", "lessor", "basel 2026-01-31T23:59:59Z")
  desk.hand_over("lessor", "sbb", "basel 2026-02-01T00:00:00Z")
  desk.hand_over("sbb", "lessor", "basel 2026-02-01T00:00:00Z")
  expect desk.timeline() == ["744 held db", "672 disputed unconfirmed lessor,sbb"]
}

// ## Shuttles

test "a receipt from the day before doesn't confirm a new trip" {
  var desk = Desk.after_january("w1")
  desk.hand_over("db", "sbb", "basel 2026-01-05T08:00:00Z")
  desk.report_receipt("sbb", "db", "basel 2026-01-05T16:00:00Z")
  desk.report_giving("db", "sbb", "basel 2026-01-06T08:00:00Z")
  desk.expect_ok(["lessor CLOSE 2026-01"])
  expect desk.timeline() == ["104 held db", "8 held sbb", "632 disputed unconfirmed db,sbb"]
  expect desk.lines("sbb STATEMENT 2026-01") == ["w1 sbb 8 632"]

  desk.report_giving("sbb", "db", "basel 2026-01-05T16:00:00Z")
  desk.report_receipt("db", "sbb", "basel 2026-01-06T08:00:00Z")
  expect desk.timeline() == ["104 held db", "8 held sbb", "16 held db", "616 held sbb"]
  expect desk.lines("sbb STATEMENT 2026-01") == ["w1 sbb 8 632"]
  expect desk.lines("sbb HOURS 2026-01") == ["w1 sbb 624 0"]
}

test "a second giving with no receipt between is a repeat" {
  var desk = Desk.after_january("w1")
  desk.hand_over("db", "sbb", "basel 2026-01-05T08:00:00Z")
  desk.report_giving("db", "sbb", "basel 2026-01-06T08:00:00Z")
  expect desk.timeline() == ["104 held db", "640 held sbb"]
}

test "a lost receipt is unconfirmed, though the next trip follows within a day" {
  var desk = Desk.after_january("w1")
  desk.report_giving("db", "sbb", "basel 2026-01-05T08:00:00Z")
  desk.hand_over("sbb", "db", "basel 2026-01-05T16:00:00Z")
  desk.hand_over("db", "sbb", "basel 2026-01-06T08:00:00Z")
  expect desk.timeline()
    == ["104 held db", "8 disputed unconfirmed db,sbb", "16 held db", "616 held sbb"]
}

test "a new trip to another place isn't compared with the last trip's receipt" {
  var desk = Desk.after_january("w1")
  desk.hand_over("db", "sbb", "basel 2026-01-05T08:00:00Z")
  desk.report_receipt("sbb", "db", "basel 2026-01-05T16:00:00Z")
  desk.expect_ok(["lessor PLACE weil 47.59 7.61", "db GAVE b1 1 w1 sbb weil 2026-01-06T08:00:00Z"])
  expect desk.timeline()
    == ["104 held db", "8 disputed missing_link db,sbb", "632 disputed unconfirmed db,sbb"]
}

// ## Quick handovers

test "the last lessee isn't drawn into a lease that starts as it returns the wagon" {
  var desk = Desk.after_january("w1")
  desk.expect_ok(["lessor LEASE {february}"])
  desk.hand_over("db", "lessor", "basel 2026-02-01T00:00:00Z")
  desk.report_giving("lessor", "sbb", "basel 2026-02-01T00:00:00Z")
  desk.expect_ok(["lessor CLOSE 2026-02"])
  expect desk.timeline() == ["744 held db", "672 disputed unconfirmed lessor,sbb"]

  desk.expect_ok(["lessor OFFER o1 1 {february} sbb"])
  expect desk.ask("db PENDING") == "OK 0"
  desk.expect_ok(["sbb ACCEPT a1 1 lessor o1 1"])
  expect desk.timeline() == ["744 held db", "672 settled sbb"]
  expect desk.ask("db STATEMENT 2026-02") == "OK 0"
}

// By sbb's clock, it passes the wagon on before db has let it go.
fn desk_with_clocks_apart() -> Desk {
  var desk = Desk.after_january("w1")
  desk.report_giving("db", "sbb", "basel 2026-01-05T10:25:00Z")
  desk.report_receipt("db", "sbb", "basel 2026-01-05T10:00:00Z")
  desk.report_giving("sbb", "fs", "basel 2026-01-05T10:20:00Z")
  desk
}

test "the next handover's settlement doesn't wait for a giver whose clock is ahead" {
  var desk = desk_with_clocks_apart()
  expect desk.timeline()
    == ["106 held db", "1 disputed times_differ db,sbb", "637 disputed unconfirmed fs,sbb"]

  desk.expect_ok([
    "sbb OFFER o1 1 w1 2026-01-05T11:00:00Z 2026-02-01T00:00:00Z fs",
    "fs ACCEPT a1 1 sbb o1 1",
  ])
  expect desk.timeline()[2..] == ["637 settled fs"]
}

test "a railway that's said to have got a wagon as it passed through is a party" {
  var desk = Desk.after_january("w1")
  desk.hand_over("db", "sbb", "basel 2026-01-01T01:00:00Z")
  desk.report_giving("sbb", "fs", "basel 2026-01-01T01:00:00Z")
  expect desk.timeline() == ["1 held db", "743 disputed unconfirmed fs,sbb"]
  expect desk.lines("fs DISPUTES") == desk.lines("lessor DISPUTES")
  expect desk.ask("fs OFFER o1 1 w1 2026-01-01T02:00:00Z 2026-02-01T00:00:00Z fs") == "OK filed"
}

test "the handover after a quick one isn't unconfirmed if both sides have reported it" {
  var desk = desk_with_clocks_apart()
  desk.expect_ok([
    "lessor PLACE weil 47.59 7.61",
    "fs RECEIVED f1 1 w1 sbb weil 2026-01-05T10:20:00Z",
  ])
  expect desk.timeline()[2..] == ["637 disputed places_differ fs,sbb"]

  desk.expect_ok(["fs RECEIVED f1 2 w1 sbb basel 2026-01-05T12:00:00Z"])
  expect desk.timeline()[2..] == ["1 disputed times_differ fs,sbb", "636 held fs"]
}

test "a giving that's dated well after the next handover is a conflict, and not a missing report" {
  var desk = Desk.after_january("w1")
  desk.report_giving("db", "sbb", "basel 2026-01-05T15:00:00Z")
  desk.report_receipt("db", "sbb", "basel 2026-01-05T10:00:00Z")
  desk.hand_over("sbb", "fs", "basel 2026-01-05T12:00:00Z")
  expect desk.timeline().last() == "633 disputed conflict db,fs,sbb"
}
