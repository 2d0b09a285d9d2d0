// What a false or mistaken report does to others' hours, and who can tell.
import ./desk { Desk }

test "a stranger's report disputes the stay before it, even from long after the lease" {
  var desk = Desk.after_january("w1")
  desk.expect_ok(["lessor CLOSE 2026-01"])
  desk.now += 365 * 24h
  desk.report_giving("fs", "obb", "basel 2026-12-01T00:00:00Z")
  expect desk.timeline() == ["744 disputed missing_link db,fs"]
  expect desk.ask("db FLAGGED") == "OK 0"
  expect desk.lines("db STATEMENT 2026-01") == ["w1 db 744 0"]
  expect desk.lines("db HOURS 2026-01") == ["w1 db 0 744"]
}

test "a false receipt can make the railway that it names a party, and not its author" {
  var desk = Desk.after_january("w1")
  desk.report_receipt("obb", "fs", "basel 2026-02-01T00:00:00Z")
  expect desk.timeline() == ["744 disputed missing_link db,obb"]
  expect desk.ask("fs DISPUTES") == "OK 0"
  expect desk.lines("obb HOURS 2026-01") == ["w1 obb 0 744"]
}

test "pairs that are each within 2 hours can dispute whole stays, with nothing flagged" {
  var desk = Desk.after_january("w1")
  desk.report_giving("db", "sbb", "basel 2026-01-05T11:30:00Z")
  desk.report_receipt("db", "sbb", "basel 2026-01-05T10:00:00Z")
  desk.report_giving("sbb", "fs", "basel 2026-01-05T10:20:00Z")
  desk.report_receipt("sbb", "fs", "basel 2026-01-05T09:20:00Z")
  expect desk.ask("lessor FLAGGED") == "OK 0"
  expect desk.timeline() == [
    "106 disputed missing_link db,sbb",
    "1 disputed times_differ db,fs,sbb",
    "1 disputed missing_link db,fs",
    "636 disputed conflict db,fs,sbb",
  ]
}

test "if both place and time differ, the hours between the times are unconfirmed" {
  var desk = Desk.after_january("w1")
  giving = "db GAVE r1 1 w1 sbb basel 2026-01-05T10:00:00Z"
  receipt = "sbb RECEIVED r1 1 w1 db weil 2026-01-05T13:00:00Z"
  desk.expect_ok(["lessor PLACE weil 47.59 7.61", giving, receipt])
  expect desk.timeline()
    == ["106 held db", "3 disputed unconfirmed db,sbb", "635 disputed places_differ db,sbb"]
  expect desk.lines("lessor FLAGGED") == ["unpaired {giving}", "unpaired {receipt}"]
}
