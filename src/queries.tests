import ./desk { Desk }
import ./setups { three_hour_dispute }

// The wagon goes from db to sbb, which says that it passed it on to fs.
fn desk_with_dispute() -> Desk {
  var desk = Desk.after_delivery()
  desk.hand_over("db", "sbb", "basel 2027-01-05T10:00:00Z")
  desk.expect_ok(["sbb GAVE r1 1 w1 fs chiasso 2027-01-30T00:00:00Z"])
  desk
}

test "the leasing firm sees a whole timeline, up to the last hour that has ended" {
  var desk = desk_with_dispute()
  desk.now += 59m
  expect desk.ask("lessor TIMELINE w1").lines() == [
    "OK 3",
    "w1 2027-01-01T00:00:00Z 2027-01-05T10:00:00Z 106 held db",
    "w1 2027-01-05T10:00:00Z 2027-01-30T00:00:00Z 590 held sbb",
    "w1 2027-01-30T00:00:00Z 2027-03-10T00:00:00Z 936 disputed unconfirmed fs,sbb",
  ]
  expect desk.ask("lessor TIMELINE w2") == "ERR unknown_wagon"
}

test "a railway sees only its own hours and its own disputes" {
  var desk = desk_with_dispute()
  expect desk.ask("db TIMELINE w1")
    == "OK 1\nw1 2027-01-01T00:00:00Z 2027-01-05T10:00:00Z 106 held db"
  expect desk.ask("sncf TIMELINE w1") == "OK 0"
  expect desk.ask("db DISPUTES") == "OK 0"
  expect desk.ask("{each("sbb", "fs", "lessor")} DISPUTES")
    == "OK 1\nw1 2027-01-30T00:00:00Z 2027-03-10T00:00:00Z 936 disputed unconfirmed fs,sbb"
}

test "a dispute closes when the report is confirmed or withdrawn, or the lease is canceled" {
  var desk = desk_with_dispute()
  desk.expect_ok([
    each(
      "fs RECEIVED r1 1 w1 sbb chiasso 2027-01-30T00:00:00Z",
      "sbb WITHDRAW r1 2",
      "lessor UNLEASE w1 2027-01-01T00:00:00Z",
    ),
  ])
  expect desk.ask("lessor DISPUTES") == "OK 0"
}

test "correcting a report's wagon mends both timelines" {
  var desk = desk_with_dispute()
  desk.expect_ok([
    "lessor LEASE w2 2027-02-01T00:00:00Z 2027-02-02T00:00:00Z",
    "sbb GAVE r1 2 w2 fs chiasso 2027-01-30T00:00:00Z",
  ])
  expect desk.ask("lessor DISPUTES")
    == "OK 1\nw2 2027-02-01T00:00:00Z 2027-02-02T00:00:00Z 24 disputed unconfirmed fs,sbb"
}

test "sending a lease again mends a dispute that an earlier version saved" {
  var desk = desk_with_dispute()
  right = desk.ask("fs DISPUTES")
  key = desk.state.spans.all().keys()[2]
  _ = desk.state.spans.update(key, span => { span.custody = :disputed(:unconfirmed, ["sbb"]) })
  expect desk.ask("fs DISPUTES") == "OK 0"

  desk.expect_ok(["lessor LEASE w1 2027-01-01T00:00:00Z 2028-01-01T00:00:00Z"])
  expect desk.ask("fs DISPUTES") == right
}

test "moving a place rechecks the journeys that touch it" {
  var desk = desk_with_dispute()
  desk.expect_ok(["lessor PLACE hamburg -47.55 -170"])
  expect desk.ask("db DISPUTES").ends_with("106 disputed impossible_journey db,lessor,sbb")
  desk.expect_ok(["lessor PLACE hamburg 53.55 9.99"])
  expect desk.ask("db DISPUTES") == "OK 0"
}

test "a long listing comes in pages" {
  var desk = Desk.after_delivery()
  for number in 1..=1_001 {
    desk.expect_ok(["lessor LEASE a{number.zero_pad(4)} 2027-02-01T00:00:00Z 2027-02-02T00:00:00Z"])
  }

  expect desk.ask("lessor DISPUTES").starts_with("OK 1000 more a1000\na0001 ")
  expect desk.ask("lessor DISPUTES a1000").starts_with("OK 1\na1001 ")
}

test "PENDING comes in pages, each of which ends with a whole wagon" {
  var desk = Desk.after_delivery()
  day = "2027-02-01T00:00:00Z 2027-02-02T00:00:00Z"
  for number in 1..=335 {
    wagon = "a{number.zero_pad(3)}"
    desk.expect_ok(["lessor LEASE {wagon} {day}"])
    for railway in ["db", "fs", "sbb"] {
      desk.expect_ok(["lessor OFFER {wagon}-{railway} 1 {wagon} {day} {railway}"])
    }
  }

  expect desk.ask("fs PENDING").starts_with("OK 1002 more a334\nlessor OFFER a001-db ")
  expect desk.ask("fs PENDING a334").starts_with("OK 3\nlessor OFFER a335-db ")
}

test "a railway sees the reports that name it, and which of them need attention" {
  var desk = desk_with_dispute()
  unpaired = "unpaired sbb GAVE r1 1 w1 fs chiasso 2027-01-30T00:00:00Z"
  expect desk.ask("sbb REPORTS w1").lines() == [
    "OK 3",
    "paired sbb RECEIVED db-sbb 1 w1 db basel 2027-01-05T10:00:00Z",
    "paired db GAVE db-sbb 1 w1 sbb basel 2027-01-05T10:00:00Z",
    unpaired,
  ]
  expect desk.ask("lessor REPORTS w1").starts_with("OK 5\n")
  expect desk.ask("sncf REPORTS w1") == "OK 0"
  expect desk.ask("db FLAGGED") == "OK 0"
  expect desk.ask("{each("sbb", "fs", "lessor")} FLAGGED") == "OK 1\n{unpaired}"
}

test "a missing link is flagged even if it's within one hour" {
  var desk = Desk.after_delivery()
  desk.hand_over("db", "sbb", "basel 2027-01-05T10:05:00Z")
  desk.hand_over("fs", "sbb", "basel 2027-01-05T10:35:00Z")
  expect desk.ask("lessor DISPUTES") == "OK 0"
  expect desk.ask("{each("sbb", "lessor")} FLAGGED").lines() == [
    "OK 2",
    "missing_link sbb RECEIVED db-sbb 1 w1 db basel 2027-01-05T10:05:00Z",
    "missing_link sbb RECEIVED fs-sbb 1 w1 fs basel 2027-01-05T10:35:00Z",
  ]
}

test "a link isn't missing just because the caller can't see it" {
  var desk = Desk.after_delivery()
  desk.hand_over("db", "sbb", "basel 2027-01-05T10:00:00Z")
  desk.hand_over("sbb", "fs", "basel 2027-01-06T10:00:00Z")
  desk.hand_over("fs", "db", "basel 2027-01-07T10:00:00Z")
  desk.hand_over("db", "sbb", "basel 2027-01-08T10:00:00Z")
  expect desk.ask("{each("db", "sbb", "fs", "lessor")} FLAGGED") == "OK 0"
}

test "a wrong time that disputes a whole month is flagged, until it's within 2 hours" {
  var desk = Desk.after_january("w1")
  desk.expect_ok(["sbb RECEIVED r1 1 w1 db basel 2026-01-05T10:00:00Z"])
  desk.hand_over("sbb", "fs", "basel 2026-01-05T12:00:00Z")
  for (revision, at, disputed) in [(1, "15:00:00", 744), (2, "12:00:01", 3)] {
    giving = "db GAVE r1 {revision} w1 sbb basel 2026-01-05T{at}Z"
    desk.expect_ok([giving])
    expect desk.ask("lessor HOURS 2026-01").lines().has("w1 lessor 0 {disputed}")
    expect desk.ask("fs FLAGGED") == "OK 0"
    for caller in ["lessor", "db", "sbb"] {
      expect desk.ask("{caller} FLAGGED").lines() == [
        "OK 2",
        "times_differ sbb RECEIVED r1 1 w1 db basel 2026-01-05T10:00:00Z",
        "times_differ {giving}",
      ]
    }
  }

  desk.expect_ok(["db GAVE r1 3 w1 sbb basel 2026-01-05T12:00:00Z"])
  expect desk.ask("{each("lessor", "db", "sbb", "fs")} FLAGGED") == "OK 0"
  expect desk.ask("lessor TIMELINE w1").lines() == [
    "OK 3",
    "w1 2026-01-01T00:00:00Z 2026-01-05T10:00:00Z 106 held db",
    "w1 2026-01-05T10:00:00Z 2026-01-05T12:00:00Z 2 disputed times_differ db,sbb",
    "w1 2026-01-05T12:00:00Z 2026-02-01T00:00:00Z 636 held fs",
  ]
}

test "a pair whose times differ still shows a missing link, which comes first" {
  var desk = Desk.after_january("w2")
  desk.expect_ok(three_hour_dispute("w2"))
  desk.hand_over("db", "sbb", "basel 2026-01-10T00:00:00Z")
  expect desk.ask("lessor FLAGGED").lines() == [
    "OK 4",
    "missing_link db GAVE r1 1 w2 sbb basel 2026-01-05T10:00:00Z",
    "missing_link sbb RECEIVED r1 1 w2 db basel 2026-01-05T13:00:00Z",
    "missing_link sbb RECEIVED db-sbb 1 w2 db basel 2026-01-10T00:00:00Z",
    "missing_link db GAVE db-sbb 1 w2 sbb basel 2026-01-10T00:00:00Z",
  ]
  expect desk.ask("db REPORTS w2").lines()[3..] == [
    "missing_link db GAVE r1 1 w2 sbb basel 2026-01-05T10:00:00Z",
    "times_differ sbb RECEIVED r1 1 w2 db basel 2026-01-05T13:00:00Z",
    "paired sbb RECEIVED db-sbb 1 w2 db basel 2026-01-10T00:00:00Z",
    "missing_link db GAVE db-sbb 1 w2 sbb basel 2026-01-10T00:00:00Z",
  ]
}
