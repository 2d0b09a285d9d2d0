import ./desk { Desk }
import ./runs { number, rows }
import ./setups { three_hour_dispute }

// In January, db has 106 hours and sbb has 635. They dispute the 3 in between.
fn desk_in_march() -> Desk {
  var desk = Desk.after_delivery()
  desk.expect_ok(three_hour_dispute("w1", year: 2027))
  desk
}

test "a month's hours add up, and a railway sees only its own" {
  var desk = desk_in_march()
  expect desk.ask("lessor HOURS 2027-01") == "OK 3\nw1 db 106 3\nw1 lessor 0 3\nw1 sbb 635 3"
  expect desk.ask("db HOURS 2027-01") == "OK 1\nw1 db 106 3"
  expect desk.ask("fs HOURS 2027-01") == "OK 0"
}

test "only leased hours that have ended are counted" {
  var desk = desk_in_march()
  expect desk.ask("lessor HOURS {each("2026-12", "2027-04", "9999-12")}") == "OK 0"
  expect desk.ask("sbb HOURS 2027-02") == "OK 1\nw1 sbb 672 0"
  expect desk.ask("sbb HOURS 2027-03") == "OK 1\nw1 sbb 216 0"
  expect desk.ask("sbb HOURS {each("1969-12", "2027-13", "2027")}") == "ERR bad_time"
}

test "only the leasing firm closes a month, and only once it's over" {
  var desk = desk_in_march()
  expect desk.ask("db CLOSE 2027-01") == "ERR lessor_only"
  expect desk.ask("db STATEMENT 2027-01") == "ERR not_closed"

  desk.now += 22 * 24h - 1s
  expect desk.ask("lessor CLOSE 2027-03") == "ERR future"
  desk.now += 1s
  expect desk.ask("lessor CLOSE 2027-03") == "OK"
  expect desk.ask("sbb STATEMENT 2027-03") == "OK 1\nw1 sbb 744 0"
  expect desk.ask("db STATEMENT 2027-03") == "OK 0"
}

test "a closed statement never changes" {
  var desk = desk_in_march()
  at_closing = desk.ask("lessor HOURS 2027-01")
  correction = each(
    "sbb RECEIVED r1 2 w1 db basel 2027-01-05T10:00:00Z",
    "db WITHDRAW r1 2",
    "lessor UNLEASE w1 2027-01-01T00:00:00Z",
    "lessor LEASE w2 2027-01-01T00:00:00Z 2027-02-01T00:00:00Z",
    "lessor PLACE hamburg -47.55 -170",
  )
  desk.expect_ok(["lessor CLOSE 2027-01", correction, "lessor CLOSE 2027-01"])
  expect desk.ask("lessor HOURS 2027-01") != at_closing
  expect desk.ask("lessor STATEMENT 2027-01") == at_closing
}

test "a correction to a closed month appears as adjustments, once" {
  var desk = desk_in_march()
  correction = "sbb RECEIVED r1 2 w1 db basel 2027-01-05T10:00:00Z"
  desk.expect_ok(["lessor CLOSE 2027-01", correction, correction])
  expect desk.ask("lessor ADJUSTMENTS").lines() == [
    "OK 3",
    "1 2027-03-10T00:00:00Z 2027-01 w1 db 0 -3",
    "2 2027-03-10T00:00:00Z 2027-01 w1 lessor 0 -3",
    "3 2027-03-10T00:00:00Z 2027-01 w1 sbb 3 -3",
  ]
  expect desk.ask("sbb ADJUSTMENTS") == "OK 1\n1 2027-03-10T00:00:00Z 2027-01 w1 sbb 3 -3"
  expect desk.ask("sbb ADJUSTMENTS {each(1, 3, Int.max_value())}") == "OK 0"
  expect desk.ask("fs ADJUSTMENTS") == "OK 0"
}

test "a report that changes only open months makes no adjustment" {
  var desk = desk_in_march()
  desk.expect_ok(["lessor CLOSE 2027-01"])
  desk.hand_over("sbb", "fs", "chiasso 2027-02-01T00:00:00Z")
  expect desk.ask("lessor ADJUSTMENTS") == "OK 0"
}

test "a missing link that's found later adjusts each closed month that it reaches back to" {
  var desk = desk_in_march()
  desk.expect_ok(["lessor CLOSE 2027-02", "lessor CLOSE 2027-01"])
  desk.hand_over("fs", "sncf", "chiasso 2027-03-02T00:00:00Z")
  expect desk.ask("sbb ADJUSTMENTS").lines() == [
    "OK 2",
    "1 2027-03-10T00:00:00Z 2027-01 w1 sbb -635 635",
    "2 2027-03-10T00:00:00Z 2027-02 w1 sbb -672 672",
  ]
}

test "adjustments come in pages" {
  var desk = desk_in_march()
  desk.expect_ok(["lessor CLOSE 2027-01"])
  for revision in 2..=335 {
    desk.expect_ok(["sbb RECEIVED r1 {revision} w1 db basel 2027-01-05T1{revision % 2}:00:00Z"])
  }

  expect desk.ask("lessor ADJUSTMENTS").starts_with("OK 1000 more 1000\n1 ")
  expect desk.ask("lessor ADJUSTMENTS 1000").starts_with("OK 2\n1001 ")
}

test "a railway's pages of adjustments go by its own numbers" {
  var desk = desk_in_march()
  desk.expect_ok(["lessor CLOSE 2027-01"])
  for revision in 2..=1_002 {
    desk.expect_ok(["sbb RECEIVED r1 {revision} w1 db basel 2027-01-05T1{revision % 2}:00:00Z"])
  }

  expect desk.ask("sbb ADJUSTMENTS").starts_with("OK 1000 more 1000\n1 ")
  expect desk.ask("sbb ADJUSTMENTS 1").starts_with("OK 1000 more 1001\n2 ")
  expect desk.ask("sbb ADJUSTMENTS 1000") == "OK 1\n1001 2027-03-10T00:00:00Z 2027-01 w1 sbb 1 -1"
}

// ## A returned wagon's next lease

// db returns w3 on 31 January, and it's leased again for March.
fn desk_with_next_lease() -> Desk {
  var desk = Desk.after_january("w3")
  desk.hand_over("db", "lessor", "basel 2026-01-31T00:00:00Z")
  desk.expect_ok(["lessor LEASE w3 2026-03-01T00:00:00Z 2026-04-01T00:00:00Z"])
  desk.hand_over("lessor", "sbb", "basel 2026-03-11T00:00:00Z")
  desk
}

test "a railway that returned a wagon is no party to its next lease" {
  var desk = desk_with_next_lease()
  timeline: List<Str> = [
    "w3 2026-01-01T00:00:00Z 2026-01-31T00:00:00Z 720 held db",
    "w3 2026-01-31T00:00:00Z 2026-02-01T00:00:00Z 24 disputed returned db,lessor",
    "w3 2026-03-01T00:00:00Z 2026-03-11T00:00:00Z 240 disputed returned lessor",
    "w3 2026-03-11T00:00:00Z 2026-04-01T00:00:00Z 504 held sbb",
  ]
  expect desk.ask("lessor TIMELINE w3").lines() == ["OK 4"] + timeline
  expect desk.ask("db TIMELINE w3").lines() == ["OK 2"] + timeline[..2]
  expect desk.ask("lessor HOURS 2026-03") == "OK 2\nw3 lessor 0 240\nw3 sbb 504 0"
  expect desk.ask("db HOURS 2026-03") == "OK 0"
}

test "a return that's corrected to the start of a lease takes the railway out of that lease" {
  var desk = Desk.after_january("w4")
  desk.expect_ok(["lessor LEASE w4 2026-02-01T00:00:00Z 2026-03-01T00:00:00Z"])
  desk.hand_over("db", "lessor", "basel 2026-02-02T00:00:00Z")
  expect desk.ask("lessor TIMELINE w4").lines()[2..] == [
    "w4 2026-02-01T00:00:00Z 2026-02-02T00:00:00Z 24 held db",
    "w4 2026-02-02T00:00:00Z 2026-03-01T00:00:00Z 648 disputed returned db,lessor",
  ]

  desk.expect_ok(["lessor CLOSE 2026-02"])
  desk.expect_ok([
    "db GAVE db-lessor 2 w4 lessor basel 2026-02-01T00:00:00Z",
    "lessor RECEIVED db-lessor 2 w4 db basel 2026-02-01T00:00:00Z",
  ])
  expect desk.ask("lessor TIMELINE w4").lines()[2..]
    == ["w4 2026-02-01T00:00:00Z 2026-03-01T00:00:00Z 672 disputed returned lessor"]
  expect desk.ask("db STATEMENT 2026-02") == "OK 1\nw4 db 24 648"

  adjustments = rows(edit desk, "db ADJUSTMENTS")
  expect adjustments.sum(row => number(row[5])) == -24
  expect adjustments.sum(row => number(row[6])) == -648
}

test "returned hours that an earlier version saved are adjusted at the wagon's next change" {
  var desk = desk_with_next_lease()
  key = desk.state.spans.all().keys()[2]
  _ = desk.state.spans.update(key, span => {
    span.custody = :disputed(:returned, ["db", "lessor"])
  })

  desk.expect_ok(["lessor CLOSE 2026-03"])
  expect desk.ask("db HOURS 2026-03") == "OK 1\nw3 db 0 240"

  desk.expect_ok(["lessor LEASE w3 2026-03-01T00:00:00Z 2026-04-01T00:00:00Z"])
  expect desk.ask("db HOURS 2026-03") == "OK 0"
  expect desk.ask("db STATEMENT 2026-03") == "OK 1\nw3 db 0 240"
  expect desk.ask("db ADJUSTMENTS") == "OK 1\n1 2026-06-01T00:00:00Z 2026-03 w3 db 0 -240"
}
