// Disputes that end, or begin, by offers and rulings.
import ./desk { Desk, january, on_the_fifth }
import ./runs { number, rows }
import ./setups { three_hour_dispute }

test "two railways split the difference between their times" {
  var desk = Desk.after_january("w1")
  desk.expect_ok(three_hour_dispute("w1"))
  (timeline, flagged) = (desk.lines("lessor TIMELINE w1"), desk.lines("lessor FLAGGED"))
  expect desk.ask("db OFFER o1 1 w1 2026-01-05T11:00:00+01:00 2026-01-05T13:00:00Z sbb")
    == "OK filed"
  expect desk.lines("lessor TIMELINE w1") == timeline
  pending = "OK 1\ndb OFFER o1 1 w1 2026-01-05T10:00:00Z 2026-01-05T13:00:00Z sbb"
  expect desk.ask("sbb PENDING") == pending
  expect desk.ask("fs PENDING") == "OK 0"

  desk.expect_ok(["sbb OFFER o1 1 w1 {on_the_fifth(11, 13)} sbb"])
  expect desk.lines("lessor TIMELINE w1") == [
    "w1 2026-01-01T00:00:00Z 2026-01-05T10:00:00Z 106 held db",
    "w1 2026-01-05T10:00:00Z 2026-01-05T11:00:00Z 1 disputed times_differ db,sbb",
    "w1 2026-01-05T11:00:00Z 2026-01-05T13:00:00Z 2 settled sbb",
    "w1 2026-01-05T13:00:00Z 2026-02-01T00:00:00Z 635 held sbb",
  ]
  expect desk.lines("lessor HOURS 2026-01") == ["w1 db 106 1", "w1 lessor 0 1", "w1 sbb 637 1"]
  expect desk.timeline("db") == ["106 held db", "1 disputed times_differ db,sbb"]
  expect desk.ask("sbb PENDING") == pending

  expect desk.ask("db OFFER o1 2 w1 {on_the_fifth(11, 13)} sbb") == "OK filed"
  for name in ["db", "sbb"] {
    desk.expect_ok(["{name} OFFER o2 1 w1 {on_the_fifth(10, 11)} db"])
  }

  expect desk.lines("lessor HOURS 2026-01") == ["w1 db 107 0", "w1 sbb 637 0"]
  for name in ["lessor", "db", "sbb", "fs"] {
    expect desk.ask("{name} DISPUTES") == "OK 0"
    expect desk.ask("{name} PENDING") == "OK 0"
  }

  expect flagged.size == 2 and desk.lines("lessor FLAGGED") == flagged
}

test "a settlement outlasts a correction, but not a withdrawn offer" {
  var desk = Desk.after_january("w2")
  desk.expect_ok([
    "db GAVE r1 1 w2 sbb basel 2026-01-05T13:00:00Z",
    "sbb RECEIVED r1 1 w2 db basel 2026-01-05T10:00:00Z",
    "db OFFER o1 1 w2 {on_the_fifth(10, 13)} db",
    "sbb OFFER o1 1 w2 {on_the_fifth(10, 13)} db",
  ])
  expect desk.timeline() == ["106 held db", "3 settled db", "635 held sbb"]
  desk.expect_ok(["db GAVE r1 2 w2 sbb basel 2026-01-05T10:00:00Z"])
  expect desk.timeline() == ["106 held db", "3 settled db", "635 held sbb"]
  desk.expect_ok(["db WITHDRAW o1 2"])
  expect desk.timeline() == ["106 held db", "3 disputed contested db,sbb", "635 held sbb"]
  desk.expect_ok(["sbb WITHDRAW o1 2"])
  expect desk.timeline() == ["106 held db", "638 held sbb"]
}

test "a dispute among three parties takes an offer from each" {
  var desk = Desk.after_january("w5")
  offer = "OFFER o1 1 w5 {january(1, 32)} db"
  desk.expect_ok(["fs GAVE r1 1 w5 sncf basel 2026-01-21T00:00:00Z", "db {offer}", "fs {offer}"])
  expect desk.timeline() == ["480 settled db", "264 disputed unconfirmed db,fs,sncf"]
  expect desk.lines("sncf PENDING") == ["db {offer}", "fs {offer}"]
  expect desk.ask("sncf OFFERS w5") == "OK 0"

  expect desk.ask("sncf {offer}") == "ERR unknown_hours"
  expect desk.ask("sncf OFFER o1 1 w5 {january(21, 32)} db") == "OK filed"
  expect desk.timeline() == ["744 settled db"]
  expect desk.timeline("fs").is_empty()
  expect desk.ask("fs {offer}") == "OK duplicate"
}

test "an offer contests hours that weren't in dispute, and counts for those that are leased" {
  var desk = Desk.after_january("w7")
  offer = "OFFER o1 1 w7 {january(20, 32)} sbb"
  desk.expect_ok(["db {offer}"])
  expect desk.timeline() == ["456 held db", "288 disputed contested db,sbb"]
  desk.expect_ok(["sbb {offer}"])
  expect desk.timeline() == ["456 held db", "288 settled sbb"]

  desk.expect_ok(["lessor LEASE w7 {january(1, 25)}"])
  expect desk.timeline() == ["456 held db", "120 settled sbb"]
  expect desk.ask("db {offer}") == "OK duplicate"
  desk.expect_ok(["lessor LEASE w7 {january(1, 32)}"])
  expect desk.timeline() == ["456 held db", "288 settled sbb"]

  desk.expect_ok(["sbb OFFER o2 1 w7 {january(31, 32)} fs"])
  expect desk.timeline() == ["456 held db", "264 settled sbb", "24 disputed contested db,fs,sbb"]
}

test "an offer that's corrected to another wagon mends both timelines" {
  var desk = Desk.after_january("w1")
  desk.expect_ok([
    "lessor LEASE w2 {january(1, 2)}",
    "lessor OFFER o1 1 w1 {january(1, 2)} sbb",
    "lessor OFFER o1 2 w2 {january(1, 2)} sbb",
  ])
  expect desk.lines("lessor DISPUTES") == ["w2 {january(1, 2)} 24 disputed unreported lessor,sbb"]
}

// ## Rulings

// db says that it gave w3 to obb, which says nothing. January closes, and then the lessor rules.
fn desk_with_ruling() -> Desk {
  var desk = Desk.after_january("w3")
  desk.expect_ok([
    "db GAVE r1 1 w3 obb basel 2026-01-05T00:00:00Z",
    "lessor CLOSE 2026-01",
    "lessor RULE u1 1 w3 {january(5, 32)} obb",
  ])
  desk
}

test "a ruling bills a silent railway, and adjusts a closed month" {
  var desk = desk_with_ruling()
  expect desk.timeline() == ["96 held db", "648 ruled obb"]
  expect desk.timeline("db") == ["96 held db"]
  expect desk.lines("obb TIMELINE w3") == ["w3 {january(5, 32)} 648 ruled obb"]
  expect desk.lines("lessor STATEMENT 2026-01")
    == ["w3 db 96 648", "w3 lessor 0 648", "w3 obb 0 648"]
  expect rows(edit desk, "lessor ADJUSTMENTS").map(row => row[3..].join(" "))
    == ["w3 db 0 -648", "w3 lessor 0 -648", "w3 obb 648 -648"]
  expect desk.lines("obb OFFERS w3") == ["lessor RULE u1 1 w3 {january(5, 32)} obb"]
  expect desk.ask("db OFFERS w3") == "OK 0"

  for request in ["obb OFFER o1 1 w3 {january(5, 32)} db", "obb WITHDRAW o1 2"] {
    expect desk.ask(request) == "OK filed"
    expect desk.timeline() == ["96 held db", "648 ruled obb"]
  }
}

test "late reports that contradict a ruling put its hours back in dispute" {
  var desk = desk_with_ruling()
  desk.expect_ok(["obb RECEIVED r1 1 w3 db basel 2026-01-05T00:00:00Z"])
  expect desk.timeline() == ["96 held db", "648 held obb"]
  desk.hand_over("obb", "fs", "basel 2026-01-20T00:00:00Z")
  expect desk.timeline() == ["96 held db", "360 held obb", "288 disputed contested fs,lessor,obb"]
  expect desk.lines("fs PENDING") == ["lessor RULE u1 1 w3 {january(5, 32)} obb"]

  desk.expect_ok(["lessor RULE u1 2 w3 {january(5, 20)} obb"])
  expect desk.timeline() == ["96 held db", "360 held obb", "288 held fs"]
  adjustments = rows(edit desk, "fs ADJUSTMENTS")
  expect adjustments.sum(row => number(row[5])) == 288
  expect adjustments.sum(row => number(row[6])) == 0
}

test "two rulings that name different railways contest the hours that they share" {
  var desk = Desk.after_january("w6")
  desk.hand_over("db", "lessor", "basel 2026-01-31T00:00:00Z")
  desk.expect_ok(["lessor RULE u1 1 w6 {january(31, 32)} db"])
  expect desk.timeline() == ["720 held db", "24 ruled db"]
  desk.expect_ok(["lessor RULE u2 1 w6 2026-01-31T12:00:00Z 2026-02-01T00:00:00Z sbb"])
  expect desk.timeline() == ["720 held db", "12 ruled db", "12 disputed contested db,lessor,sbb"]
  desk.expect_ok(["lessor WITHDRAW u1 2"])
  expect desk.timeline() == ["720 held db", "12 disputed returned db,lessor", "12 ruled sbb"]
}

test "a ruling leaves a settlement that it agrees with, and contests any other" {
  var desk = Desk.after_january("w1")
  for name in ["db", "sbb"] {
    desk.expect_ok(["{name} OFFER o1 1 w1 {january(1, 32)} sbb"])
  }

  desk.expect_ok(["lessor RULE u1 1 w1 {january(1, 9)} sbb"])
  expect desk.timeline() == ["744 settled sbb"]
  desk.expect_ok(["lessor RULE u1 2 w1 {january(1, 32)} fs"])
  expect desk.timeline() == ["744 disputed contested fs,lessor,sbb"]
}

test "a ruling decides held hours once the lessor's own offer has put them in dispute" {
  var desk = Desk.after_january("w1")
  desk.expect_ok(["lessor RULE u1 1 w1 {january(1, 32)} sbb"])
  expect desk.timeline() == ["744 disputed contested db,lessor,sbb"]
  desk.expect_ok(["lessor OFFER o1 1 w1 {january(1, 32)} sbb"])
  expect desk.timeline() == ["744 ruled sbb"]
}

test "a ruling's adjustments come out of the lessor's allowance" {
  var desk = desk_with_ruling()
  desk.allowance.adjustments = 5
  expect desk.ask("lessor RULE u1 2 w3 {january(5, 20)} obb") == "ERR quota"
  desk.allowance.adjustments = 6
  expect desk.ask("lessor RULE u1 2 w3 {january(5, 20)} obb") == "OK filed"
}
