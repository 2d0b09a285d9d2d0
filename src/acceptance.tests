// ACCEPT files a copy of another party's offer.
import ./desk { Desk, january, moment, on_the_fifth }
import ./setups { three_hour_dispute }
import ./state { Usage }

// db and sbb dispute 10:00 to 13:00, and db offers the hours from `start` to 13:00 to the railway.
fn desk_with_offer(start: Int = 10, railway: Str = "sbb") -> Desk {
  var desk = Desk.after_january("w1")
  desk.expect_ok(three_hour_dispute("w1"))
  desk.expect_ok(["db OFFER o1 1 w1 {on_the_fifth(start, 13)} {railway}"])
  desk
}

test "an acceptance is listed as an offer, settles its hours and adjusts a closed month" {
  var desk = desk_with_offer()
  desk.expect_ok(["lessor CLOSE 2026-01"])
  expect desk.ask("sbb ACCEPT a1 1 db o1 1") == "OK filed"
  expect desk.timeline() == ["106 held db", "3 settled sbb", "635 held sbb"]
  terms = "w1 2026-01-05T10:00:00Z 2026-01-05T13:00:00Z sbb"
  expect desk.lines("sbb OFFERS w1") == ["db OFFER o1 1 {terms}", "sbb OFFER a1 1 {terms}"]
  expect desk.lines("sbb STATEMENT 2026-01") == ["w1 sbb 635 3"]
  expect desk.lines("sbb ADJUSTMENTS") == ["1 2026-06-01T00:00:00Z 2026-01 w1 sbb 3 -3"]
}

test "an offer can only be accepted at the revision on file" {
  var desk = desk_with_offer()
  desk.expect_ok(["db OFFER o1 2 w1 {on_the_fifth(10, 13)} db"])
  expect desk.ask("sbb ACCEPT a1 1 db o1 {each(1, 3)}") == "ERR unknown_offer"
  expect desk.ask("sbb ACCEPT a1 1 db o1 2") == "OK filed"
  expect desk.timeline() == ["106 held db", "3 settled db", "635 held sbb"]
}

test "an acceptance doesn't follow an offer that's widened, and can be replaced or withdrawn" {
  var desk = desk_with_offer()
  desk.expect_ok(["sbb ACCEPT a1 1 db o1 1", "db OFFER o1 2 w1 {on_the_fifth(9, 13)} sbb"])
  contested = "1 disputed contested db,sbb"
  expect desk.timeline() == ["105 held db", contested, "3 settled sbb", "635 held sbb"]
  expect desk.ask("sbb ACCEPT a1 2 db o1 2") == "OK filed"
  expect desk.timeline() == ["105 held db", "4 settled sbb", "635 held sbb"]
  desk.expect_ok(["sbb WITHDRAW a1 3"])
  expect desk.timeline()
    == ["105 held db", contested, "3 disputed times_differ db,sbb", "635 held sbb"]
}

test "a third party may accept an acceptance" {
  var desk = desk_with_offer(railway: "fs")
  expect desk.ask("sbb ACCEPT a1 1 db o1 1") == "OK filed"
  expect desk.timeline() == ["106 held db", "3 disputed times_differ db,fs,sbb", "635 held sbb"]
  terms = "w1 {on_the_fifth(10, 13)} fs"
  expect desk.lines("fs PENDING") == ["db OFFER o1 1 {terms}", "sbb OFFER a1 1 {terms}"]
  expect desk.ask("fs ACCEPT f1 1 sbb a1 1") == "OK filed"
  expect desk.timeline() == ["106 held db", "3 settled fs", "635 held sbb"]
}

test "an offer with hours that the caller can't see has to be answered by OFFER" {
  var desk = desk_with_offer(9, "db")
  expect desk.lines("sbb PENDING") == ["db OFFER o1 1 w1 {on_the_fifth(9, 13)} db"]
  expect desk.ask("sbb ACCEPT a1 1 db o1 1") == "ERR unknown_hours"
  expect desk.ask("sbb OFFER a1 1 w1 {on_the_fifth(10, 13)} db") == "OK filed"
  expect desk.timeline() == ["106 held db", "3 settled db", "635 held sbb"]
}

test "an acceptance that's refused changes nothing" {
  var desk = desk_with_offer()
  desk.expect_ok(["lessor RULE r1 1 w1 {january(20, 21)} db"])
  expect desk.lines("sbb PENDING").size == 2
  queries = ["lessor TIMELINE w1", "lessor OFFERS w1", "lessor REPORTS w1"]
  before = queries.map(query => desk.ask(query))
  for (request, reason) in [
    ("fs ACCEPT a1 1 db o1 1", "unknown_offer"),
    ("db ACCEPT a1 1 db o1 1", "unknown_offer"),
    ("sbb ACCEPT a1 1 lessor r1 1", "unknown_offer"),
    ("sbb ACCEPT a1 1 db r1 1", "unknown_offer"),
    ("sbb ACCEPT a1 1 db o9 1", "unknown_offer"),
    ("sbb ACCEPT a1 1 nobody o1 1", "unknown_offer"),
    ("sbb ACCEPT a1 1 db o1 0", "bad_number"),
    ("sbb ACCEPT a1 1 d/b o1 1", "bad_name"),
    ("sbb ACCEPT a1 1 db o1", "bad_request"),
    ("sbb ACCEPT r1 1 db o1 1", "revision_used"),
    ("sbb ACCEPT r1 1 db o9 1", "revision_used"),
  ] {
    expect (request, desk.ask(request)) == (request, "ERR {reason}")
  }

  expect queries.map(query => desk.ask(query)) == before
}

test "an offer can't be accepted once it has left the caller's PENDING" {
  var desk = desk_with_offer()
  terms = "w1 {on_the_fifth(10, 13)} sbb"
  desk.expect_ok([each("sbb OFFER o1 1 {terms}", "lessor RULE u1 1 {terms}", "db WITHDRAW o1 2")])
  expect desk.ask("sbb PENDING") == "OK 0"
  expect desk.ask("sbb ACCEPT a1 1 db o1 1") == "ERR unknown_offer"
}

test "an offer for hours that haven't ended can't be accepted, but a repeat isn't checked" {
  var desk = desk_with_offer()
  for (clock, reply) in [
    ("10:30", "ERR unknown_offer"),
    ("12:30", "ERR unknown_hours"),
    ("13:00", "OK filed"),
    ("10:30", "OK duplicate"),
  ] {
    desk.now = moment("2026-01-05T{clock}:00Z")
    expect desk.ask("sbb ACCEPT a1 1 db o1 1") == reply
  }
}

test "the lessor may accept an offer, and have its own accepted" {
  var desk = desk_with_offer()
  desk.expect_ok(["lessor ACCEPT a1 1 db o1 1", "sbb ACCEPT a1 1 lessor a1 1"])
  expect desk.timeline() == ["106 held db", "3 settled sbb", "635 held sbb"]
}

test "an acceptance may keep the hidden hours of the offer that it replaces" {
  var desk = desk_with_offer(railway: "db")
  desk.expect_ok(["sbb OFFER a1 1 w1 {on_the_fifth(10, 11)} db"])
  expect desk.ask("sbb ACCEPT a2 1 db o1 1") == "ERR unknown_hours"
  expect desk.ask("sbb ACCEPT a1 2 db o1 1") == "OK filed"
}

test "an acceptance uses its sender's allowance, and a repeat doesn't" {
  var desk = desk_with_offer()
  desk.expect_ok(["lessor CLOSE 2026-01"])
  for (references, adjustments, reply) in [
    (1, 3, "ERR quota"),
    (2, 2, "ERR quota"),
    (2, 3, "OK filed"),
    (2, 3, "OK duplicate"),
  ] {
    desk.allowance = Usage { references, adjustments }
    expect desk.ask("sbb ACCEPT a1 1 db o1 1") == reply
  }
}

test "an acceptance replaces a report under the same reference" {
  var desk = Desk.after_january("w1")
  dispute = three_hour_dispute("w1")
  desk.expect_ok(dispute + ["sbb OFFER o1 1 w1 {on_the_fifth(10, 13)} db"])
  (giving, acceptance) = (dispute[0], "db ACCEPT r1 2 sbb o1 1")
  expect desk.ask(acceptance) == "OK filed"
  expect desk.timeline() == ["109 held db", "635 disputed unconfirmed db,sbb"]
  expect desk.ask(giving) == "OK superseded"
  expect desk.ask(acceptance) == "OK duplicate"
}

test "an offer at the last revision can't be withdrawn, but can be accepted" {
  var desk = Desk.after_january("w1")
  last = "9223372036854775807"
  expect desk.ask("db OFFER o1 {last} w1 {january(1, 32)} sbb") == "OK filed"
  expect desk.ask("db WITHDRAW o1 {last}") == "ERR revision_used"
  expect desk.ask("db WITHDRAW o1 9223372036854775808") == "ERR bad_number"
  expect desk.ask("db WITHDRAW o1 1") == "OK superseded"
  expect desk.timeline() == ["744 disputed contested db,sbb"]
  expect desk.ask("sbb ACCEPT a1 1 db o1 {last}") == "OK filed"
  expect desk.timeline() == ["744 settled sbb"]
}

// ## Repeats

test "a repeat gets OK and keeps its terms, whatever has become of the offer" {
  var desk = desk_with_offer()
  acceptance = "sbb ACCEPT a1 1 db o1 1"
  desk.expect_ok([acceptance])
  expect desk.ask(acceptance) == "OK duplicate"
  for change in [
    "db OFFER o1 2 w1 {on_the_fifth(9, 13)} db",
    "db WITHDRAW o1 3",
    "db GAVE o1 4 w1 fs basel 2026-01-20T00:00:00Z",
  ] {
    desk.expect_ok([change])
    expect desk.ask(acceptance) == "OK duplicate"
    expect desk.lines("sbb OFFERS w1") == ["sbb OFFER a1 1 w1 {on_the_fifth(10, 13)} sbb"]
  }

  desk.expect_ok(["sbb WITHDRAW a1 2"])
  expect desk.ask(acceptance) == "OK superseded"
  expect desk.ask("sbb OFFERS w1") == "OK 0"
}

test "an acceptance's revision can be repeated as an OFFER, but can't pick another offer" {
  var desk = desk_with_offer(railway: "fs")
  terms = "w1 {on_the_fifth(10, 13)} fs"
  desk.expect_ok(["sbb ACCEPT a1 1 db o1 1", "db OFFER o1 2 {terms}", "db OFFER o2 1 {terms}"])
  expect desk.ask("sbb ACCEPT a1 1 {each("db o1 2", "db o2 1", "fs o1 1")}") == "ERR revision_used"
  expect desk.ask("sbb OFFER a1 1 w1 {on_the_fifth(10, 12)} fs") == "ERR revision_used"
  expect desk.ask("sbb OFFER a1 1 {terms}") == "OK duplicate"
  expect desk.ask("sbb ACCEPT a1 1 db o1 1") == "OK duplicate"
}

test "an OFFER's revision can't be repeated as an ACCEPT" {
  var desk = desk_with_offer(railway: "fs")
  desk.expect_ok(["sbb ACCEPT a1 1 db o1 1", "sbb OFFER a1 2 w1 {on_the_fifth(10, 13)} fs"])
  expect desk.ask("sbb ACCEPT a1 2 db o1 1") == "ERR revision_used"
}
