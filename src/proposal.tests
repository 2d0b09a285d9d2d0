// Offers and rulings are filed as reports are.
import ./desk { Desk, january, moment }

test "an offer or a ruling that's refused changes nothing" {
  var desk = Desk.after_january("w8")
  day = january(5, 6)
  expect desk.ask("db RULE o1 1 w8 {day} db") == "ERR lessor_only"
  expect desk.ask("{each("db OFFER", "lessor RULE")} o1 1 w8 {day} lessor") == "ERR not_railway"
  expect desk.ask("db OFFER o1 1 w8 {day} nobody") == "ERR unknown_party"
  expect desk.ask("db OFFER o1 1 w9 {day} db") == "ERR unknown_wagon"
  expect desk.ask("db OFFER o1 1 w8 {day}") == "ERR bad_request"
  for start in ["2026-01-05T10:30:00Z", "2026-01-06T00:00:00Z"] {
    expect desk.ask("db OFFER o1 1 w8 {start} 2026-01-06T00:00:00Z db") == "ERR bad_time"
  }

  expect desk.ask("db OFFER lessor-db 1 w8 {day} db") == "ERR revision_used"
  expect desk.ask("fs OFFER o1 1 w8 {day} fs") == "ERR unknown_hours"
  expect desk.ask("lessor RULE o1 1 w8 {january(31, 33)} db") == "ERR unknown_hours"

  desk.allowance.references = 1
  expect desk.ask("db OFFER o1 1 w8 {day} sbb") == "ERR quota"
  expect desk.ask("lessor OFFERS w8") == "OK 0"
  expect desk.ask("lessor OFFERS w9") == "ERR unknown_wagon"
  expect desk.timeline() == ["744 held db"]
}

test "an offer can't be for an hour that hasn't ended, but a repeat isn't checked" {
  var desk = Desk.after_january("w8")
  offer = "db OFFER o1 1 w8 2026-01-05T09:00:00Z 2026-01-05T11:00:00Z db"
  for (clock, reply) in [
    ("10:30", "ERR unknown_hours"),
    ("11:00", "OK filed"),
    ("10:30", "OK duplicate"),
  ] {
    desk.now = moment("2026-01-05T{clock}:00Z")
    expect desk.ask(offer) == reply
  }
}

test "a correction may keep hours that have left the timeline, but only on the same wagon" {
  var desk = Desk.after_january("w1")
  desk.expect_ok([
    "db OFFER o1 2 w1 {january(10, 20)} db",
    "lessor LEASE w1 {january(1, 10)}",
    "lessor LEASE w2 {january(1, 32)}",
  ])
  expect desk.ask("db OFFER o2 1 w1 {january(10, 20)} db") == "ERR unknown_hours"
  expect desk.ask("db OFFER o1 3 w2 {january(10, 20)} db") == "ERR unknown_hours"
  expect desk.ask("db OFFER o1 3 w1 {january(10, 21)} db") == "ERR unknown_hours"
  expect desk.ask("db OFFER o1 2 w1 {january(10, 21)} db") == "ERR revision_used"
  expect desk.ask("db OFFER o1 1 w1 {january(10, 21)} db") == "OK superseded"
  expect desk.ask("db OFFER o1 3 w1 {january(5, 20)} sbb") == "OK filed"
}

test "a ruling may run across leases that touch, but not across a gap" {
  var desk = Desk.after_january("w1")
  desk.expect_ok(["lessor LEASE w1 {january(32, 34)}", "lessor LEASE w1 {january(35, 36)}"])
  expect desk.ask("lessor RULE o1 1 w1 {january(30, 36)} db") == "ERR unknown_hours"
  expect desk.ask("lessor RULE o1 1 w1 {january(30, 34)} db") == "OK filed"
}

test "a higher revision replaces any kind with another, and reports are listed apart" {
  var desk = Desk.after_january("w1")
  kinds: List<Text> = [
    "lessor GAVE r1 N w1 fs basel 2026-01-05T00:00:00Z",
    "lessor OFFER r1 N w1 {january(5, 6)} fs",
    "lessor RULE r1 N w1 {january(5, 6)} fs",
    "lessor WITHDRAW r1 N",
  ]
  (first, second) = (each(0..4), each(0..4))
  (original, correction) = (kinds[first].replace("N", "1"), kinds[second].replace("N", "2"))
  expect [original, correction, original, correction].map(request => desk.ask(request))
    == ["OK filed", "OK filed", "OK superseded", "OK duplicate"]
  expect desk.ask("fs OFFERS w1") == if second is 1 | 2 { "OK 1\n{correction}" } else { "OK 0" }
  for query in ["fs REPORTS w1", "fs FLAGGED"] {
    expect desk.ask(query) == if second == 0 { "OK 1\nunpaired {correction}" } else { "OK 0" }
  }
}

test "a railway's OFFERS has those that it made or that name it, by start, author and reference" {
  var desk = Desk.after_january("w1")
  sent: List<Text> = [
    "lessor RULE z 1 w1 {january(4, 9)} fs",
    "db OFFER b 1 w1 {january(5, 8)} sbb",
    "db OFFER c 1 w1 {january(5, 7)} fs",
    "lessor OFFER a 1 w1 {january(5, 6)} db",
  ]
  desk.expect_ok(sent.reversed())
  expect desk.lines("lessor OFFERS w1") == sent
  expect desk.lines("db OFFERS w1") == sent[1..]
  expect desk.lines("fs OFFERS w1") == [sent[0], sent[2]]
  expect desk.ask("sncf OFFERS w1") == "OK 0"
}
