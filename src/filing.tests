import ./desk { Desk, january, moment }

test "a repeated report is filed once, and a revision can't be reused" {
  var desk = Desk()
  expect desk.ask("db GAVE r1 1 w1 sbb basel 2027-01-05T10:00:00Z") == "OK filed"
  expect desk.ask("db GAVE r1 1 w1 sbb basel 2027-01-05T11:00:00+01:00") == "OK duplicate"
  expect desk.ask("db GAVE r1 1 w1 sbb basel 2027-01-05T11:00:00Z") == "ERR revision_used"
  expect desk.ask("db WITHDRAW r1 1") == "ERR revision_used"
}

test "a correction or a withdrawal wins even if it overtakes the original" {
  var desk = Desk()
  later = each("db GAVE r1 2 w1 sbb basel 2027-01-05T11:00:00Z", "db WITHDRAW r1 2")
  expect desk.ask(later) == "OK filed"
  expect desk.ask("db GAVE r1 1 w1 sbb basel 2027-01-05T10:00:00Z") == "OK superseded"
  expect desk.ask(later) == "OK duplicate"
}

test "one party can't touch another's report by using its reference" {
  var desk = Desk()
  desk.expect_ok(["db GAVE r1 1 w1 sbb basel 2027-01-05T10:00:00Z", "sbb WITHDRAW r1 2"])
  expect desk.ask("db GAVE r1 1 w1 sbb basel 2027-01-05T10:00:00Z") == "OK duplicate"
}

test "a report that makes no sense is rejected, and doesn't use up its revision" {
  var desk = Desk()
  expect desk.ask("db GAVE r1 1 w2 sbb basel 2027-01-05T10:00:00Z") == "ERR unknown_wagon"
  expect desk.ask("db GAVE r1 1 w1 pkp basel 2027-01-05T10:00:00Z") == "ERR unknown_party"
  expect desk.ask("db GAVE r1 1 w1 db basel 2027-01-05T10:00:00Z") == "ERR same_party"
  expect desk.ask("db GAVE r1 1 w1 sbb bern 2027-01-05T10:00:00Z") == "ERR unknown_place"
  expect desk.ask("db GAVE r1 0 w1 sbb basel 2027-01-05T10:00:00Z") == "ERR bad_number"
  expect desk.ask("db GAVE r1 1 w1 sbb basel 2027-03-10T02:00:01Z") == "ERR future"
  expect desk.ask("db GAVE r1 1 w1 sbb basel 2027-03-10T02:00:00Z") == "OK filed"
}

test "a party at its quota for a wagon can still correct and withdraw, and others can report" {
  var desk = Desk()
  unsigned = Unsigned { side: :gave, other: "sbb", place: "basel", time: desk.now }
  content =
    check_report(desk.state, Context { caller: "db", now: desk.now }, "r0", 1, "w1", unsigned)
  for number in 0..max_filings_per_wagon {
    desk.state.filings.put(("db", Reference("r{number}")), Filing { revision: 1, content })
  }

  expect desk.ask("db GAVE extra 1 w1 sbb basel 2027-01-05T10:00:00Z") == "ERR quota"
  desk.expect_ok([
    "sbb RECEIVED r1 1 w1 db basel 2027-01-05T10:00:00Z",
    "db GAVE r1 2 w1 sbb basel 2027-01-05T10:00:00Z",
    "db WITHDRAW r2 2",
    "db GAVE extra 1 w1 sbb basel 2027-01-05T10:00:00Z",
  ])
}

test "reports, offers and rulings share one quota for a wagon" {
  var desk = Desk.after_january("w1")
  kinds: List<Text> = [
    "lessor GAVE REF w1 db basel 2026-01-01T00:00:00Z",
    "lessor OFFER REF w1 {january(1, 2)} db",
    "lessor RULE REF w1 {january(1, 2)} db",
  ]
  desk.expect_ok([kinds[each(0..3)].replace("REF", "r1 1")])
  sample = desk.state.filings.get(("lessor", "r1")) else panic("it was just filed")

  // With the delivery, this leaves room for one more.
  for number in 2..max_filings_per_wagon - 1 {
    desk.state.filings.put(("lessor", Reference("r{number}")), sample)
  }

  expect desk.ask(kinds[1].replace("REF", "last 1")) == "OK filed"
  for index, kind in kinds {
    expect desk.ask(kind.replace("REF", "extra 1")) == "ERR quota"
    expect desk.ask(kind.replace("REF", "last {index + 2}")) == "OK filed"
  }
}

test "an acceptance counts toward the quota for its wagon" {
  var desk = Desk.after_january("w1")
  desk.expect_ok(["lessor OFFER o1 1 w1 {january(1, 2)} sbb"])
  receipt = desk.state.filings.get(("db", "lessor-db")) else panic("db has reported the delivery")
  for number in 1..max_filings_per_wagon {
    desk.state.filings.put(("db", Reference("r{number}")), receipt)
  }

  expect desk.ask("db ACCEPT extra 1 lessor o1 1") == "ERR quota"
  expect desk.ask("db ACCEPT r1 2 lessor o1 1") == "OK filed"
}

test "a party at its quota of adjustments can still report on open months" {
  var desk = Desk.after_delivery()
  desk.expect_ok(["lessor CLOSE 2027-01"])
  desk.state.usage.put(("db", hours.month_at(desk.now)), Usage { adjustments: 1_000_000 })
  expect desk.ask("db GAVE r1 1 w1 sbb basel 2027-01-05T10:00:00Z") == "ERR quota"
  expect desk.ask("db WITHDRAW lessor-db 2") == "ERR quota"
  expect desk.ask("db GAVE r1 1 w1 sbb basel 2027-02-05T10:00:00Z") == "OK filed"
  expect desk.ask("sbb RECEIVED r1 1 w1 db basel 2027-01-05T10:00:00Z") == "OK filed"
}

// ## Monthly allowances

test "a party that has used its last reference of the month gets more in the next" {
  var desk = Desk.after_january("w6")
  desk.allowance.references = 2
  desk.now = moment("2026-06-30T23:59:59.999Z")
  last = "db GAVE r1 1 w6 sbb basel 2026-01-05T00:00:00Z"
  refused = "db GAVE r2 1 w6 sbb basel 2026-01-06T00:00:00Z"
  expect desk.ask(last) == "OK filed"
  expect desk.ask(refused) == "ERR quota"
  expect desk.ask(last) == "OK duplicate"
  expect desk.ask("db GAVE r1 2 w6 fs basel 2026-01-05T00:00:00Z") == "OK filed"
  expect desk.ask("fs RECEIVED r1 1 w6 db basel 2026-01-05T00:00:00Z") == "OK filed"

  desk.now = moment("2026-07-01T00:00:00Z")
  expect desk.ask(refused) == "OK filed"
}

test "a party that has caused its last adjustment of the month can withdraw in the next" {
  var desk = Desk.after_january("w7")
  desk.allowance.adjustments = 3
  desk.now = moment("2026-07-31T00:00:00Z")
  desk.expect_ok(["lessor CLOSE 2026-01", "db GAVE r1 1 w7 sbb basel 2026-01-05T00:00:00Z"])
  queries = ["lessor REPORTS w7", "lessor TIMELINE w7", "lessor ADJUSTMENTS"]
  before = queries.map(query => desk.ask(query))
  expect desk.ask("db WITHDRAW r1 2") == "ERR quota"
  expect queries.map(query => desk.ask(query)) == before

  desk.now = moment("2026-08-01T00:00:00Z")
  expect desk.ask("db WITHDRAW r1 2") == "OK filed"
  expect desk.ask("lessor ADJUSTMENTS 3").lines() == [
    "OK 3",
    "4 2026-08-01T00:00:00Z 2026-01 w7 db 648 -648",
    "5 2026-08-01T00:00:00Z 2026-01 w7 lessor 0 -648",
    "6 2026-08-01T00:00:00Z 2026-01 w7 sbb 0 -648",
  ]
}
