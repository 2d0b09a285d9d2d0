// Offers, acceptances and rulings that race each other, or meet a power failure.
import tasks
import server/scenarios { power_loss }
import ../desk { january, on_the_fifth }
import ../setups { january_delivery, three_hour_dispute }
import ./steps {
  await_receipt, crowd, expect_charged_once, expect_ok, restart_with, send, sign_in, with_server,
}

with scenarios

test "a ruling outlasts a power failure, and late reports then contest it" {
  with_server(() => {
    restart_with(["lessor", "db", "fs", "obb"])
    expect_ok(january_delivery("w3"))
    ruling = "RULE u1 1 w3 {january(5, 32)} obb"
    expect send("db", "GAVE r1 1 w3 obb basel 2026-01-05T00:00:00Z") == "OK filed"
    expect send("lessor", "CLOSE 2026-01") == "OK"
    expect send("lessor", ruling) == "OK filed"

    power_loss()
    restart_with(["lessor", "db", "fs", "obb"])
    expect send("obb", "TIMELINE w3") == "OK 1\nw3 {january(5, 32)} 648 ruled obb"
    expect send("obb", "RECEIVED r1 1 w3 db basel 2026-01-05T00:00:00Z") == "OK filed"
    expect send("obb", "TIMELINE w3") == "OK 1\nw3 {january(5, 32)} 648 held obb"
    expect send("obb", "GAVE r2 1 w3 fs basel 2026-01-20T00:00:00Z") == "OK filed"
    expect send("fs", "RECEIVED r1 1 w3 obb basel 2026-01-20T00:00:00Z") == "OK filed"
    expect send("fs", "DISPUTES").ends_with(" 288 disputed contested fs,lessor,obb")
    expect send("fs", "PENDING") == "OK 1\nlessor {ruling}"

    restart_with(["lessor", "fs"])
    expect send("lessor", ruling) == "OK duplicate"
    expect send("lessor", "RULE u1 2 w3 {january(5, 20)} obb") == "OK filed"
    expect send("fs", "HOURS 2026-01") == "OK 1\nw3 fs 288 0"
  })
}

const offer = "OFFER o1 1 w1 2026-01-01T00:00:00Z 2026-02-01T00:00:00Z db"

test "offers that race each other, a ruling and the month's closing are charged once" {
  with_server(() => {
    await_receipt()
    others = crowd("lessor", 2)
    calls: List<(Text, Text)> = [
      ("db", offer),
      ("lessor", offer),
      (others[0], "CLOSE 2026-01"),
      (others[1], offer.replace("OFFER o1", "RULE u1")),
    ]
    replies = simulate(only: [], () => tasks.map(calls, ((name, request)) => send(name, request)))
    expect replies == ["OK filed", "OK filed", "OK", "OK filed"]
    expect send("db", "TIMELINE w1").ends_with(" 744 settled db")
    expect_charged_once()
  })
}

// db and sbb dispute three hours, and db offers that sbb pays.
fn offer_three_hours() {
  sign_in(["lessor", "db", "sbb"])
  expect_ok(january_delivery("w1") + three_hour_dispute("w1"))
  expect send("db", "OFFER o1 1 w1 {on_the_fifth(10, 13)} sbb") == "OK filed"
}

const acceptance = "ACCEPT a1 1 db o1 1"

test "an acceptance outlasts a power failure, and so does the OK to its repeat" {
  with_server(() => {
    offer_three_hours()
    expect send("lessor", "CLOSE 2026-01") == "OK"
    expect send("sbb", acceptance) == "OK filed"
    queries = [
      ("lessor", "TIMELINE w1"),
      ("sbb", "OFFERS w1"),
      ("sbb", "STATEMENT 2026-01"),
      ("sbb", "ADJUSTMENTS"),
    ]
    before = queries.map(((name, query)) => send(name, query))
    expect before.map(reply => reply.lines().size) == [4, 3, 2, 2]

    power_loss()
    restart_with(["lessor", "db", "sbb"])
    expect queries.map(((name, query)) => send(name, query)) == before
    expect send("db", "WITHDRAW o1 2") == "OK filed"

    restart_with(["lessor", "sbb"])
    expect send("sbb", acceptance) == "OK duplicate"
    expect send("sbb", "ACCEPT a1 1 db o1 2") == "ERR revision_used"
  })
}

test "copies of an acceptance that race the offer's correction get the old terms, or none" {
  with_server(() => {
    offer_three_hours()
    correction = "OFFER o1 2 w1 {on_the_fifth(9, 13)} sbb"
    calls: List<(Text, Text)> = [
      ("sbb", acceptance),
      ("db", correction),
      (crowd("sbb", 1)[0], acceptance),
    ]
    replies = simulate(only: [], () => tasks.map(calls, ((name, request)) => send(name, request)))
    offers = send("sbb", "OFFERS w1")
    if offers == "OK 1\ndb {correction}" {
      expect replies == ["ERR unknown_offer", "OK filed", "ERR unknown_offer"]
    } else {
      expect offers == "OK 2\ndb {correction}\nsbb OFFER a1 1 w1 {on_the_fifth(10, 13)} sbb"
      expect replies.sorted() == ["OK duplicate", "OK filed", "OK filed"]
    }
  })
}
