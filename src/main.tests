// These tests run the real main on a simulated network, disk and clock, from 2027-03-01T09:00Z.
import fake_net
import tasks
import server/scenarios {
  checkpoint, close, move_clock, power_loss, send_sigterm, set_disk_fault, start, write_bytes,
}
import ./desk { january, on_the_fifth }
import ./hours
import ./setups { january_delivery, january_lease, three_hour_dispute }
import ./state { Usage }

with scenarios

fn token(party: Str) -> Text { "{party}-0123456789abcdef" }

fn tokens_for(parties: [Str]) -> Text {
  "TOKENS={parties.map(party => "{party}:{token(party)}").join(",")}"
}

fn with_server(scenario: fn()) {
  tokens = tokens_for(["lessor", "db", "sbb", "fs"])
  scenarios.run(main, settings: ["--listen", "127.0.0.1:8090", tokens], scenario)
}

// Sends a request on the named connection, which stays open. Returns the reply, which is empty if
// there wasn't one.
fn send(connection: Str, request: Str) -> Text {
  write_bytes(connection, "{request}\n", 10s).bytes().utf8_lossy().trim_end()
}

// Opens a new connection for each party, under the party's name.
fn sign_in(parties: [Str]) {
  for party in parties { expect send(party, "LOGIN {token(party)}") == "OK {party}" }
}

// Each line is the name of a party that has signed in, and then a request that's not a repeat.
fn expect_ok(lines: [Str]) {
  for line in lines {
    (party, request) = line.cut(' ')
    is_filing = line.words().get(1) is not some("PLACE" | "LEASE")
    expect (line, send(party, request else "")) == (line, if is_filing { "OK filed" } else { "OK" })
  }
}

test "only the leasing firm registers places" {
  with_server(() => {
    sign_in(["lessor", "db"])
    expect send("db", "PLACE basel 47.55 7.59") == "ERR lessor_only"
    expect send("lessor", "PLACE basel 91 7.59") == "ERR bad_number"
    expect send("lessor", "PLACE basel 47.55 7.59") == "OK"
  })
}

test "a caller who doesn't sign in is cut off" {
  with_server(() => {
    for line in ["LOGIN {token("stranger")}", "LOGIN", "PLACE basel 47.55 7.59"] {
      reply = write_bytes(line, "{line}\nLOGIN {token("db")}\n", 1s)
      expect reply.bytes() == "ERR bad_login\n"
      expect reply.is_closed()
    }
  })
}

// Only a public address has a limit on its tries. Returns the reply.
fn sign_in_from_afar(guess: Str) -> Text {
  fake_net.at(fake_net.nth_address(1))
  :ok(socket) = Net.connect("127.0.0.1", 8090) else panic("the server is listening")
  _ = Net.write(socket, "LOGIN {guess}\n")
  var reply = List<u8>()
  _ = Net.read(socket, edit reply, 100)
  reply.utf8_lossy().trim_end()
}

test "a good token isn't called bad because its address is out of tries" {
  with_server(() => {
    send_sigterm()
    start(["TOKENS=lessor:short"])
    expect sign_in_from_afar("wrong") == "ERR bad_login"
    for _ in 0..40 { _ = sign_in_from_afar("wrong") }
    expect sign_in_from_afar("short") == "ERR try_later"

    _ = tasks.sleep(10s)
    expect sign_in_from_afar("short") == "OK lessor"
  })
}

test "a line that isn't a request closes the connection, and the lines after it aren't run" {
  with_server(() => {
    for line in ["HELLO", "x".repeat(2_000)] {
      sign_in(["lessor"])
      reply = write_bytes("lessor", "{line}\nPLACE basel 47.55 7.59\n", 1s)
      expect reply.bytes() == "ERR bad_request\n"
      expect reply.is_closed()
      close("lessor")
    }
  })
}

test "the server doesn't start without a lessor, or with a bad name" {
  with_server(() => {
    send_sigterm()
    for tokens in ["db:{token("db")}", "lessor:{token("lessor")},d/b:{token("db")}"] {
      since = checkpoint()
      start(["TOKENS={tokens}"])
      expect since.exit_codes() == [2]
    }
  })
}

test "a shutdown doesn't wait for an idle caller" {
  with_server(() => {
    sign_in(["db"])
    since = checkpoint()
    send_sigterm()
    expect since.exit_codes() == [0]
    elapsed_ms = checkpoint().at - since.at
    expect elapsed_ms < 1000
  })
}

// ## Crashes and races

const receipt = "RECEIVED lessor-db 1 w1 lessor basel 2026-01-01T00:00:00Z"

// Leases w1 for January. All that's missing is db's receipt.
fn await_receipt() {
  sign_in(["lessor", "db"])
  expect_ok(january_lease("w1"))
}

fn sign_in_again(party: Str) {
  close(party)
  sign_in([party])
}

// January's hours have to be in db's statement or in one adjustment, and not in both.
fn expect_charged_once() {
  adjustments = send("db", "ADJUSTMENTS")
  if adjustments == "OK 0" {
    expect send("db", "STATEMENT 2026-01") == "OK 1\nw1 db 744 0"
  } else {
    expect send("db", "STATEMENT 2026-01") == "OK 1\nw1 db 0 744"
    expect adjustments.starts_with("OK 1\n") and adjustments.ends_with(" 2026-01 w1 db 744 -744")
  }
}

test "reports, statements and adjustments survive a power failure" {
  with_server(() => {
    await_receipt()
    expect send("lessor", "CLOSE 2026-01") == "OK"
    expect send("db", receipt) == "OK filed"
    queries = ["REPORTS w1", "TIMELINE w1", "STATEMENT 2026-01", "ADJUSTMENTS"]
    before = queries.map(query => send("db", query))
    expect before.map(reply => reply.lines().size) == [3, 2, 2, 2]

    power_loss()
    start([])
    sign_in_again("db")
    expect queries.map(query => send("db", query)) == before
  })
}

test "a report that can't be saved changes nothing, and can be sent again" {
  with_server(() => {
    await_receipt()
    set_disk_fault(:full)
    expect send("db", receipt) == "ERR try_later"
    expect send("db", "HOURS 2026-01") == "OK 1\nw1 db 0 744"

    set_disk_fault(:ok)
    expect send("db", receipt) == "OK filed"
  })
}

test "copies of a report that race each other and the month's closing are charged once" {
  with_server(() => {
    await_receipt()
    expect send("db again", "LOGIN {token("db")}") == "OK db"
    calls = [("db", receipt), ("lessor", "CLOSE 2026-01"), ("db again", receipt)]
    replies = simulate(only: [], () => tasks.map(calls, ((name, request)) => send(name, request)))
    expect replies.sorted() == ["OK", "OK duplicate", "OK filed"]
    expect_charged_once()
  })
}

test "whatever fails, a confirmed report is kept, and sending it again charges once" {
  with_server(() => {
    await_receipt()
    (closing, filing) = simulate(() => (send("lessor", "CLOSE 2026-01"), send("db", receipt)))

    for party in ["lessor", "db"] { sign_in_again(party) }
    if closing == "OK" {
      expect send("db", "STATEMENT 2026-01") == "OK 1\nw1 db 0 744"
    }

    again = send("db", receipt)
    expect again == "OK duplicate" or (again == "OK filed" and filing != "OK filed")
    expect send("lessor", "CLOSE 2026-01") == "OK"
    expect_charged_once()
  })
}

// ## One party's load

// Signs in on this many new connections, and returns their names.
fn crowd(party: Str, size: Size) -> List<Text> {
  connections = List.filled_by(size, number => "{party}-{number}")
  for name in connections { expect send(name, "LOGIN {token(party)}") == "OK {party}" }
  connections
}

test "a party with many connections doesn't get all of its writes in ahead of another's" {
  with_server(() => {
    await_receipt()
    expect send("lessor", "CLOSE 2026-01") == "OK"
    connections = crowd("lessor", 50)
    set_disk_fault(:slow(1s))
    for name in connections {
      _ = write_bytes(name, "LEASE {name} 2026-01-01T00:00:00Z 2026-02-01T00:00:00Z\n", 1ms)
    }

    expect send("db", receipt) == "OK filed"
    set_disk_fault(:ok)
    for name in connections { expect write_bytes(name, "", 10s).bytes() == "OK\n" }

    // The adjustments show the order in which the requests ran.
    ahead = send("lessor", "ADJUSTMENTS").cut_text(" w1 ").0.count(" lessor-")
    expect ahead <= 4
  })
}

test "a party that doesn't read its large replies only holds up its own requests" {
  with_server(() => {
    await_receipt()
    for number in 0..1_000 {
      lease = "LEASE {number.zero_pad(40)} 2026-01-01T00:00:00Z 2026-02-01T00:00:00Z"
      expect send("lessor", lease) == "OK"
    }

    connections = crowd("lessor", 20)
    for name in connections { _ = write_bytes(name, "DISPUTES\n".repeat(3), 0s) }

    expect send("db", receipt) == "OK filed"
    expect write_bytes("lessor", "CLOSE 2026-01\n", 3m).bytes() == "ERR try_later\n"
    for name in connections { close(name) }
    expect send("lessor", "CLOSE 2026-01") == "OK"
  })
}

// ## Railways that leave

// Restarts the server with just these parties, and signs them in.
fn restart_with(parties: [Str]) {
  start([tokens_for(parties)])
  for party in parties {
    _ = write_bytes(party, "", 0s)  // This opens a connection to close, if the party has none.
    sign_in_again(party)
  }
}

test "a railway that has left can still be named, but can't sign in" {
  with_server(() => {
    restart_with(["lessor", "db", "sbb", "obb"])
    expect_ok(january_delivery("w5") + three_hour_dispute("w5"))

    restart_with(["lessor", "db"])
    giving = "GAVE r1 1 w5 sbb basel 2026-01-05T10:00:00Z"
    expect send("db", giving) == "OK duplicate"
    expect send("db", "GAVE r1 2 w5 sbb basel 2026-01-05T13:00:00Z") == "OK filed"
    expect send("db", giving) == "OK superseded"
    expect send("lessor", "HOURS 2026-01") == "OK 2\nw5 db 109 0\nw5 sbb 635 0"
    expect send("db", "GAVE r2 1 w5 obb basel 2026-01-06T00:00:00Z") == "OK filed"
    expect send("db", "GAVE r3 1 w5 nobody basel 2026-01-06T00:00:00Z") == "ERR unknown_party"
    expect send("sbb again", "LOGIN {token("sbb")}") == "ERR bad_login"
  })
}

test "the server starts on a full disk, and answers queries and repeats" {
  with_server(() => {
    await_receipt()
    expect send("db", receipt) == "OK filed"
    set_disk_fault(:full)
    restart_with(["lessor", "db"])
    expect send("db", "HOURS 2026-01") == "OK 1\nw1 db 744 0"
    expect send("db", receipt) == "OK duplicate"
  })
}

test "the server starts on a full disk after a power failure, and answers queries and repeats" {
  with_server(() => {
    await_receipt()
    expect send("db", receipt) == "OK filed"
    set_disk_fault(:full)
    power_loss()
    restart_with(["lessor", "db"])
    expect send("db", "HOURS 2026-01") == "OK 1\nw1 db 744 0"
    expect send("db", receipt) == "OK duplicate"
    expect send("db", "WITHDRAW lessor-db 2") == "ERR try_later"
  })
}

type Railway = sbb | fs | obb | sncf

// One run of the server: who else is in TOKENS, and whom db then names in new reports.
data Session { listed: [Railway; 2], named: [Railway; 2] }

test "a report may name just those who have ever been listed, and an OK is never taken back" (
  sessions: [Session; 3],
) {
  set_time_limit(240s)
  with_server(() => {
    restart_with(["lessor", "db"])
    expect_ok(january_delivery("w1"))
    var ever_listed = Set.of([Railway.sbb, :fs]), accepted = List<Text>()
    for session in sessions {
      power_loss()
      restart_with(["lessor", "db"] + Set.of(session.listed).map(it => it.name))
      ever_listed.extend(session.listed)
      for report in accepted { expect send("db", report) == "OK duplicate" }
      for other in session.named {
        report = "GAVE n{accepted.size} 1 w1 {other.name} basel 2026-01-05T00:00:00Z"
        if ever_listed.has(other) {
          expect send("db", report) == "OK filed"
          accepted.push(report)
        } else {
          expect send("db", report) == "ERR unknown_party"
        }
      }
    }
  })
}

// ## Offers and rulings

test "a ruling outlasts a power failure, and late reports then contest it" {
  with_server(() => {
    restart_with(["lessor", "db", "fs", "obb"])
    expect_ok(january_delivery("w3"))
    ruling = "RULE u1 1 w3 {january(5, 32)} obb"
    expect send("db", "GAVE r1 1 w3 obb basel 2026-01-05T00:00:00Z") == "OK filed"
    expect send("lessor", "CLOSE 2026-01") == "OK"
    expect send("lessor", ruling) == "OK filed"

    power_loss()
    restart_with(["lessor", "db", "fs", "obb"])
    expect send("obb", "TIMELINE w3") == "OK 1\nw3 {january(5, 32)} 648 ruled obb"
    expect send("obb", "RECEIVED r1 1 w3 db basel 2026-01-05T00:00:00Z") == "OK filed"
    expect send("obb", "TIMELINE w3") == "OK 1\nw3 {january(5, 32)} 648 held obb"
    expect send("obb", "GAVE r2 1 w3 fs basel 2026-01-20T00:00:00Z") == "OK filed"
    expect send("fs", "RECEIVED r1 1 w3 obb basel 2026-01-20T00:00:00Z") == "OK filed"
    expect send("fs", "DISPUTES").ends_with(" 288 disputed contested fs,lessor,obb")
    expect send("fs", "PENDING") == "OK 1\nlessor {ruling}"

    restart_with(["lessor", "fs"])
    expect send("lessor", ruling) == "OK duplicate"
    expect send("lessor", "RULE u1 2 w3 {january(5, 20)} obb") == "OK filed"
    expect send("fs", "HOURS 2026-01") == "OK 1\nw3 fs 288 0"
  })
}

const offer = "OFFER o1 1 w1 2026-01-01T00:00:00Z 2026-02-01T00:00:00Z db"

test "offers that race each other, a ruling and the month's closing are charged once" {
  with_server(() => {
    await_receipt()
    others = crowd("lessor", 2)
    calls: List<(Text, Text)> = [
      ("db", offer),
      ("lessor", offer),
      (others[0], "CLOSE 2026-01"),
      (others[1], offer.replace("OFFER o1", "RULE u1")),
    ]
    replies = simulate(only: [], () => tasks.map(calls, ((name, request)) => send(name, request)))
    expect replies == ["OK filed", "OK filed", "OK", "OK filed"]
    expect send("db", "TIMELINE w1").ends_with(" 744 settled db")
    expect_charged_once()
  })
}

// db and sbb dispute three hours, and db offers that sbb pays.
fn offer_three_hours() {
  sign_in(["lessor", "db", "sbb"])
  expect_ok(january_delivery("w1") + three_hour_dispute("w1"))
  expect send("db", "OFFER o1 1 w1 {on_the_fifth(10, 13)} sbb") == "OK filed"
}

const acceptance = "ACCEPT a1 1 db o1 1"

test "an acceptance outlasts a power failure, and so does the OK to its repeat" {
  with_server(() => {
    offer_three_hours()
    expect send("lessor", "CLOSE 2026-01") == "OK"
    expect send("sbb", acceptance) == "OK filed"
    queries = [
      ("lessor", "TIMELINE w1"),
      ("sbb", "OFFERS w1"),
      ("sbb", "STATEMENT 2026-01"),
      ("sbb", "ADJUSTMENTS"),
    ]
    before = queries.map(((name, query)) => send(name, query))
    expect before.map(reply => reply.lines().size) == [4, 3, 2, 2]

    power_loss()
    restart_with(["lessor", "db", "sbb"])
    expect queries.map(((name, query)) => send(name, query)) == before
    expect send("db", "WITHDRAW o1 2") == "OK filed"

    restart_with(["lessor", "sbb"])
    expect send("sbb", acceptance) == "OK duplicate"
    expect send("sbb", "ACCEPT a1 1 db o1 2") == "ERR revision_used"
  })
}

test "copies of an acceptance that race the offer's correction get the old terms, or none" {
  with_server(() => {
    offer_three_hours()
    correction = "OFFER o1 2 w1 {on_the_fifth(9, 13)} sbb"
    calls: List<(Text, Text)> = [
      ("sbb", acceptance),
      ("db", correction),
      (crowd("sbb", 1)[0], acceptance),
    ]
    replies = simulate(only: [], () => tasks.map(calls, ((name, request)) => send(name, request)))
    offers = send("sbb", "OFFERS w1")
    if offers == "OK 1\ndb {correction}" {
      expect replies == ["ERR unknown_offer", "OK filed", "ERR unknown_offer"]
    } else {
      expect offers == "OK 2\ndb {correction}\nsbb OFFER a1 1 w1 {on_the_fifth(10, 13)} sbb"
      expect replies.sorted() == ["OK duplicate", "OK filed", "OK filed"]
    }
  })
}

// ## Data from before there were flags

fn forget_flags() {
  with saved_state.Store = database.open() {
    database.change(rules.no_caller(), (state, _) => state.flags.clear())
    database.close()
  }
}

fn count_flags() -> Int {
  with saved_state.Store = database.open() {
    count = database.state().flags.size()
    database.close()
    count
  }
}

// AGE=old leaves the data as an earlier version would have, and AGE=ask exits with its count of
// flags.
fn main_with_old_data() -> u8 {
  match Env.get("AGE") {
    some("old") => forget_flags() catch _ { panic("the disk has room") }
    some("ask") => return u8(count_flags() catch _ { panic("the disk has room") })
    else => return main()
  }

  0
}

test "FLAGGED is right on old data, whose flags are saved by the first start with room" {
  settings: List<Text> = ["--listen", "127.0.0.1:8090", tokens_for(["lessor", "db"])]
  scenarios.run(main_with_old_data, settings: settings, () => {
    await_receipt()
    flagged = send("db", "FLAGGED")
    expect flagged == "OK 1\nunpaired lessor GAVE lessor-db 1 w1 db basel 2026-01-01T00:00:00Z"

    start(["AGE=old"])
    for (has_room, count) in [(false, 0), (true, 1)] {
      set_disk_fault(if has_room { :ok } else { :full })
      start(["AGE=new"])
      sign_in_again("db")
      expect send("db", "FLAGGED") == flagged

      send_sigterm()
      set_disk_fault(:ok)
      since = checkpoint()
      start(["AGE=ask"])
      expect since.exit_codes() == [count]
    }
  })
}

// ## Monthly allowances

// If the data is new, this leaves db two references and three adjustments for the month.
fn use_most_of_allowance() {
  with saved_state.Store = database.open() {
    database.change(rules.no_caller(), (state, tx) => {
      used = Usage { references: 999_998, adjustments: 999_997 }
      if state.usage.size() == 0 { state.usage.put(("db", hours.month_at(tx.now)), used) }
    })

    database.close()
  }
}

fn main_with_busy_railway() -> u8 {
  use_most_of_allowance() catch _ { panic("these tests have no disk faults") }
  main()
}

test "racing reports share the last of an allowance, and only a new month renews it" {
  settings: List<Text> = ["--listen", "127.0.0.1:8090", tokens_for(["lessor", "db", "sbb"])]
  scenarios.run(main_with_busy_railway, settings: settings, () => {
    sign_in(["lessor", "db"])
    expect_ok(january_delivery("w6"))
    expect send("lessor", "CLOSE 2026-01") == "OK"
    giving = "1 w6 sbb basel 2026-01-05T00:00:00Z"
    rivals = crowd("db", 2)
    replies =
      simulate(only: [], () => tasks.map(rivals, name => send(name, "GAVE {name} {giving}")))
    expect replies.sorted() == ["ERR quota", "OK filed"]
    (filed, refused) = if replies[0] == "OK filed" { ("db-0", "db-1") } else { ("db-1", "db-0") }

    power_loss()
    restart_with(["lessor", "db"])
    expect send("db", "GAVE {filed} {giving}") == "OK duplicate"
    expect send("db", "GAVE {refused} {giving}") == "ERR quota"
    expect send("db", "WITHDRAW {filed} 2") == "ERR quota"

    move_clock(31 * 24h)
    expect send("db", "WITHDRAW {filed} 2") == "OK filed"
    expect send("db", "GAVE {refused} {giving}") == "OK filed"
  })
}
