// What the scenes share. A scene runs the real main on a simulated network, disk and clock, from
// 2027-03-01T09:00Z.
import server/scenarios { close, start, write_bytes }
import ../main { run_main }
import ../setups { january_lease }

pub fn token(party: Str) -> Text { "{party}-0123456789abcdef" }

pub fn tokens_for(parties: [Str]) -> Text {
  "TOKENS={parties.map(party => "{party}:{token(party)}").join(",")}"
}

pub fn with_server(scenario: fn()) {
  tokens = tokens_for(["lessor", "db", "sbb", "fs"])
  scenarios.run(run_main, settings: ["--listen", "127.0.0.1:8090", tokens], scenario)
}

// Sends a request on the named connection, which stays open. Returns the reply, which is empty if
// there wasn't one.
pub fn send(connection: Str, request: Str) -> Text {
  write_bytes(connection, "{request}\n", 10s).bytes().utf8_lossy().trim_end()
}

// Opens a new connection for each party, under the party's name.
pub fn sign_in(parties: [Str]) {
  for party in parties { expect send(party, "LOGIN {token(party)}") == "OK {party}" }
}

pub fn sign_in_again(party: Str) {
  close(party)
  sign_in([party])
}

// Restarts the server with just these parties, and signs them in.
pub fn restart_with(parties: [Str]) {
  start([tokens_for(parties)])
  for party in parties {
    _ = write_bytes(party, "", 0s)  // This opens a connection to close, if the party has none.
    sign_in_again(party)
  }
}

// Signs in on this many new connections, and returns their names.
pub fn crowd(party: Str, size: Size) -> List<Text> {
  connections = List.filled_by(size, number => "{party}-{number}")
  for name in connections { expect send(name, "LOGIN {token(party)}") == "OK {party}" }
  connections
}

// Each line is the name of a party that has signed in, and then a request that's not a repeat.
pub fn expect_ok(lines: [Str]) {
  for line in lines {
    (party, request) = line.cut(' ')
    is_filing = line.words().get(1) is not some("PLACE" | "LEASE")
    expect (line, send(party, request else "")) == (line, if is_filing { "OK filed" } else { "OK" })
  }
}

// ## A receipt that comes late

pub const receipt = "RECEIVED lessor-db 1 w1 lessor basel 2026-01-01T00:00:00Z"

// Leases w1 for January. All that's missing is db's receipt.
pub fn await_receipt() {
  sign_in(["lessor", "db"])
  expect_ok(january_lease("w1"))
}

// January's hours have to be in db's statement or in one adjustment, and not in both.
pub fn expect_charged_once() {
  adjustments = send("db", "ADJUSTMENTS")
  if adjustments == "OK 0" {
    expect send("db", "STATEMENT 2026-01") == "OK 1\nw1 db 744 0"
  } else {
    expect send("db", "STATEMENT 2026-01") == "OK 1\nw1 db 0 744"
    expect adjustments.starts_with("OK 1\n") and adjustments.ends_with(" 2026-01 w1 db 744 -744")
  }
}
