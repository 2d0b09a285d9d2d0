// These tests run the real main on a simulated network, disk and clock, from 2027-03-01T09:00Z.
import server/scenarios { checkpoint, close, send_sigterm, start, write_bytes }

with scenarios

fn token(party: Str) -> Text { "{party}-0123456789abcdef" }

fn with_server(scenario: fn()) {
  tokens = ["lessor", "db", "sbb", "fs"].map(party => "{party}:{token(party)}").join(",")
  scenarios.run(main, settings: ["--listen", "127.0.0.1:8090", "TOKENS={tokens}"], scenario)
}

// Sends a request on the named connection, which stays open. Returns the reply, which is empty if
// there wasn't one.
fn send(connection: Str, request: Str) -> Text {
  write_bytes(connection, "{request}\n", 10s).bytes().utf8_lossy().trim_end()
}

// Opens a new connection for each party, under the party's name.
fn sign_in(parties: [Str]) {
  for party in parties { expect send(party, "LOGIN {token(party)}") == "OK {party}" }
}

test "only the leasing firm registers places" {
  with_server(() => {
    sign_in(["lessor", "db"])
    expect send("db", "PLACE basel 47.55 7.59") == "ERR lessor_only"
    expect send("lessor", "PLACE basel 91 7.59") == "ERR bad_number"
    expect send("lessor", "PLACE basel 47.55 7.59") == "OK"
  })
}

test "a caller who doesn't sign in is cut off" {
  with_server(() => {
    for line in ["LOGIN {token("stranger")}", "LOGIN", "PLACE basel 47.55 7.59"] {
      reply = write_bytes(line, "{line}\nLOGIN {token("db")}\n", 1s)
      expect reply.bytes() == "ERR bad_login\n"
      expect reply.is_closed()
    }
  })
}

test "a line that isn't a request closes the connection, and the lines after it aren't run" {
  with_server(() => {
    for line in ["HELLO", "x".repeat(2_000)] {
      sign_in(["lessor"])
      reply = write_bytes("lessor", "{line}\nPLACE basel 47.55 7.59\n", 1s)
      expect reply.bytes() == "ERR bad_request\n"
      expect reply.is_closed()
      close("lessor")
    }
  })
}

test "the server doesn't start without a lessor, or with a bad name" {
  with_server(() => {
    send_sigterm()
    for tokens in ["db:{token("db")}", "lessor:{token("lessor")},d/b:{token("db")}"] {
      since = checkpoint()
      start(["TOKENS={tokens}"])
      expect since.exit_codes() == [2]
    }
  })
}

test "a shutdown doesn't wait for an idle caller" {
  with_server(() => {
    sign_in(["db"])
    since = checkpoint()
    send_sigterm()
    expect since.exit_codes() == [0]
    elapsed_ms = checkpoint().at - since.at
    expect elapsed_ms < 1000
  })
}
