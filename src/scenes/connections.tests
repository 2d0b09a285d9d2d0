// Signing in, and what ends a connection.
import fake_net
import tasks
import server/scenarios { close, send_sigterm, start, write_bytes }
import ./steps { send, sign_in, token, with_server }

with scenarios

test "only the leasing firm registers places" {
  with_server(() => {
    sign_in(["lessor", "db"])
    expect send("db", "PLACE basel 47.55 7.59") == "ERR lessor_only"
    expect send("lessor", "PLACE basel 91 7.59") == "ERR bad_number"
    expect send("lessor", "PLACE basel 47.55 7.59") == "OK"
  })
}

test "a caller who doesn't sign in is cut off" {
  with_server(() => {
    for line in ["LOGIN {token("stranger")}", "LOGIN", "PLACE basel 47.55 7.59"] {
      reply = write_bytes(line, "{line}\nLOGIN {token("db")}\n", 1s)
      expect reply.bytes() == "ERR bad_login\n"
      expect reply.is_closed()
    }
  })
}

test "a token with a space in it doesn't stop the server, but can't be used" {
  with_server(() => {
    spaced = "db check-token-0123456789"
    start(["TOKENS=lessor:{token("lessor")},db:{spaced}"])
    sign_in(["lessor"])
    expect send("db", "LOGIN {spaced}") == "ERR bad_login"
  })
}

// Only a public address has a limit on its tries. Returns the reply.
fn sign_in_from_afar(guess: Str) -> Text {
  fake_net.at(fake_net.nth_address(1))
  :ok(socket) = Net.connect("127.0.0.1", 8090) else panic("the server is listening")
  _ = Net.write(socket, "LOGIN {guess}\n")
  var reply = List<u8>()
  _ = Net.read(socket, edit reply, 100)
  reply.utf8_lossy().trim_end()
}

test "a good token isn't called bad because its address is out of tries" {
  with_server(() => {
    send_sigterm()
    start(["TOKENS=lessor:short"])
    expect sign_in_from_afar("wrong") == "ERR bad_login"
    for _ in 0..40 { _ = sign_in_from_afar("wrong") }
    expect sign_in_from_afar("short") == "ERR try_later"

    _ = tasks.sleep(10s)
    expect sign_in_from_afar("short") == "OK lessor"
  })
}

test "a line that isn't a request closes the connection, and the lines after it aren't run" {
  with_server(() => {
    for line in ["HELLO", "x".repeat(2_000)] {
      sign_in(["lessor"])
      reply = write_bytes("lessor", "{line}\nPLACE basel 47.55 7.59\n", 1s)
      expect reply.bytes() == "ERR bad_request\n"
      expect reply.is_closed()
      close("lessor")
    }
  })
}
