// Starting and stopping. The other scenes are in scenes/.
import server/scenarios { checkpoint, send_sigterm, start }
import ./scenes/steps { sign_in, token, with_server }

with scenarios

// The scenes in other modules can only reach main through this.
pub fn run_main() -> u8 { main() }

test "the server doesn't start without a lessor, or with a bad name" {
  with_server(() => {
    send_sigterm()
    for tokens in ["db:{token("db")}", "lessor:{token("lessor")},d/b:{token("db")}"] {
      since = checkpoint()
      start(["TOKENS={tokens}"])
      expect since.exit_codes() == [2]
    }
  })
}

test "a shutdown doesn't wait for an idle caller" {
  with_server(() => {
    sign_in(["db"])
    since = checkpoint()
    send_sigterm()
    expect since.exit_codes() == [0]
    elapsed_ms = checkpoint().at - since.at
    expect elapsed_ms < 1000
  })
}
