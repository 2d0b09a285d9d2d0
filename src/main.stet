// reconciler --listen HOST:PORT [--tls-cert FILE --tls-key FILE]
//
// Reconciles railways' reports of handing over leased wagons. TOKENS lists the parties, as
// `name:token` pairs with commas between them, and DATA names the folder for the saved data.
import cli
import net
import system
import tasks
import tls
import server/config
import server/listener
import server/rules
import server/saved_state
import server/slots
import ./commands
import ./flags
import ./names { lessor, Party }
import ./promises  // so that they're proved along with the program
import ./queries
import ./roster
import ./state { database }
import ./talk

// No request runs without a slot. `talk.handle_connection` claims that it's one of its caller's.
claim before commands.run(_, _, _) inside slots.run_when_free { true }
claim before queries.run(_, _, _, _) inside slots.run_when_free { true }

// PLACE and CLOSE can touch every wagon, and have to be saved whole.
const store_options: saved_state.Options = saved_state.Options { max_change_bytes: system.no_limit }

data Options is cli.Cli {
  listen: net.Address,  // where callers connect
  tls_cert: cli.File?,  // the certificate chain, in PEM, if callers have to use TLS
  tls_key: cli.File?,   // its private key
}

fn read_tokens() -> config.Tokens {
  tokens = config.tokens_from_env("TOKENS")
  if not tokens.has(Str(lessor)) { fail config.exit_error(2, "TOKENS has no token for lessor") }
  if tokens.names().any(name => Party.of(name) is none) {
    fail config.exit_error(2, "a name in TOKENS has to be 1 to 40 letters, digits or any of -_.")
  }

  tokens
}

fn read_identity(options: Options) -> tls.Identity? {
  match (options.tls_cert, options.tls_key) {
    (none, none) => none
    (some(chain), some(key)) => config.load_identity(chain.path(), key.path())
    else => fail config.exit_error(2, "--tls-cert and --tls-key go together")
  }
}

fn enroll_parties(tokens: config.Tokens) {
  listed = tokens.names().map(name => talk.party_named(name))

  // On a full disk the store may be read-only, and then even an empty change fails.
  known = database.state().parties
  if listed.all(party => known.has(party)) { return }
  database.change(rules.no_caller(), (state, tx) => {
    tx.allow_when_full()  // so that a server that's short of room can start, and answer queries
    roster.enroll(edit state, listed, tx.now)
  })
}

// FLAGGED is right without these, so a server that can't save them still starts.
fn fill_in_flags() {
  if flags.are_complete(database.state()) { return }
  database.change(rules.no_caller(), (state, _) => flags.fill_in(edit state)) catch failure {
    Log.line("FLAGGED will be slow, as its notes can't be saved: {failure}")
  }
}

fn run_listener(address: net.Address, tokens: config.Tokens, identity: tls.Identity?) {
  has_listened = listener.serve(
    address.host,
    address.port,
    talk.options,
    port => Console.line("listening on {address.line_with_port(port)}"),
    connection => talk.handle_connection(edit connection, tokens, identity),
    talk.send_goodbye,
  )
  if not has_listened { tasks.quit(1) }
}

// The exit code is 2 for a bad setting, 3 if the data is in use, 4 if it's damaged, and 1 for any
// other failure.
fn main() {
  system.private_file_modes()  // so that this machine's other users can't read what it saves
  options = cli.read<Options>("reconciler")
  tokens = read_tokens()
  identity = read_identity(options)
  with saved_state.Store = database.open(store_options) {
    enroll_parties(tokens)
    fill_in_flags()
    database.upkeep().run(() => run_listener(options.listen, tokens, identity))
  }
}
