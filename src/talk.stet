// Handles one connection. A write gets its reply only once it's on disk.
import error
import net
import tls { Tls }
import server/auth_throttle
import server/config
import server/listener
import server/rules
import server/slots
import server/store
import ./commands { Reply }
import ./filing { Context }
import ./names { Party }
import ./protocol { Command, Request }
import ./queries
import ./rejection { Rejection }
import ./state { database }

const max_line_size = 1_024

// How many of one party's requests run at once, however many connections it has. Having more than
// one lets its writes share a sync of the disk.
const slots_per_party = 4

// This outlasts the minute that a connection can hold a slot without reading its reply.
const max_wait_for_slot = 2m

pub const options: listener.Options = listener.Options {
  idle_timeout: 5m,
  request_read_timeout: 30s,
  shutdown_timeout: 4s,
  files_per_connection: 0,
}

pub fn handle_connection(
  edit connection: listener.Connection,
  tokens: config.Tokens,
  identity: tls.Identity?,
) {
  // Every request is run in the name of the party that signed in.
  claim before commands.run(_, context, _) {
    any sign_in returned party { party == context.caller }
  }

  claim before queries.run(_, viewer, _, _) {
    any sign_in returned party { party == viewer }
  }

  claim before slots.run_when_free(slot_key: key) {
    any sign_in returned party { party is some(name) and Str(name) == key }
  }

  if identity is some(server) {
    connection.start_tls(socket => Tls.accept(socket, server, [], none) is :secured)
  }

  caller = sign_in(edit connection, tokens) else return connection.send("ERR bad_login\n")
  connection.send("OK {caller}\n")

  loop {
    line = next_line(edit connection)
    answer(edit connection, caller, protocol.parse(line)) catch Rejection(reason) {
      connection.send("ERR {reason.name}\n")

      // The caller may be speaking another protocol, so its later lines mustn't run as commands.
      if reason is :bad_request { return }
    }
  }
}

pub fn send_goodbye(socket: net.Conn, reason: listener.EndReason) {
  match reason {
    :full => _ = Net.write(socket, "ERR try_later\n")
    :too_long => _ = Net.write(socket, "ERR bad_request\n")
    :draining | :idle | :stopped(_) | :closed | :aborted => {}
  }
}

fn next_line(edit connection: listener.Connection) -> List<u8> {
  connection.mark_idle()  // A shutdown doesn't wait for a connection that is between requests.
  connection.read_line(max_line_size)
}

fn sign_in(edit connection: listener.Connection, tokens: config.Tokens) -> Party? {
  // A caller is let in as its token's owner, and is only turned away if that's missing or wrong.
  claim if succeeds and result is some(party) {
    any auth_throttle.verify_token_text returned outcome {
      outcome is :valid(name) and name == Str(party)
    }
  }

  claim if succeeds and result is none {
    every auth_throttle.verify_token_text returned outcome { outcome is :invalid }
  }

  line = next_line(edit connection)
  match auth_throttle.verify_token_text(connection.socket, try protocol.parse_login(line), tokens) {
    :valid(name) => party_named(name)
    :invalid => none
    :try_later => fail listener.EndReason.full  // The token wasn't checked.
  }
}

pub fn party_named(name: Str) -> Party {
  Party.of(name) else panic("main checked the tokens' names")
}

// The slot is held until the reply is sent, so that unread replies can't fill the memory.
fn answer(edit connection: listener.Connection, caller: Party, request: Request) {
  slots.run_when_free(Str(caller), () => slots_per_party, max_wait_for_slot, () => {
    connection.send("{respond(caller, request)}\n")
  }) else connection.send("ERR try_later\n")
}

fn respond(caller: Party, request: Request) -> Text {
  carry_out(caller, request) catch error.Error(failure) {
    // A write may have been saved even so, but every request is safe to send again.
    Log.line("can't complete a request: {failure}")
    "ERR try_later"
  }
}

fn carry_out(caller: Party, request: Request) -> Text {
  match request {
    :command(command) => write(caller, command).line()
    :query(query) => {
      now = Clock.now()
      store.read_state(database.state(), state => queries.run(state, caller, now, query))
    }
  }
}

fn write(caller: Party, command: Command) -> Reply {
  database.change(rules.no_caller(), (state, tx) => {
    commands.run(edit state, Context { caller, now: tx.now }, command)
  }) catch error.Error(failure) {
    reply_to_repeat(caller, command) else fail failure
  }
}

// A repeat changes nothing, so it gets its OK even while the store refuses every change.
fn reply_to_repeat(caller: Party, command: Command) -> Reply? {
  if command is :manage(_) { return none }
  var draft = copy database.state().value

  // allow(lost-edit): This is a dry run.
  reply = commands.run(edit draft, Context { caller, now: Clock.now() }, command) catch _ {
    return none
  }

  if reply.is_repeat() { reply } else { none }
}
