// Starting on data from before there were flags.
import server/rules
import server/saved_state
import server/scenarios { checkpoint, send_sigterm, set_disk_fault, start }
import ../main { run_main }
import ../state { database }
import ./steps { await_receipt, send, sign_in_again, tokens_for }

with scenarios

fn forget_flags() {
  with saved_state.Store = database.open() {
    database.change(rules.no_caller(), (state, _) => state.flags.clear())
    database.close()
  }
}

fn count_flags() -> Int {
  with saved_state.Store = database.open() {
    count = database.state().flags.size()
    database.close()
    count
  }
}

// AGE=old leaves the data as an earlier version would have, and AGE=ask exits with its count of
// flags.
fn main_with_old_data() -> u8 {
  match Env.get("AGE") {
    some("old") => forget_flags() catch _ { panic("the disk has room") }
    some("ask") => return u8(count_flags() catch _ { panic("the disk has room") })
    else => return run_main()
  }

  0
}

test "FLAGGED is right on old data, whose flags are saved by the first start with room" {
  settings: List<Text> = ["--listen", "127.0.0.1:8090", tokens_for(["lessor", "db"])]
  scenarios.run(main_with_old_data, settings: settings, () => {
    await_receipt()
    flagged = send("db", "FLAGGED")
    expect flagged == "OK 1\nunpaired lessor GAVE lessor-db 1 w1 db basel 2026-01-01T00:00:00Z"

    start(["AGE=old"])
    for (has_room, count) in [(false, 0), (true, 1)] {
      set_disk_fault(if has_room { :ok } else { :full })
      start(["AGE=new"])
      sign_in_again("db")
      expect send("db", "FLAGGED") == flagged

      send_sigterm()
      set_disk_fault(:ok)
      since = checkpoint()
      start(["AGE=ask"])
      expect since.exit_codes() == [count]
    }
  })
}
