// A monthly allowance at its real size.
import tasks
import server/rules
import server/saved_state
import server/scenarios { move_clock, power_loss }
import ../hours
import ../main { run_main }
import ../setups { january_delivery }
import ../state { database, Usage }
import ./steps { crowd, expect_ok, restart_with, send, sign_in, tokens_for }

with scenarios

// If the data is new, this leaves db two references and three adjustments for the month.
fn use_most_of_allowance() {
  with saved_state.Store = database.open() {
    database.change(rules.no_caller(), (state, tx) => {
      used = Usage { references: 999_998, adjustments: 999_997 }
      if state.usage.size() == 0 { state.usage.put(("db", hours.month_at(tx.now)), used) }
    })

    database.close()
  }
}

fn main_with_busy_railway() -> u8 {
  use_most_of_allowance() catch _ { panic("these tests have no disk faults") }
  run_main()
}

test "racing reports share the last of an allowance, and only a new month renews it" {
  settings: List<Text> = ["--listen", "127.0.0.1:8090", tokens_for(["lessor", "db", "sbb"])]
  scenarios.run(main_with_busy_railway, settings: settings, () => {
    sign_in(["lessor", "db"])
    expect_ok(january_delivery("w6"))
    expect send("lessor", "CLOSE 2026-01") == "OK"
    giving = "1 w6 sbb basel 2026-01-05T00:00:00Z"
    rivals = crowd("db", 2)
    replies =
      simulate(only: [], () => tasks.map(rivals, name => send(name, "GAVE {name} {giving}")))
    expect replies.sorted() == ["ERR quota", "OK filed"]
    (filed, refused) = if replies[0] == "OK filed" { ("db-0", "db-1") } else { ("db-1", "db-0") }

    power_loss()
    restart_with(["lessor", "db"])
    expect send("db", "GAVE {filed} {giving}") == "OK duplicate"
    expect send("db", "GAVE {refused} {giving}") == "ERR quota"
    expect send("db", "WITHDRAW {filed} 2") == "ERR quota"

    move_clock(31 * 24h)
    expect send("db", "WITHDRAW {filed} 2") == "OK filed"
    expect send("db", "GAVE {refused} {giving}") == "OK filed"
  })
}
