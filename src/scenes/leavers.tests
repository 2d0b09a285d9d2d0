// Railways that leave TOKENS, or join it.
import server/scenarios { power_loss }
import ../setups { january_delivery, three_hour_dispute }
import ./steps { expect_ok, restart_with, send, token, with_server }

with scenarios

test "a railway that has left can still be named, but can't sign in" {
  with_server(() => {
    restart_with(["lessor", "db", "sbb", "obb"])
    expect_ok(january_delivery("w5") + three_hour_dispute("w5"))

    restart_with(["lessor", "db"])
    giving = "GAVE r1 1 w5 sbb basel 2026-01-05T10:00:00Z"
    expect send("db", giving) == "OK duplicate"
    expect send("db", "GAVE r1 2 w5 sbb basel 2026-01-05T13:00:00Z") == "OK filed"
    expect send("db", giving) == "OK superseded"
    expect send("lessor", "HOURS 2026-01") == "OK 2\nw5 db 109 0\nw5 sbb 635 0"
    expect send("db", "GAVE r2 1 w5 obb basel 2026-01-06T00:00:00Z") == "OK filed"
    expect send("db", "GAVE r3 1 w5 nobody basel 2026-01-06T00:00:00Z") == "ERR unknown_party"
    expect send("sbb again", "LOGIN {token("sbb")}") == "ERR bad_login"
  })
}

type Railway = sbb | fs | obb | sncf

// One run of the server: who else is in TOKENS, and whom db then names in new reports.
data Session { listed: [Railway; 2], named: [Railway; 2] }

test "a report may name just those who have ever been listed, and an OK is never taken back" (
  sessions: [Session; 3],
) {
  set_time_limit(240s)
  with_server(() => {
    restart_with(["lessor", "db"])
    expect_ok(january_delivery("w1"))
    var ever_listed = Set.of([Railway.sbb, :fs]), accepted = List<Text>()
    for session in sessions {
      power_loss()
      restart_with(["lessor", "db"] + Set.of(session.listed).map(it => it.name))
      ever_listed.extend(session.listed)
      for report in accepted { expect send("db", report) == "OK duplicate" }
      for other in session.named {
        report = "GAVE n{accepted.size} 1 w1 {other.name} basel 2026-01-05T00:00:00Z"
        if ever_listed.has(other) {
          expect send("db", report) == "OK filed"
          accepted.push(report)
        } else {
          expect send("db", report) == "ERR unknown_party"
        }
      }
    }
  })
}
