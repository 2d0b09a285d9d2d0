// Reports and closings that race each other, or meet a crash or a bad disk.
import tasks
import server/scenarios { power_loss, set_disk_fault, start }
import ./steps {
  await_receipt, expect_charged_once, receipt, restart_with, send, sign_in_again, token,
  with_server,
}

with scenarios

test "reports, statements and adjustments survive a power failure" {
  with_server(() => {
    await_receipt()
    expect send("lessor", "CLOSE 2026-01") == "OK"
    expect send("db", receipt) == "OK filed"
    queries = ["REPORTS w1", "TIMELINE w1", "STATEMENT 2026-01", "ADJUSTMENTS"]
    before = queries.map(query => send("db", query))
    expect before.map(reply => reply.lines().size) == [3, 2, 2, 2]

    power_loss()
    start([])
    sign_in_again("db")
    expect queries.map(query => send("db", query)) == before
  })
}

test "a report that can't be saved changes nothing, and can be sent again" {
  with_server(() => {
    await_receipt()
    set_disk_fault(:full)
    expect send("db", receipt) == "ERR try_later"
    expect send("db", "HOURS 2026-01") == "OK 1\nw1 db 0 744"

    set_disk_fault(:ok)
    expect send("db", receipt) == "OK filed"
  })
}

test "the server starts on a full disk, and answers queries and repeats" {
  with_server(() => {
    await_receipt()
    expect send("db", receipt) == "OK filed"
    set_disk_fault(:full)
    restart_with(["lessor", "db"])
    expect send("db", "HOURS 2026-01") == "OK 1\nw1 db 744 0"
    expect send("db", receipt) == "OK duplicate"
  })
}

test "the server starts on a full disk after a power failure, and answers queries and repeats" {
  with_server(() => {
    await_receipt()
    expect send("db", receipt) == "OK filed"
    set_disk_fault(:full)
    power_loss()
    restart_with(["lessor", "db"])
    expect send("db", "HOURS 2026-01") == "OK 1\nw1 db 744 0"
    expect send("db", receipt) == "OK duplicate"
    expect send("db", "WITHDRAW lessor-db 2") == "ERR try_later"
  })
}

test "copies of a report that race each other and the month's closing are charged once" {
  with_server(() => {
    await_receipt()
    expect send("db again", "LOGIN {token("db")}") == "OK db"
    calls = [("db", receipt), ("lessor", "CLOSE 2026-01"), ("db again", receipt)]
    replies = simulate(only: [], () => tasks.map(calls, ((name, request)) => send(name, request)))
    expect replies.sorted() == ["OK", "OK duplicate", "OK filed"]
    expect_charged_once()
  })
}

test "whatever fails, a confirmed report is kept, and sending it again charges once" {
  with_server(() => {
    await_receipt()
    (closing, filing) = simulate(() => (send("lessor", "CLOSE 2026-01"), send("db", receipt)))

    for party in ["lessor", "db"] { sign_in_again(party) }
    if closing == "OK" {
      expect send("db", "STATEMENT 2026-01") == "OK 1\nw1 db 0 744"
    }

    again = send("db", receipt)
    expect again == "OK duplicate" or (again == "OK filed" and filing != "OK filed")
    expect send("lessor", "CLOSE 2026-01") == "OK"
    expect_charged_once()
  })
}
