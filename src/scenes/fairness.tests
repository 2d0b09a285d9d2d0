// One party's load doesn't hold up the others.
import server/scenarios { close, set_disk_fault, write_bytes }
import ./steps { await_receipt, crowd, receipt, send, with_server }

with scenarios

test "a party with many connections doesn't get all of its writes in ahead of another's" {
  with_server(() => {
    await_receipt()
    expect send("lessor", "CLOSE 2026-01") == "OK"
    connections = crowd("lessor", 50)
    set_disk_fault(:slow(1s))
    for name in connections {
      _ = write_bytes(name, "LEASE {name} 2026-01-01T00:00:00Z 2026-02-01T00:00:00Z\n", 1ms)
    }

    expect send("db", receipt) == "OK filed"
    set_disk_fault(:ok)
    for name in connections { expect write_bytes(name, "", 10s).bytes() == "OK\n" }

    // The adjustments show the order in which the requests ran.
    ahead = send("lessor", "ADJUSTMENTS").cut_text(" w1 ").0.count(" lessor-")
    expect ahead <= 4
  })
}

test "a party that doesn't read its large replies only holds up its own requests" {
  with_server(() => {
    await_receipt()
    for number in 0..1_000 {
      lease = "LEASE {number.zero_pad(40)} 2026-01-01T00:00:00Z 2026-02-01T00:00:00Z"
      expect send("lessor", lease) == "OK"
    }

    connections = crowd("lessor", 20)
    for name in connections { _ = write_bytes(name, "DISPUTES\n".repeat(3), 0s) }

    expect send("db", receipt) == "OK filed"
    expect write_bytes("lessor", "CLOSE 2026-01\n", 3m).bytes() == "ERR try_later\n"
    for name in connections { close(name) }
    expect send("lessor", "CLOSE 2026-01") == "OK"
  })
}
