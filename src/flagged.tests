// FLAGGED takes no longer for reports on wagons that give its caller no line.
import tasks
import ./desk { Desk }
import ./names { Party, Reference }
import ./reconcile
import ./report { Report }
import ./samples
import ./state { Filing }
import ./queries

// Files the reports at once, since each request would go through all of those before it.
fn load(edit desk: Desk, reports: [Report]) {
  for number, report in reports {
    filing = Filing { revision: 1, content: :report("w1", report) }
    desk.state.filings.put((report.author(), Reference("old{number}")), filing)
  }

  reconcile.refresh(edit desk.state, "w1", desk.now)
}

// 2,000 reports with no fault, from 1970. Every party is in them, and the lessor ends with the
// wagon.
fn long_past() -> List<Report> {
  round = ["lessor", "db", "sbb", "fs", "sncf", "lessor"].map(name => Party(name))
  List
    .filled_by(1_000, n => samples.both(round[n % 5], round[n % 5 + 1], 5h * n))
    .flat_map(it => it)
}

// A test counts CPU time in steps, so this is exact.
fn expect_quickly_empty(desk: Desk, caller: Str) {
  reply = tasks.isolated(limits: tasks.Limits { cpu: :total(100us) }, () => {
    queries.run(desk.state, Party(caller), desk.now, :flagged(none))
  })

  expect reply == "OK 0"
}

test "FLAGGED doesn't go through the reports of a clean wagon" {
  var desk = Desk()
  load(edit desk, long_past())
  expect_quickly_empty(desk, each("lessor", "db", "obb"))
}
