// FLAGGED takes no longer for reports on wagons that give its caller no line.
import tasks
import ./desk { Desk }
import ./names { Party }
import ./queries
import ./reconcile
import ./runs { Name, Step }
import ./samples

// Gives w1 200 reports with no fault, from 1970. Every party is in them, and the lessor ends with
// the wagon.
fn add_long_past(edit desk: Desk) {
  round = ["lessor", "db", "sbb", "fs", "sncf", "lessor"].map(name => Party(name))
  handovers = List.filled_by(100, n => samples.both(round[n % 5], round[n % 5 + 1], 5h * n))
  samples.put_reports(edit desk.state, handovers.flat_map(it => it))
  reconcile.refresh(edit desk.state, "w1", desk.now)
}

// A test counts CPU time in steps, so this is exact.
fn expect_quickly_empty(desk: Desk, caller: Str) {
  reply = tasks.isolated(limits: tasks.Limits { cpu: :total(100us) }, () => {
    queries.run(desk.state, Party(caller), desk.now, :flagged(none))
  })

  expect reply == "OK 0"
}

test "FLAGGED doesn't go through the reports of a clean wagon" {
  var desk = Desk()
  add_long_past(edit desk)
  expect_quickly_empty(desk, each("lessor", "db", "obb"))
}

// Checks each caller after each step, since a wagon may have lines for some and none for others.
fn expect_exact_and_quick(steps: [Step]) {
  var desk = runs.new_desk()
  add_long_past(edit desk)
  for index, step in steps {
    for request in step.requests(index + 1) { _ = desk.ask(request) }
    for caller in Name.all {
      reports = desk.lines("{caller.name} REPORTS w1") + desk.lines("{caller.name} REPORTS w2")
      flagged = reports.filter(line => not line.starts_with("paired "))
      expect desk.lines("{caller.name} FLAGGED") == flagged
      if flagged.is_empty() { expect_quickly_empty(desk, caller.name) }
    }
  }
}

test "FLAGGED has just what REPORTS doesn't call paired, and is quick if that's nothing" (
  steps: [Step; 8],
) {
  set_time_limit(240s)
  expect_exact_and_quick(steps)
}

// Generated runs seldom have a journey that a place's move makes impossible.
test "FLAGGED follows any two changes to a wagon that has traveled" {
  delivery = runs.Handover {
    from: :lessor,
    to: :db,
    reference: 0,
    wagon: :w1,
    is_far: false,
    at: 0,
  }

  onward = runs.Handover { from: :db, to: :sbb, reference: 1, wagon: :w1, is_far: true, at: 8 }
  back = runs.Handover { from: :sbb, to: :db, reference: 2, wagon: :w1, is_far: false, at: 16 }
  changes: List<Step> = [
    :move_chiasso(:remote),
    :move_chiasso(:real),
    :both(back),
    :both(runs.Handover { ..back, from: :fs, to: :sbb }),
    :both(runs.Handover { ..onward, wagon: :w2 }),
    :withdraw(:sbb, 1),
    :unlease(:w1, 0),
  ]
  chosen = [changes[each(0..changes.size)], changes[each(0..changes.size)]]
  expect_exact_and_quick([Step.both(delivery), :both(onward)][..] + chosen)
}

test "a railway's FLAGGED has the other side's impossible journey, though its own times allow it" {
  var desk = Desk.after_delivery()
  desk.expect_ok([
    "db GAVE out 1 w1 sbb basel 2027-01-05T09:00:00Z",
    "sbb RECEIVED out 1 w1 db basel 2027-01-05T10:00:00Z",
    "sbb GAVE back 1 w1 db chiasso 2027-01-05T11:00:00Z",
    "db RECEIVED back 1 w1 sbb chiasso 2027-01-05T12:00:00Z",
  ])
  expect desk.lines("db FLAGGED") == [
    "impossible_journey sbb RECEIVED out 1 w1 db basel 2027-01-05T10:00:00Z",
    "impossible_journey sbb GAVE back 1 w1 db chiasso 2027-01-05T11:00:00Z",
  ]
}
