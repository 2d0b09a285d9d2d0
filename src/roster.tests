import ./desk { Desk }

// Starts on the data as a version with no roster left it. Only db and the lessor are in TOKENS.
fn upgrade(edit desk: Desk) {
  desk.state.parties.clear()
  enroll(edit desk.state, ["lessor", "db"], desk.now)
}

test "in data from before the roster, both names in each report on file count" {
  var desk = Desk()
  desk.expect_ok(["sbb GAVE r1 1 w1 fs basel 2027-01-05T10:00:00Z"])
  upgrade(edit desk)
  expect desk.ask("db GAVE r1 1 w1 {each("sbb", "fs")} basel 2027-01-04T10:00:00Z") == "OK filed"
  expect desk.ask("db GAVE r2 1 w1 sncf basel 2027-01-04T10:00:00Z") == "ERR unknown_party"
}

test "a report that was superseded before the roster gets OK, though the name in it is lost" {
  var desk = Desk()
  original = "db GAVE r1 1 w1 sbb basel 2027-01-05T10:00:00Z"
  desk.expect_ok([
    original,
    each("db WITHDRAW r1 2", "db GAVE r1 2 w1 fs basel 2027-01-05T10:00:00Z"),
  ])
  upgrade(edit desk)
  expect desk.ask(original) == "OK superseded"

  desk.expect_ok(["db WITHDRAW r1 4", "db WITHDRAW r2 4"])
  expect desk.ask(original) == "OK superseded"
  other = each("r1 2", "r1 3", "r1 4", "r1 5", "r2 1", "r3 1")
  expect desk.ask("db GAVE {other} w1 sbb basel 2027-01-05T10:00:00Z") == "ERR unknown_party"
}
