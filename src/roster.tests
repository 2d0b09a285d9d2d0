import ./desk { Desk }

// Starts on the data as a version with no roster left it. Only db and the lessor are in TOKENS.
fn upgrade(edit desk: Desk) {
  desk.state.parties.clear()
  enroll(edit desk.state, ["lessor", "db"], desk.now)
}

test "in data from before the roster, both names in each report on file count" {
  var desk = Desk()
  desk.accept(["sbb GAVE r1 1 w1 fs basel 2027-01-05T10:00:00Z"])
  upgrade(edit desk)
  expect desk.ask("db GAVE r1 1 w1 {each("sbb", "fs")} basel 2027-01-04T10:00:00Z") == "OK filed"
  expect desk.ask("db GAVE r2 1 w1 sncf basel 2027-01-04T10:00:00Z") == "ERR unknown_party"
}
