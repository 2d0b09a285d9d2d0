import ./samples { both, gave, received }

fn holder(reports: [Report]) -> Party? {
  history = History(reports)
  var testimony = Testimony()
  for report in reports { testimony.hear(history, report) }
  testimony.agreement(history).map(handover => handover.holder())
}

test "a handover takes both sides' word" {
  expect holder([]) is none
  expect holder([gave("db", "sbb", 10h)]) is none
  expect holder([received("db", "sbb", 10h)]) is none
  expect holder(both("db", "sbb", 10h)) == Party("sbb")
}

test "both sides have to name each other, the same place, and times within a day" {
  first = gave("db", "sbb", 10h)
  expect holder([first, received("db", "sbb", 34h)]) == Party("sbb")
  expect holder([first, received("db", "sbb", 34h + 1s)]) is none
  expect holder([first, received("db", "sbb", 10h, "chiasso")]) is none
  expect holder([first, received("fs", "sbb", 10h)]) is none
  expect holder([first, received("db", "fs", 10h)]) is none
}

test "an agreement ends when either side reports something later" {
  later = each(gave("sbb", "fs", 20h), received("sbb", "db", 20h), gave("db", "fs", 20h))
  expect holder(both("db", "sbb", 10h) + [later]) is none
}

test "a third party's receipt stands in the way, unless it was clearly earlier" {
  expect holder(both("db", "sbb", 10h) + [received("sbb", "fs", 20h)]) is none
  expect holder([received("sncf", "fs", 8h)] + both("db", "sbb", 10h)) is none
  expect holder([received("sncf", "fs", 8h - 1s)] + both("db", "sbb", 10h)) == Party("sbb")
}

test "a third party's giving stands in the way only if it was clearly later" {
  expect holder(both("db", "sbb", 10h) + [gave("fs", "db", 12h)]) == Party("sbb")
  expect holder(both("db", "sbb", 10h) + [gave("fs", "db", 12h + 1s)]) is none
}
