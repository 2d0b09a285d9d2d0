test "a lease is one or more whole hours" {
  expect parse("LEASE w1 1970-01-01T01:00:00Z 1970-01-01T04:00:00+01:00")
    == manage(:set_lease("w1", Period { start: 1, end: 3 }))

  end = each("1970-01-01T01:00:00Z", "1970-01-01T02:30:00Z", "1969-12-31T00:00:00Z", "tomorrow")
  expect parse("LEASE w1 1970-01-01T01:00:00Z {end}") fails :bad_time
}

test "a place has to be on the globe" {
  expect parse("PLACE pole -90 180") is :command(:manage(:set_place(_, _)))
  expect parse(
    "PLACE basel {each("90.1 0", "0 -181", "NaN 0", "0 inf", "north 0")}"
  ) fails :bad_number
}

test "a malformed line is rejected" {
  expect parse(each("", "place basel 0 0", "PLACE basel 0", "PLACE basel 0 0 0")) fails :bad_request
  expect parse([0xff]) fails :bad_request
  expect parse("PLACE zürich 47 8") fails :bad_name
}
