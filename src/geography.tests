import ./samples

test "Hamburg to Basel, 688 km, takes over four hours" {
  expect not can_travel(samples.atlas(), "hamburg", "basel", 4h + 15m)
  expect can_travel(samples.atlas(), "basel", "hamburg", 4h + 20m)
}

test "staying put takes no time" { expect can_travel(samples.atlas(), "basel", "basel", 0s) }

test "a distance goes the short way round" {
  east = Position { latitude: 0.0, longitude: 179.5 }
  expect distance_km(east, Position { latitude: 0.0, longitude: -179.5 }).round() == 111.0
}

test "no distance is more than half way round the world" (a: Position, b: Position) {
  expect 0.0 <= distance_km(a, b) <= 20_016.0
}
