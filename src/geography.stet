// Where places are, and how soon a wagon can get from one to another.
import server/store
import ./names { Place }

const earth_radius_km = 6_371.0

// No freight train averages this in a straight line.
const max_km_per_hour = 160.0

// Both are in degrees.
pub type Latitude = F64 where -90.0 <= it <= 90.0
pub type Longitude = F64 where -180.0 <= it <= 180.0

pub data Position { latitude: Latitude, longitude: Longitude }

pub type Atlas = store.Table<Place, Position>

pub fn can_travel(atlas: Atlas, from: Place, to: Place, allowed: Duration) -> Bool {
  is_within_reach(position(atlas, from), position(atlas, to), allowed)
}

pub fn is_within_reach(from: Position, to: Position, allowed: Duration) -> Bool {
  distance_km(from, to) <= max_km_per_hour * allowed.float_seconds() / 3_600.0
}

fn position(atlas: Atlas, place: Place) -> Position {
  atlas.get(place) else panic("a report's place is registered, and places are never removed")
}

// The haversine formula. Rounding can take `h` just past 1 for opposite ends of the earth.
fn distance_km(a: Position, b: Position) -> F64 {
  north = ((b.latitude - a.latitude).to_radians() / 2.0).sin()
  east = ((b.longitude - a.longitude).to_radians() / 2.0).sin()
  h = north * north + a.latitude.to_radians().cos() * b.latitude.to_radians().cos() * east * east
  2.0 * earth_radius_km * h.clamp(0.0, 1.0).sqrt().asin()
}
