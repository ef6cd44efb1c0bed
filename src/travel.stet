// Places, the distances between them, and how long a journey is likely to take.
import json { Json }

pub type Latitude = F64 where -90.0 <= it <= 90.0
pub type Longitude = F64 where -180.0 <= it <= 180.0
pub data Place is Json { lat: Latitude, lon: Longitude }

const earth_radius_meters = 6_371_008.8

// No two places are further apart than halfway around the Earth.
pub const max_meters = 20_016_000
pub type Meters = Int where 0 <= it <= max_meters

// Returns the distance in a straight line over the ground, by the haversine formula.
pub fn Place.meters_to(self, other: Place) -> Meters {
  north = ((other.lat - @lat).to_radians() / 2.0).sin()
  east = ((other.lon - @lon).to_radians() / 2.0).sin()
  haversine = north * north + @lat.to_radians().cos() * other.lat.to_radians().cos() * east * east

  // For opposite points, rounding can take the haversine just over 1.
  angle = 2.0 * min(haversine, 1.0).sqrt().asin()
  (angle * earth_radius_meters).round().to_int(0, max_meters) else panic("a distance is on Earth")
}

pub fn describe_roughly(distance: Meters) -> Text {
  if distance < 1_000 { "{distance} m" } else { "{(F64(distance) / 1000.0).to_fixed(1)} km" }
}

// Use this for the distance searched, since rounding that up could take in an open pharmacy.
pub fn describe_exactly(distance: Meters) -> Text {
  if distance < 1_000 { return "{distance} m" }
  places = if distance % 100 == 0 { 1 } else if distance % 10 == 0 { 2 } else { 3 }
  "{(F64(distance) / 1000.0).to_fixed(places)} km"
}

// `overhead` is for getting under way and parking. `usual_range_km` is how far to search by
// default.
pub table Mode | meters_per_minute: Int | overhead: Duration | usual_range_km: Int | phrase: Str {
  walk         | 75                     | 0m                 | 5                   | "on foot"
  bike         | 250                    | 2m                 | 15                  | "by bike"
  drive        | 500                    | 5m                 | 50                  | "by car"
}

// Streets make a journey longer than the straight line.
const street_percent = 130

// The estimate is rounded up to a whole minute.
pub fn Mode.time_for(self, distance: Meters) -> Duration {
  // It's never less than the straight line would take.
  claim (result / 1m) * @meters_per_minute >= distance

  @overhead + 1m * (distance * street_percent).ceil_div(100 * @meters_per_minute)
}
