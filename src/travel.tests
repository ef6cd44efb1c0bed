test "distances match known ones" {
  london = Place { lat: 51.5074, lon: -0.1278 }
  expect london.meters_to(london) == 0
  expect london.meters_to(Place { lat: 48.8566, lon: 2.3522 }) / 100 == 3435

  // A degree of the equator is 111,195 m, even across the date line.
  expect Place { lat: 0.0, lon: 179.5 }.meters_to(Place { lat: 0.0, lon: -179.5 }) == 111_195
}

test "opposite places are half the Earth apart" {
  lat = F64(each(-90..=90))
  expect Place { lat, lon: -60.0 }.meters_to(Place { lat: -lat, lon: 120.0 }) == 20_015_114
}

test "a distance is the same in both directions" (here: Place, there: Place) {
  expect (here.meters_to(there) - there.meters_to(here)).abs() <= 1
}

test "travel time allows for streets and parking, and is rounded up" {
  expect Mode.walk.time_for(0) == 0m
  expect Mode.walk.time_for(1) == 1m
  expect Mode.walk.time_for(1_500) == 26m
  expect Mode.bike.time_for(5_000) == 28m
  expect Mode.drive.time_for(10_000) == 31m
}

test describe_roughly {
  999    => "999 m"
  1_000  => "1.0 km"
  12_360 => "12.4 km"
}

test describe_exactly {
  500        => "500 m"
  1_000      => "1.0 km"
  1_005      => "1.005 km"
  1_234      => "1.234 km"
  1_260      => "1.26 km"
  1_300      => "1.3 km"
  50_000     => "50.0 km"
  19_999_999 => "19999.999 km"
}
