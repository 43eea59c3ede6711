import math

pub const mumbai = Place { latitude: 18.9, longitude: 72.81 }

pub fn described(place: Place, radar: Place) -> Text {
  polar = place.seen_from(radar)
  "{polar.bearing.to_degrees().to_fixed(1)} degrees, {polar.km.to_fixed(1)} km"
}

test "a degree of latitude is 110.7 km at Mumbai" {
  expect described(Place { ..mumbai, latitude: 19.9 }, mumbai) == "0.0 degrees, 110.7 km"
  expect described(Place { ..mumbai, latitude: 17.9 }, mumbai) == "180.0 degrees, 110.7 km"
}

test "a degree of longitude is shorter away from the equator" {
  expect described(Place { ..mumbai, longitude: 71.81 }, mumbai) == "-89.8 degrees, 105.4 km"
}

test "the date line is no obstacle" {
  radar = Place { latitude: 0.0, longitude: 179.5 }
  expect described(Place { ..radar, longitude: -179.5 }, radar) == "90.0 degrees, 111.3 km"
}

test "any place has a bearing and a distance" (place: Place, radar: Place) {
  polar = place.seen_from(radar)
  expect polar.bearing.abs() <= math.pi and 0.0 <= polar.km <= 20_016.0
}

fn expect_found_again(place: Place, radar: Place) {
  polar = place.seen_from(radar)
  km = if polar.km <= 2000.0 { 0.000_001 } else if polar.km <= 15_000.0 { 0.01 } else { 150.0 }
  expect polar.place(radar).seen_from(place).km < km
}

test "a place is found again from its bearing and distance" (place: Place, radar: Place) {
  expect_found_again(place, radar)
}

test "so is a pole, and a place across the date line" {
  radar = Place { latitude: each(89.0, -89.0, 90.0, 0.0), longitude: each(179.9, -180.0) }
  place = Place { latitude: each(90.0, -90.0, 1.0), longitude: each(-179.9, 179.0) }
  expect place.seen_from(radar).place(radar).seen_from(place).km < 0.000_001
}
