import ./geo { mumbai }

fn expect_same_corners(corners: [Place], radar: Place) {
  (bearings, kms) = project(
    radar,
    corners.map(corner => F64(corner.longitude)),
    corners.map(corner => F64(corner.latitude)),
  )
  expect bearings == corners.map(corner => corner.seen_from(radar).bearing)
  expect kms == corners.map(corner => corner.seen_from(radar).km)
}

test "a boundary's corners are just where they are one at a time" (
  corners: List<Place>,
  radar: Place,
) {
  expect_same_corners(corners, radar)
}

test "so are a long boundary's" {
  corners = List.filled_by(601, step => Place { ..mumbai, longitude: 70.0 + F64(step) / 100.0 })
  expect_same_corners(corners, mumbai)
}
