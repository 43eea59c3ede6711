// The northeast, southeast, southwest and northwest, out to 30 km.
const quarters = Grid { rays: 4, gates: 3, gate_cm: 1_000_000 }

fn point(east: F64, north: F64) -> Polar {
  Polar { bearing: east.atan2(north), km: east.hypot(north) }
}

fn box(west: F64, south: F64, east: F64, north: F64) -> Ring {
  [point(west, south), point(east, south), point(east, north), point(west, north)]
}

fn km2_where(footprint: Footprint, is_wanted: fn(Cell) -> Bool) -> F64 {
  var total = 0.0
  footprint.each_piece((cell, km2) => if is_wanted(cell) { total += km2 })
  total
}

fn is_close(got: F64, wanted: F64) -> Bool { (got - wanted).abs() <= wanted * 0.001 }

test "a box around the radar is shared among the cells" {
  footprint = Footprint([box(-12.0, -15.0, 20.0, 11.0)], quarters)
  expect is_close(footprint.km2(), 32.0 * 26.0)
  for ray, wanted in [20.0 * 11.0, 20.0 * 15.0, 12.0 * 15.0, 12.0 * 11.0] {
    expect is_close(km2_where(footprint, cell => cell.ray == ray), wanted)
  }

  expect is_close(km2_where(footprint, cell => cell.gate == 0), pi * 100.0)
}

test "ground that's out of range has an area, but no cell" {
  footprint = Footprint([box(-50.0, -50.0, 50.0, 50.0)], quarters)
  expect is_close(footprint.km2(), 10_000.0)
  expect is_close(km2_where(footprint, _ => true), pi * 900.0)
  expect km2_where(Footprint([box(40.0, 40.0, 50.0, 50.0)], quarters), _ => true) == 0.0
}

test "holes are left out, and islands are added" {
  rings = [box(-9.0, -9.0, 9.0, 9.0), box(-2.0, -2.0, 2.0, 2.0), box(-5.0, -25.0, 5.0, -20.0)]
  expect is_close(Footprint(rings, quarters).km2(), 324.0 - 16.0 + 50.0)
}

test "a district that's far smaller than a cell gets its area, in that cell" {
  footprint = Footprint([box(-15.01, 5.0, -15.0, 5.01)], quarters)
  expect is_close(km2_where(footprint, cell => cell == Cell { ray: 3, gate: 1 }), 0.000_1)
}

test "a boundary may run through the radar" {
  expect is_close(Footprint([box(0.0, 0.0, 10.0, 10.0)], quarters).km2(), 100.0)
  expect is_close(Footprint([box(0.0, -10.0, 10.0, 10.0)], quarters).km2(), 200.0)
}

test "a point or a line has no area" {
  expect Footprint([box(3.0, 4.0, 3.0, each(4.0, 9.0))], quarters).km2() == 0.0
  expect Footprint([], quarters).km2() == 0.0
}

type Coordinate = Int where -20 <= it <= 20

test "a triangle has the area that its corners give" (
  corners: [(Coordinate, Coordinate); 3],
  rays: u8,
) {
  [a, b, c] = corners
  wanted = F64((b.0 - a.0) * (c.1 - a.1) - (c.0 - a.0) * (b.1 - a.1)).abs() / 2.0
  ring = corners.map(corner => point(F64(corner.0), F64(corner.1)))
  footprint = Footprint([ring], Grid { ..quarters, rays: Int(rays) + 1 })

  // An edge that points at the radar can be off by half a slice, which is up to 0.4 km2 here.
  expect (footprint.km2() - wanted).abs() <= wanted * 0.001 + 0.8
  expect (km2_where(footprint, _ => true) - footprint.km2()).abs() < 0.000_001
}
