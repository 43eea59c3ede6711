import math { pi, tau }
import random
import ./plain_footprint
import ./samples { quarters }
import ./shapes { Ring, box, outline_of }

data Measured { km2: F64, cells: Map<Cell, F64> }

// A district that's too thin to measure has no area here, and no cells.
fn measure(rings: [Ring], grid: Grid) -> Measured {
  areas = GateAreas(grid)
  footprint = Footprint.of([outline_of(rings)], areas)
    else return Measured { km2: 0.0, cells: Map() }
  Measured { km2: footprint.km2, cells: cells_of(footprint, areas) }
}

fn cells_of(footprint: Footprint, areas: GateAreas) -> Map<Cell, F64> {
  (first, end) = footprint.rays()
  var cells = Map<Cell, F64>()
  for ray in first..end {
    for run in footprint.runs_in(ray) {
      for gate in Int(run.from)..run.to {
        km2 = footprint.km2_in(areas, run, gate)
        expect km2 >= 0.0 and not cells.has(Cell { ray, gate })
        cells[Cell { ray, gate }] = km2
      }
    }
  }

  cells
}

fn km2_where(footprint: Measured, is_wanted: fn(Cell) -> Bool) -> F64 {
  var total = 0.0
  for cell, km2 in footprint.cells {
    if is_wanted(cell) { total += km2 }
  }

  total
}

fn is_close(got: F64, wanted: F64) -> Bool { (got - wanted).abs() <= wanted * 0.001 }

test "a box around the radar is shared among the cells" {
  footprint = measure([box(-12.0, -15.0, 20.0, 11.0)], quarters)
  expect is_close(footprint.km2, 32.0 * 26.0)
  for ray, wanted in [20.0 * 11.0, 20.0 * 15.0, 12.0 * 15.0, 12.0 * 11.0] {
    expect is_close(km2_where(footprint, cell => cell.ray == ray), wanted)
  }

  expect is_close(km2_where(footprint, cell => cell.gate == 0), pi * 100.0)
}

test "ground that's out of range has an area, but no cell" {
  footprint = measure([box(-50.0, -50.0, 50.0, 50.0)], quarters)
  expect is_close(footprint.km2, 10_000.0)
  expect is_close(km2_where(footprint, _ => true), pi * 900.0)
  expect km2_where(measure([box(40.0, 40.0, 50.0, 50.0)], quarters), _ => true) == 0.0
}

test "holes are left out, and islands are added" {
  rings = [box(-9.0, -9.0, 9.0, 9.0), box(-2.0, -2.0, 2.0, 2.0), box(-5.0, -25.0, 5.0, -20.0)]
  expect is_close(measure(rings, quarters).km2, 324.0 - 16.0 + 50.0)
}

test "a district that's far smaller than a cell gets its area, in that cell" {
  footprint = measure([box(-15.01, 5.0, -15.0, 5.01)], quarters)
  expect is_close(km2_where(footprint, cell => cell == Cell { ray: 3, gate: 1 }), 0.000_1)
}

test "a boundary may run through the radar" {
  expect is_close(measure([box(0.0, 0.0, 10.0, 10.0)], quarters).km2, 100.0)
  expect is_close(measure([box(0.0, -10.0, 10.0, 10.0)], quarters).km2, 200.0)
}

test "a point or a line has no area" {
  expect measure([box(3.0, 4.0, 3.0, each(4.0, 9.0))], quarters).km2 == 0.0
  expect measure([], quarters).km2 == 0.0
}

type Coordinate = Int where -20 <= it <= 20

test "a triangle has the area that its corners give" (
  corners: [(Coordinate, Coordinate); 3],
  rays: u8,
) {
  [a, b, c] = corners
  wanted = F64((b.0 - a.0) * (c.1 - a.1) - (c.0 - a.0) * (b.1 - a.1)).abs() / 2.0
  ring = corners.map(corner => (F64(corner.0), F64(corner.1)))
  footprint = measure([ring], Grid { ..quarters, rays: Int(rays) + 1 })

  // The earth's curve takes off a little.
  expect (footprint.km2 - wanted).abs() <= wanted * 0.001
  expect (km2_where(footprint, _ => true) - footprint.km2).abs() < 0.000_001
}

// The two differ only by rounding. That includes the last bits of each distance, which are all the
// area that a line has if its corners differ on the way back.
fn expect_plain_areas(polygons: [List<Ring>], grid: Grid) {
  (outlines, areas) = (polygons.map(rings => outline_of(rings)), GateAreas(grid))
  all = sides.sides_of(outlines, grid.rays)

  // Even a shape with no area is compared. The area that `shared_out` is given has no say in the
  // cells.
  fast = Measured {
    km2: km2_inside(all, edges.tick_radians(grid.rays)),
    cells: cells_of(shared_out(1.0, all, areas), areas),
  }

  plain = plain_footprint.Footprint(polygons, grid)
  farthest = polygons.flatten().flatten().map(((east, north)) => east.hypot(north)).max() else 0.0
  tolerance = plain.km2 * 1e-9 + 8.0 * F64.epsilon() * farthest * farthest
  expect (fast.km2 - plain.km2).abs() <= tolerance
  var differences = copy fast.cells
  for cell, km2 in plain.cells { differences.get_or_insert(cell, 0.0) -= km2 }
  for _, difference in differences { expect difference.abs() <= tolerance }
}

// A ring of any size, anywhere, that may go round the radar or cross itself.
fn ragged_ring(edit rng: random.Rng) -> Ring {
  (radius, spread) = ([0.05, 3.0, 25.0, 900.0][rng.below(4)], [0.0, 20.0, 60.0][rng.below(3)])
  (east, north) = (spread * (rng.float() - 0.5), spread * (rng.float() - 0.5))
  (corners, wobble) = (rng.below(200), rng.float())
  var ring: Ring = []
  for corner in 0..corners {
    angle = tau * (F64(corner) / F64(corners) + 0.1 * wobble * rng.float())
    km = radius * (1.0 - wobble * rng.float())
    ring.push((east + km * angle.sin(), north + km * angle.cos()))
  }

  ring
}

test "ragged districts have the plain version's area in every cell" (seed: u32, last_ray: u8) {
  var rng = random.new(seed), rings = List<Ring>()
  for _ in 0..=rng.below(3) { rings.push(ragged_ring(edit rng)) }
  grid = Grid { rays: Int(last_ray) + 1, gates: 12, gate_cm: 250_000 }
  expect_plain_areas([rings], grid)
  if rings.size > 1 { expect_plain_areas(rings.map(ring => [ring]), grid) }
}

test "so do shapes whose edges point at the radar or lie on each other" (
  corners: [(Coordinate, Coordinate); 5],
  last_ray: u8,
) {
  ring = corners.map(corner => (F64(corner.0 / 4), F64(corner.1 / 4)))
  expect_plain_areas([[ring]], Grid { rays: Int(last_ray) + 1, gates: 5, gate_cm: 100_000 })
}

test "so does a line with more corners one way than the other" {
  line: Ring = [(1.0, 0.0), (1.0, 1.0), (1.0, 2.0), (1.0, 0.0), (0.0, 0.0)]
  expect_plain_areas([[line]], Grid { rays: 1, gates: 5, gate_cm: 100_000 })
  expect measure([line], quarters).km2 == 0.0
}

test "so does an edge that misses the radar by a hair" {
  line: Ring = [(0.0, 0.0), (-5.0, 4.0), (5.0, -4.0)]
  expect_plain_areas([[line]], Grid { rays: each(1..=100), gates: 5, gate_cm: 100_000 })
}

test "so do tiny islands that are far apart" {
  islands = [(-0.004, 9.0), (20.0, 1.0), (-0.004, -15.0), (-7.0, 3.0)].map(((east, north)) => {
    box(east, north, east + 0.01, north + 0.01)
  })

  grid = Grid { ..quarters, rays: each(1, 65_535) }
  expect_plain_areas([islands], grid)
  expect_plain_areas(islands.map(ring => [ring]), grid)
}

test "so does a comb, which a ray crosses hundreds of times" {
  teeth = List.filled_by(300, tooth => (F64(tooth % 2) * 6.0 - 3.0, 5.0 + F64(tooth) / 10.0))
  expect_plain_areas([[teeth]], quarters)
}
