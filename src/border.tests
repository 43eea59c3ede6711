import ./samples { quarters }
import ./shapes { Ring, box, outline_of, polar_of }

// Each cell's ray and gate.
fn cells_of(rings: [Ring], grid: Grid = quarters) -> List<(Size, Size)> {
  Border([outline_of(rings)], grid).cells.map(cell => (cell.ray, cell.gate)).sorted()
}

test "a border that gets a meter into a cell runs through it" {
  expect cells_of([box(-0.001, 12.0, 5.0, 15.0)]) == [(0, 1), (3, 1)]
  expect cells_of([box(-5.0, -15.0, 0.001, -12.0)]) == [(1, 1), (2, 1)]
  expect cells_of([[(1.0, 1.0), (2.0, 1.0), (6.0, 8.002)]]) == [(0, 0), (0, 1)]
}

test "one that only touches a cell doesn't" {
  expect cells_of([box(0.0, 0.0, 6.0, 8.0)]) == [(0, 0)]
  expect cells_of([box(-5.0, -5.0, 0.0, 5.0)]) == [(2, 0), (3, 0)]
}

test "the middle of an edge can be in a nearer gate than its ends" {
  expect cells_of([[(2.0, 12.0), (12.0, 2.0), (12.0, 12.0)]]) == [(0, 0), (0, 1)]
}

test "a grid may have just one ray, or two" {
  expect cells_of([box(-5.0, 12.0, -1.0, 15.0)], Grid { ..quarters, rays: 1 }) == [(0, 1)]
  expect cells_of([box(-5.0, -8.0, 0.0, 12.0)], Grid { ..quarters, rays: 2 }) == [(1, 0), (1, 1)]
}

test "a spike with no width has no ground, and nor has a ring that's drawn twice" {
  expect cells_of([[(1.0, 1.0), (2.0, 1.0), (40.0, -9.0), (2.0, 1.0), (2.0, 2.0)]]) == [(0, 0)]
  twice = box(-25.0, 1.0, -21.0, 2.0)
  expect cells_of([box(1.0, 1.0, 2.0, 2.0), twice, twice.reversed()]) == [(0, 0)]
}

test "but two polygons that are the same have their ground" {
  outline = outline_of([box(1.0, 1.0, 2.0, 2.0)])
  expect Border([outline, outline], quarters).cells.size == 1
}

test "a border leaves the range if any corner is past its end" {
  for (north, is_past) in [(30.0, false), (30.001, true)] {
    outline = outline_of([[(0.0, north), (0.0, 25.0), (1.0, 25.0)]])
    expect Border([outline], quarters).leaves_range == is_past
  }
}

test "the far side of the earth is out of any range" {
  outline = Outline { ..outline_of([box(5000.0, 0.0, 5001.0, 1.0)]), is_on_far_side: true }
  expect Border([outline], Grid { ..quarters, gates: 2000 }) == Border { leaves_range: true }
}

test "a border has the cells of the points along it, and no others" (
  drawn: [(i8, i8); 3],
  last_ray: u8,
) {
  // The corners are a little off the cells' sides, and no two are the same.
  ring = List.filled_by(3, index => {
    (east, north) = drawn[index]
    (
      F64(east) / 4.0 + [0.013, 0.047, 0.101][index],
      F64(north) / 4.0 + [0.029, 0.113, 0.061][index],
    )
  })

  grid = Grid { rays: last_ray % 24 + 1, gates: 10, gate_cm: 300_000 }
  border = Border([outline_of([ring])], grid)
  var near = Set<Cell>()
  for index, (east, north) in ring {
    (next_east, next_north) = ring[(index + 1) % 3]
    for step in 0..400 {
      share = F64(step) / 400.0
      (x, y) = (east + share * (next_east - east), north + share * (next_north - north))
      around = cells_around(x, y, 0.000_02, grid)
      if around.all(cell => cell == around[0]) {
        expect if around[0] is some(cell) { border.cells.has(cell) } else { border.leaves_range }
      }

      // No step is over 230 m. Close to the radar, that's past any number of rays.
      near.extend(cells_around(x, y, 0.24, grid).filter_map(cell => cell))
      if x.hypot(y) < 2.0 {
        near.extend(List.filled_by(grid.rays, ray => Cell { ray, gate: 0 }))
      }
    }
  }

  expect near.has_all(border.cells)
}

fn cells_around(east: F64, north: F64, km: F64, grid: Grid) -> List<Cell?> {
  List.filled_by(9, index => {
    (x, y) = (east + km * F64(index % 3 - 1), north + km * F64(index / 3 - 1))
    Cell.at(polar_of(x, y), grid)
  })
}
