import ./geo { described, mumbai }
import ./samples { quarters }

test "a point is in one cell, or out of range" {
  expect Cell.at(Polar { bearing: 0.0, km: 0.0 }, quarters) == Cell { ray: 0, gate: 0 }
  expect Cell.at(Polar { bearing: 2.0, km: 10.0 }, quarters) == Cell { ray: 1, gate: 1 }
  expect Cell.at(Polar { bearing: -0.001, km: 29.9 }, quarters) == Cell { ray: 3, gate: 2 }
  expect Cell.at(Polar { bearing: 0.0, km: 30.0 }, quarters) is none
}

test "a cell's middle is in that cell" (grid: Grid, ray: u16, gate: u16) {
  cell = Cell { ray: ray % grid.rays, gate: gate % grid.gates }
  expect Cell.at(cell.middle(grid), grid) == cell
}

test "and is half way across it and along it" {
  middle = Cell { ray: 3, gate: 1 }.middle(quarters)
  expect described(middle.place(mumbai), mumbai) == "-45.0 degrees, 15.0 km"
}
