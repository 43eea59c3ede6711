// Eight rays of 45 degrees, and ten gates of a kilometer.
const grid = Grid { rays: 8, gates: 10, gate_cm: 100_000 }

fn sector(from_deg: Degrees, to_deg: Degrees, beyond_km: Kilometers) -> Sector {
  Sector { from_deg, to_deg, beyond_km }
}

fn open(sectors: [Sector]) -> List<Int> {
  List.filled_by(8, ray => Int(open_gates(sectors, grid, u16(ray))))
}

test "with no sectors, every gate is open" { expect open([]) == List.filled(8, 10) }

test "a sector that ends on an edge leaves the cells beside it open" {
  expect open([sector(45, 135, 3)]) == [10, 3, 3, 10, 10, 10, 10, 10]
}

test "a cell that's partly hidden is closed" {
  expect open([sector(44.999, 90.001, 2.999)]) == [2, 2, 2, 10, 10, 10, 10, 10]
  expect open([sector(100, 101, 0)]) == [10, 10, 0, 10, 10, 10, 10, 10]
}

test "a sector may cross north, end there, or go all the way round" {
  expect open([sector(300, 10, 4)]) == [4, 10, 10, 10, 10, 10, 4, 4]
  expect open([sector(350, each(0, 360), 4)]) == [10, 10, 10, 10, 10, 10, 10, 4]
  expect open([sector(0, 360, 4)]) == List.filled(8, 4)
}

test "the nearest obstacle decides" {
  expect open([sector(0, 90, 7), sector(45, 135, 2), sector(0, 180, 9_000_000_000)])
    == [7, 2, 2, 10, 10, 10, 10, 10]
}

test "a sector with no width is refused" {
  expect json.try_decode<Sector>(`{"from_deg": 5, "to_deg": 5, "beyond_km": 1}`) is none
  expect json.try_decode<Sector>(`{"from_deg": 360, "to_deg": 0, "beyond_km": 1}`) is none
}
