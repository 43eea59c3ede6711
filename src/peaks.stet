// Where and when heavy rain fell on a district, given each cell's peak.
import ./border { Border }
import ./footprint { Footprint, GateAreas, Piece }
import ./geo { Cell }
import ./windows { Peak, Verdict }

// Every cell's peak, ray by ray.
pub data Peaks { rays: List<List<Peak>> }

pub fn Peaks.at(self, cell: Cell) -> Peak { @rays[cell.ray][cell.gate] }

pub data Wettest { cell: Cell, hundredths: i128 }

// `wettest` is none if no cell's depth would be printed as more than 0.00.
pub data DistrictPeak {
  km2: F64,
  verdict: Verdict,
  over_km2: F64,
  under_km2: F64,
  unknown_km2: F64,
  wettest: Wettest?,
}

// `cells` are those that have any of the ground, and `leaves_range` says whether there's more.
fn verdict_of(peaks: Peaks, cells: [Cell], leaves_range: Bool) -> Verdict {
  times = cells.filter_map(cell => if peaks.at(cell).verdict is :over(at) { at } else { none })
  if times.min() is some(first) { return :over(first) }
  if leaves_range or cells.is_empty() { return :unknown }
  if cells.all(cell => peaks.at(cell).verdict is :under) { :under } else { :unknown }
}

// A tie goes to the lowest ray, and then to the lowest gate.
fn wettest_of(peaks: Peaks, cells: [Cell]) -> Wettest? {
  best = try cells.min_by(cell => (-peaks.at(cell).hundredths, cell.ray, cell.gate))
  hundredths = peaks.at(best).hundredths
  if hundredths > 0 { Wettest { cell: best, hundredths } } else { none }
}

fn km2_where(peaks: Peaks, pieces: [Piece], is_wanted: fn(Verdict) -> Bool) -> F64 {
  pieces.sum(piece => if is_wanted(peaks.at(piece.cell).verdict) { piece.km2 } else { 0.0 })
}

pub fn of_district(
  peaks: Peaks,
  ground: Footprint,
  border: Border,
  areas: GateAreas,
) -> DistrictPeak {
  pieces = ground.pieces(areas)
  cells = pieces.map(piece => piece.cell) + border.cells.keys()
  over_km2 = km2_where(peaks, pieces, verdict => verdict is :over(_))
  under_km2 = km2_where(peaks, pieces, verdict => verdict is :under)
  DistrictPeak {
    km2: ground.km2,
    verdict: verdict_of(peaks, cells, border.leaves_range),
    over_km2,
    under_km2,
    unknown_km2: max(ground.km2 - over_km2 - under_km2, 0.0),  // Rounding can take this below 0.
    wettest: wettest_of(peaks, cells),
  }
}
