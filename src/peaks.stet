// Where and when heavy rain fell on a district, given each cell's peak.
import ./border { Border }
import ./cell { Cell }
import ./footprint { Footprint, GateAreas, Piece }
import ./windows { Peak, Verdict }

// Every cell's peak, ray by ray.
pub data Peaks { rays: List<List<Peak>> }

fn Peaks.at(self, cell: Cell) -> Peak {
  require @has(cell)
  claim never panics

  @rays[cell.ray][cell.gate]
}

fn Peaks.has(self, cell: Cell) -> Bool {
  cell.ray < @rays.size and cell.gate < @rays[cell.ray].size
}

pub data Wettest { cell: Cell, hundredths: i128 }

// An area as it's printed.
pub type Km2 = Decimal(1)

// This goes through the digits, since `from_float` would round 0.15 up, though it's a hair below.
fn as_printed(km2: F64) -> Km2 { Km2.read(km2.to_fixed(1)) else panic("it's a real area") }

pub type LeastKm2 = Km2 where 0.1 <= it <= 100_000

// The half is there so that a small district which was mostly hit is still flagged.
fn is_speck(over_km2: Km2, km2: Km2, least: LeastKm2?) -> Bool {
  least is some(limit) and over_km2 < limit and over_km2 * 2 < km2
}

// `wettest` is none if no cell's depth would be printed as more than 0.00.
pub data DistrictPeak {
  km2: Km2,
  verdict: Verdict,
  over_km2: Km2,
  under_km2: Km2,
  unknown_km2: Km2,
  wettest: Wettest?,
}

// The row's own `over_km2` is below the least, and is less than half of its `km2`.
pub spec fn DistrictPeak.has_speck(self, least: LeastKm2?) -> Bool {
  least is some(limit)
    and @over_km2.units < limit.units
    and @over_km2.units < @km2.units - @over_km2.units
}

// `cells` are those that have any of the ground, and `leaves_range` says whether there's more.
pub spec fn Peaks.give_verdict(
  self,
  cells: [Cell],
  leaves_range: Bool,
  has_speck: Bool,
  verdict: Verdict,
) -> Bool {
  (every cell in cells { @has(cell) })
    and (verdict is :over(_))
      == (not has_speck and any cell in cells { @at(cell).verdict is :over(_) })
    and (verdict is :under)
      == (not leaves_range and cells.size > 0 and every cell in cells {
        @at(cell).verdict is :under
          or (has_speck and @at(cell).verdict is :over(_) and not @at(cell).has_gap)
      })
    and if verdict is :over(first) {
      (any cell in cells { @at(cell).verdict == verdict }) and every cell in cells {
        if @at(cell).verdict is :over(at) { first <= at }
      }
    }
}

// A speck's ground counts as under, unless it had a gap. No district is called under with one.
fn counts_as_under(peak: Peak) -> Bool {
  match peak.verdict {
    :over(_) => not peak.has_gap
    :under => true
    :unknown => false
  }
}

fn verdict_of(peaks: Peaks, cells: [Cell], leaves_range: Bool, has_speck: Bool) -> Verdict {
  require cells.all(cell => peaks.has(cell))
  claim peaks.give_verdict(cells, leaves_range, has_speck, result)

  times = cells.filter_map(cell => if peaks.at(cell).verdict is :over(at) { at } else { none })
  if not has_speck and times.min() is some(first) { return :over(first) }
  if leaves_range or cells.is_empty() { return :unknown }
  if cells.all(cell => counts_as_under(peaks.at(cell))) { :under } else { :unknown }
}

// A tie goes to the lowest ray, and then to the lowest gate.
pub spec fn Peaks.give_wettest(self, cells: [Cell], wettest: Wettest?) -> Bool {
  (every cell in cells { @has(cell) })
    and if wettest is some(found) {
      cells.has(found.cell)
        and found.hundredths == @at(found.cell).hundredths
        and found.hundredths > 0
        and every cell in cells {
          depth = @at(cell).hundredths
          depth < found.hundredths
            or (depth == found.hundredths
              and (found.cell.ray, found.cell.gate) <= (cell.ray, cell.gate))
        }
    } else {
      every cell in cells { @at(cell).hundredths <= 0 }
    }
}

fn wettest_of(peaks: Peaks, cells: [Cell]) -> Wettest? {
  require cells.all(cell => peaks.has(cell))
  claim peaks.give_wettest(cells, result)

  best = try cells.min_by(cell => (-peaks.at(cell).hundredths, cell.ray, cell.gate))
  hundredths = peaks.at(best).hundredths
  if hundredths > 0 { Wettest { cell: best, hundredths } } else { none }
}

fn km2_where(peaks: Peaks, pieces: [Piece], is_wanted: fn(Verdict) -> Bool) -> F64 {
  pieces.sum(piece => if is_wanted(peaks.at(piece.cell).verdict) { piece.km2 } else { 0.0 })
}

// The cells that have any of a district's ground. One may be listed twice.
pub fn cells_of(pieces: [Piece], border: Border) -> List<Cell> {
  claim every cell: Cell {
    result.has(cell) == (border.cells.has(cell) or any piece in pieces { piece.cell == cell })
  }

  pieces.map(piece => piece.cell) + border.cells.keys()
}

pub fn of_district(
  peaks: Peaks,
  ground: Footprint,
  border: Border,
  areas: GateAreas,
  least: LeastKm2?,
) -> DistrictPeak {
  claim peaks.give_verdict(
    cells_of(ground.pieces(areas), border),
    border.leaves_range,
    result.has_speck(least),
    result.verdict,
  )
  claim peaks.give_wettest(cells_of(ground.pieces(areas), border), result.wettest)

  pieces = ground.pieces(areas)
  cells = cells_of(pieces, border)
  over_km2 = km2_where(peaks, pieces, verdict => verdict is :over(_))
  under_km2 = km2_where(peaks, pieces, verdict => verdict is :under)
  unknown_km2 = max(ground.km2 - over_km2 - under_km2, 0.0)  // Rounding can take this below 0.
  (whole, over) = (as_printed(ground.km2), as_printed(over_km2))
  DistrictPeak {
    km2: whole,
    verdict: verdict_of(peaks, cells, border.leaves_range, is_speck(over, whole, least)),
    over_km2: over,
    under_km2: as_printed(under_km2),
    unknown_km2: as_printed(unknown_km2),
    wettest: wettest_of(peaks, cells),
  }
}

// The option changes only the verdict, which has the time in it, and only for a district that was
// over by a speck. So it raises no new alarm, and calls no unknown district safe.
pub proof fn least_changes_only_the_verdict(
  peaks: Peaks,
  ground: Footprint,
  border: Border,
  areas: GateAreas,
  least: LeastKm2,
) {
  claim if of_district(peaks, ground, border, areas, none) returns usual {
    if of_district(peaks, ground, border, areas, least) returns found {
      found == DistrictPeak { ..usual, verdict: found.verdict }
        and (found.verdict == usual.verdict
          or (usual.verdict is :over(_) and usual.has_speck(least)))
    }
  }
}
