// Where hills and buildings stop the beam.
must not panic

import json { Json }
import ./sweep { Grid }

pub type Degrees = Decimal(3) where 0 <= it <= 360
pub type Kilometers = Decimal(3) where it >= 0

// The beam gets no farther than `beyond_km`, clockwise from one bearing to the other. The sector
// crosses north if `from_deg` is the larger.
pub data Sector { from_deg: Degrees, to_deg: Degrees, beyond_km: Kilometers }
  where from_deg != to_deg and from_deg < 360,
    "a sector needs two different bearings, and all the way round is 0 to 360"

pub Sector is Json

// In the units of Degrees.
const full_turn = 360_000

// Both sides are multiplied by the number of rays, so that nothing is rounded.
fn Sector.touches(self, grid: Grid, ray: u16) -> Bool {
  claim if ray < grid.rays { result == @is_in(grid, ray) }

  starts_before_end = @from_deg.units * grid.rays < (Int(ray) + 1) * full_turn
  ends_after_start = @to_deg.units * grid.rays > Int(ray) * full_turn
  if @from_deg < @to_deg {
    starts_before_end and ends_after_start
  } else {
    starts_before_end or ends_after_start
  }
}

// Whether a point, at a bearing in thousandths of a degree, is behind the sector's obstacle.
pub spec fn Sector.hides(self, bearing: Int, meters: Int) -> Bool {
  (from, to) = (@from_deg.units, @to_deg.units)
  is_between = if from < to { from <= bearing < to } else { bearing >= from or bearing < to }
  0 <= bearing < 360_000 and is_between and meters >= @beyond_km.units
}

// The sector either hides the start of the ray, or begins inside it.
spec fn Sector.is_in(self, grid: Grid, ray: u16) -> Bool {
  @hides(Int(ray) * 360_000 / grid.rays, @beyond_km.units)
    or @from_deg.units * grid.rays / 360_000 == ray
}

// Returns how many of a ray's gates the beam reaches. A cell that's even partly hidden isn't one.
pub fn open_gates(sectors: [Sector], grid: Grid, ray: u16) -> Size {
  claim result <= grid.gates

  // No hidden point is in an open gate.
  claim every sector in sectors {
    every bearing: Int, meters: Int {
      if sector.hides(bearing, meters) and bearing * grid.rays / 360_000 == ray {
        result * grid.gate_cm <= meters * 100
      }
    }
  }

  // A gate is closed only by a sector that's in its ray and begins before the gate ends.
  claim ray >= grid.rays or result == grid.gates or any sector in sectors {
    sector.is_in(grid, ray) and sector.beyond_km.units * 100 < (result + 1) * grid.gate_cm
  }

  var open: Size = grid.gates
  for sector in sectors {
    if sector.touches(grid, ray) {
      open = Size(min(i128(open), i128(sector.beyond_km.units) * 100 / grid.gate_cm))
    }
  }

  open
}
