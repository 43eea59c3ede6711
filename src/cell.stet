// The cells of a sweep's grid, and where they lie from the radar.
import math { tau }
import ./geo { Polar }
import ./sweep { Grid }

pub data Cell { ray: Size, gate: Size }

// Returns none beyond the last gate.
pub fn Cell.at(polar: Polar, grid: Grid) -> Cell? {
  claim if result is some(cell) { cell.ray < grid.rays and cell.gate < grid.gates }

  gate = try (polar.km / grid.gate_km()).floor().to_int(0, grid.gates - 1)
  ray = (polar.bearing / tau * F64(grid.rays)).floor().to_int() else panic("a bearing is finite")
  Cell { ray: ray.floor_mod(grid.rays), gate }
}

pub fn Cell.middle(self, grid: Grid) -> Polar {
  turns = (F64(@ray) + 0.5) / F64(grid.rays)
  Polar {
    bearing: tau * if turns > 0.5 { turns - 1.0 } else { turns },
    km: (F64(@gate) + 0.5) * grid.gate_km(),
  }
}
