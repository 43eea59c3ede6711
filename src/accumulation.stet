// Adds up each cell's rain over the sweeps, along with how long it was observed.
import ./classes { Class }
import ./geo { Cell }
import ./rates { Converter }
import ./sweep { GateCount, Grid }
import ./timeline { Period, Seconds }

// One cell's totals. For the rest of the period it was unseen.
pub data CellTotals { mm: F64, observed: Seconds, set_aside: Seconds }

pub type RayTotals {
  pub readonly mm: List<F64>,
  pub readonly observed: List<Seconds>,
  pub readonly set_aside: List<Seconds>,
  pub readonly elapsed: Seconds,
}
  claim @observed.size == @mm.size and @set_aside.size == @mm.size
  claim every gate in 0..@mm.size { @observed[gate] + @set_aside[gate] <= @elapsed }

pub fn RayTotals.new(gates: GateCount) -> RayTotals {
  RayTotals {
    mm: List.filled(gates, 0.0),
    observed: List.filled(gates, u32(0)),
    set_aside: List.filled(gates, u32(0)),
    elapsed: 0,
  }
}

pub fn RayTotals.cell(self, gate: Size) -> CellTotals {
  CellTotals { mm: @mm[gate], observed: @observed[gate], set_aside: @set_aside[gate] }
}

// Adds one sweep's ray, which stands for `seconds`.
pub simd fn RayTotals.add(
  edit self,
  converter: Converter,
  classes: [Class],
  rates: [F32],
  seconds: Seconds,
) {
  require classes.size == @mm.size,
    rates.size == @mm.size,
    Int(@elapsed) + seconds <= u32.max_value()
  claim @mm.size == classes.size and @elapsed == old @elapsed + seconds
  claim every gate, class in classes {
    gained = @observed[gate] - (old @observed)[gate]
    match class {
      :rain | :dry => gained == seconds
      :hail => gained == if converter.has_hail_formula { seconds } else { 0 }
      :clutter | :unseen => gained == 0
    }
  }

  // No cell has had more time than `elapsed`, so these sums never wrap. A guard would slow them.
  hours = F64(seconds) / 3600.0
  for gate, class in classes {
    is_observed = converter.observes(class)
    is_set_aside = not is_observed and class is not :unseen
    @mm[gate] = F64(rates[gate]).mul_add(hours, @mm[gate])
    @observed[gate] = @observed[gate] +% if is_observed { seconds } else { 0 }
    @set_aside[gate] = @set_aside[gate] +% if is_set_aside { seconds } else { 0 }
  }

  @elapsed += seconds
}

// Every cell's totals for a period.
pub data Totals { grid: Grid, period: Period, rays: List<RayTotals> }

pub fn Totals.cell(self, cell: Cell) -> CellTotals { @rays[cell.ray].cell(cell.gate) }
