// What `totals` and `gauges` should find, one cell and one sweep at a time, given the bytes of the
// sweep files. Only claims use this.
import ./accumulation { CellTotals, is_lost_hail, is_observed, is_raining, is_set_aside, mm_after }
import ./blockage { Sector }
import ./classes { Class }
import ./districts { Sums }
import ./footprint { Footprint, GateAreas, Run }
import ./rates { Converter }
import ./sweep { Grid }
import ./timeline { Seconds }

// `sweeps` has each file's bytes, in order of time, and `shares` has the time that each stands for.
pub data Model {
  blocked: List<Sector>,
  converter: Converter,
  grid: Grid,
  shares: List<Seconds>,
  sweeps: List<List<u8>>,
}

pub spec data Totals { mm: F64, observed: Int, set_aside: Int, lost_hail: Bool, raining: Int }

pub spec fn Totals.are(self, found: CellTotals) -> Bool {
  identical(found.mm, @mm)
    and found.observed == @observed
    and found.set_aside == @set_aside
    and found.lost_hail == @lost_hail
    and found.raining == @raining
}

pub spec fn Model.open_gates(self, ray: Int) -> Int {
  opaque

  if 0 <= ray < @grid.rays { blockage.open_gates(@blocked, @grid, u16(ray)) } else { 0 }
}

pub spec fn Model.echo(self, index: Int, ray: Int, gate: Int) -> sweep.Echo {
  sweep.echo_in_file(@sweeps.get(index) else [], @grid, ray, gate)
}

pub spec fn Model.class(self, index: Int, ray: Int, gate: Int) -> Class {
  opaque

  if gate < @open_gates(ray) { classes.class_of(@echo(index, ray, gate)) } else { :unseen }
}

// A cell's totals over the sweeps before `end`.
pub spec fn Model.totals(self, ray: Int, gate: Int, end: Int) -> Totals {
  claim result.observed >= 0 and result.set_aside >= 0
  claim result.observed + result.set_aside <= max(end, 0) * u32.max_value()
  claim result.lost_hail == @sets_hail_aside(ray, gate, end)
  claim result.raining == @seconds_of_rain(ray, gate, end)

  if end <= 0 {
    return Totals { mm: 0.0, observed: 0, set_aside: 0, lost_hail: false, raining: 0 }
  }

  was = @totals(ray, gate, end - 1)
  seconds = @shares.get(end - 1) else 0
  if seconds == 0 { return was }
  class = @class(end - 1, ray, gate)
  Totals {
    mm: mm_after(was.mm, @converter, class, @echo(end - 1, ray, gate), seconds),
    observed: was.observed + if is_observed(class, @converter) { seconds } else { 0 },
    set_aside: was.set_aside + if is_set_aside(class, @converter) { seconds } else { 0 },
    lost_hail: was.lost_hail or is_lost_hail(class, @converter),
    raining: was.raining + if is_raining(class, @converter) { seconds } else { 0 },
  }
}

// Whether a sweep before `end` that has a share of the period had hail in a cell, with no formula.
pub spec fn Model.sets_hail_aside(self, ray: Int, gate: Int, end: Int) -> Bool {
  not @converter.has_hail_formula and any index in 0..end {
    (@shares.get(index) else 0) > 0 and @class(index, ray, gate) is :hail
  }
}

// How long a cell had rain, or hail with a formula, in the sweeps before `end`.
pub spec fn Model.seconds_of_rain(self, ray: Int, gate: Int, end: Int) -> Int {
  if end <= 0 { return 0 }
  class = @class(end - 1, ray, gate)
  is_wet = class is :rain or (class is :hail and @converter.has_hail_formula)
  @seconds_of_rain(ray, gate, end - 1) + if is_wet { @shares.get(end - 1) else 0 } else { 0 }
}

// How many cells of a sweep's first rays have this class.
pub spec fn Model.count_in(self, index: Int, class: Class, rays: Int) -> Int {
  if rays <= 0 { return 0 }
  @count_in(index, class, rays - 1)
    + range_list(0, @grid.gates).count(gate => @class(index, rays - 1, gate) == class)
}

// The same over the sweeps before `end` that have a share of the period.
pub spec fn Model.count(self, class: Class, rays: Int, end: Int) -> Int {
  claim if rays == 0 { result == 0 }

  if end <= 0 { return 0 }
  is_used = (@shares.get(end - 1) else 0) > 0
  @count(class, rays, end - 1) + if is_used { @count_in(end - 1, class, rays) } else { 0 }
}

// Adds the gates of a run before `end`. Each cell's totals count for the district's area in it.
pub spec fn Model.with_run(
  self,
  sums: Sums,
  ground: Footprint,
  areas: GateAreas,
  run: Run,
  end: Int,
) -> Sums {
  if end <= run.from { return sums }
  was = @with_run(sums, ground, areas, run, end - 1)
  (cell, km2) = (@totals(run.ray, end - 1, @shares.size), ground.piece(areas, run, end - 1))
  Sums {
    water: was.water + km2 * cell.mm,
    observed: was.observed + km2 * F64(cell.observed),
    set_aside: was.set_aside + km2 * F64(cell.set_aside),
  }
}

pub spec fn Model.sums_of(self, ground: Footprint, areas: GateAreas, runs: [Run]) -> Sums {
  run = runs.last() else return Sums {}
  @with_run(@sums_of(ground, areas, runs[..runs.size - 1]), ground, areas, run, run.to)
}

// A district's sums over the grid's first rays.
pub spec fn Model.sums(self, ground: Footprint, areas: GateAreas, rays: Int) -> Sums {
  if rays <= 0 { return Sums {} }
  was = @sums(ground, areas, rays - 1)
  more = @sums_of(ground, areas, ground.runs.filter(run => run.ray == rays - 1))
  if more == Sums {} { was } else { was.plus(more) }
}

// If any point of a cell is behind a blocked sector, the cell is unseen in every sweep, whatever
// its echoes. The bearing is in thousandths of a degree.
pub proof fn hidden_cells_are_unseen(
  model: Model,
  sector: Sector,
  bearing: Int,
  meters: Int,
  end: Int,
) {
  spec (ray, gate) = (bearing * model.grid.rays / 360_000, meters * 100 / model.grid.gate_cm)

  require model.blocked.has(sector), sector.hides(bearing, meters), meters <= Int.max_value()
  decreases end

  claim every index in 0..end { model.class(index, ray, gate) is :unseen }
  claim model.totals(ray, gate, end).are(CellTotals { mm: 0.0, observed: 0, set_aside: 0 })

  if end > 0 {
    hidden_cells_are_unseen(model, sector, bearing, meters, end - 1)
  }
}

// Clutter and hail without a formula never make a cell wet.
pub proof fn only_weather_adds_rain(model: Model, ray: Int, gate: Int, end: Int) {
  require every index in 0..end {
    class = model.class(index, ray, gate)
    class is not :rain and (class is not :hail or not model.converter.has_hail_formula)
  }

  decreases end
  claim identical(model.totals(ray, gate, end).mm, 0.0)

  if end > 0 { only_weather_adds_rain(model, ray, gate, end - 1) }
}

// No cell has more time than the sweeps stand for, and a Schedule keeps that within the period.
pub proof fn no_time_is_made_up(model: Model, ray: Int, gate: Int, end: Int) {
  spec found = model.totals(ray, gate, end)

  require 0 <= end <= model.shares.size
  decreases end

  claim found.observed + found.set_aside <= model.shares[..end].sum()

  if end > 0 { no_time_is_made_up(model, ray, gate, end - 1) }
}

// The class counts total the sweeps that were used.
pub proof fn counts_total_the_sweeps(model: Model, rays: Int, end: Int) {
  require 0 <= end <= model.shares.size, rays >= 0
  decreases end
  claim model.count(:rain, rays, end)
      + model.count(:hail, rays, end)
      + model.count(:clutter, rays, end)
      + model.count(:dry, rays, end)
      + model.count(:unseen, rays, end)
    == model.shares[..end].count(seconds => seconds > 0) * rays * model.grid.gates

  if end > 0 {
    counts_total_the_sweeps(model, rays, end - 1)
    counts_total_a_sweep(model, end - 1, rays)
  }
}

proof fn counts_total_a_sweep(model: Model, index: Int, rays: Int) {
  require rays >= 0
  decreases rays
  claim model.count_in(index, :rain, rays)
      + model.count_in(index, :hail, rays)
      + model.count_in(index, :clutter, rays)
      + model.count_in(index, :dry, rays)
      + model.count_in(index, :unseen, rays)
    == rays * model.grid.gates

  if rays > 0 { counts_total_a_sweep(model, index, rays - 1) }
}
