// What `totals` and `gauges` should find, one cell and one sweep at a time, given the bytes of the
// sweep files. Only claims use this.
import ./accumulation { CellTotals, is_observed, is_set_aside, mm_after }
import ./blockage { Sector }
import ./classes { Class }
import ./rates { Converter }
import ./sweep { Grid }
import ./timeline { Seconds }

// `sweeps` has each file's bytes, in order of time, and `shares` has the time that each stands for.
pub data Model {
  blocked: List<Sector>,
  converter: Converter,
  grid: Grid,
  shares: List<Seconds>,
  sweeps: List<List<u8>>,
}

pub spec data Totals { mm: F64, observed: Int, set_aside: Int }

pub spec fn Totals.are(self, found: CellTotals) -> Bool {
  identical(found.mm, @mm) and found.observed == @observed and found.set_aside == @set_aside
}

pub spec fn Model.open_gates(self, ray: Int) -> Int {
  opaque

  if 0 <= ray < @grid.rays { blockage.open_gates(@blocked, @grid, u16(ray)) } else { 0 }
}

pub spec fn Model.echo(self, index: Int, ray: Int, gate: Int) -> sweep.Echo {
  sweep.echo_in_file(@sweeps.get(index) else [], @grid, ray, gate)
}

pub spec fn Model.class(self, index: Int, ray: Int, gate: Int) -> Class {
  opaque

  if gate < @open_gates(ray) { classes.class_of(@echo(index, ray, gate)) } else { :unseen }
}

// A cell's totals over the sweeps before `end`.
pub spec fn Model.totals(self, ray: Int, gate: Int, end: Int) -> Totals {
  if end <= 0 { return Totals { mm: 0.0, observed: 0, set_aside: 0 } }
  was = @totals(ray, gate, end - 1)
  seconds = @shares.get(end - 1) else 0
  if seconds == 0 { return was }
  class = @class(end - 1, ray, gate)
  Totals {
    mm: mm_after(was.mm, @converter, class, @echo(end - 1, ray, gate), seconds),
    observed: was.observed + if is_observed(class, @converter) { seconds } else { 0 },
    set_aside: was.set_aside + if is_set_aside(class, @converter) { seconds } else { 0 },
  }
}

// How many cells of a sweep's first rays have this class.
pub spec fn Model.count_in(self, index: Int, class: Class, rays: Int) -> Int {
  if rays <= 0 { return 0 }
  @count_in(index, class, rays - 1)
    + range_list(0, @grid.gates).count(gate => @class(index, rays - 1, gate) == class)
}

// The same over the sweeps before `end` that have a share of the period.
pub spec fn Model.count(self, class: Class, rays: Int, end: Int) -> Int {
  claim if rays == 0 { result == 0 }

  if end <= 0 { return 0 }
  is_used = (@shares.get(end - 1) else 0) > 0
  @count(class, rays, end - 1) + if is_used { @count_in(end - 1, class, rays) } else { 0 }
}
