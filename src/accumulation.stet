// Adds up each cell's rain over the sweeps, along with how long it was observed.
//
// The loops take 32 gates at a time, which is a block, and keep a bit for each gate in a mask. They
// take turns on a batch of 64 blocks. The first loop looks at every block, and each of the others
// only visits those that need it, so no branch depends on the weather.
import masks { Lane32, Lane64, bitmask_x32, bitmask_x64 }
import ./classes { Class }
import ./counts { Counts }
import ./rates { Converter }
import ./sweep { GateCount, Rays }
import ./timeline { Seconds }

// One cell's totals. For the rest of the period it was unseen.
pub data CellTotals { mm: F64, observed: Seconds, set_aside: Seconds }

// A mask of gates for each block of a batch.
type Gates = [u32; 64]

// `at` is where each block's strengths are in the band's bytes, and `open` has the gates that the
// beam reaches. The last block of a ray may run past its end, and those gates aren't open either.
data Batch { at: [u32; 64], open: Gates, blocks: Int where 0 <= it <= 64 }

type Depths = [[F64; 32]; 64]

// Most cells are observed most of the time, so it's the other time that's added up.
data Missed { set_aside: [Seconds; 32], unmeasured: [Seconds; 32] }

// What a sweep has in a batch. `flat` says which gates would take the formula for flat drops.
data Found { dry: Gates, rain: Gates, flat: Gates, hail: Gates }

// The totals of some neighboring rays. `open_gates` says how far the beam gets along each.
pub type BandTotals {
  gates: GateCount,
  open_gates: List<Size>,
  batches: List<Batch>,
  mm: List<Depths>,
  missed: List<[Missed; 64]>,
  pub readonly elapsed: Seconds = 0,
  pub readonly counts: Counts = Counts {},
}
  claim @open_gates.all(open => open <= @gates)
  claim @batches == batches_of(@gates, @open_gates)
  claim @mm.size == @batches.size and @missed.size == @batches.size
  tested claim every index, batch in @batches {
    every block in 0..64, lane in 0..32 {
      missed = @missed[index][block]
      open_seconds = if has_bit(batch.open[block], lane) { @elapsed } else { 0 }
      missed.set_aside[lane] + missed.unmeasured[lane] <= open_seconds
    }
  }

fn batches_of(gates: GateCount, open_gates: [Size]) -> List<Batch> {
  per_ray = gates.ceil_div(32)
  blocks = open_gates.size * per_ray
  var batches = List.filled(blocks.ceil_div(64), Batch { at: [0; 64], open: [0; 64], blocks: 0 })
  for block in 0..blocks {
    (ray, gate) = (block / per_ray, block % per_ray * 32)
    edit batch = batches[block / 64]
    batch.at[block % 64] = u32(6 * gates * ray + 2 * gate)
    batch.open[block % 64] = u32((1 << (open_gates[ray] - gate).clamp(0, 32)) - 1)
    batch.blocks = block % 64 + 1
  }

  batches
}

pub fn BandTotals.new(gates: GateCount, take open_gates: List<Size>) -> BandTotals {
  require open_gates.all(open => open <= gates)

  batches = batches_of(gates, open_gates)
  BandTotals {
    gates,
    open_gates,
    mm: List.filled(batches.size, [[0.0; 32]; 64]),
    missed: List.filled(batches.size, [Missed { set_aside: [0; 32], unmeasured: [0; 32] }; 64]),
    batches,
  }
}

inline fn has(gates: u32, lane: Lane32) -> Bool { (gates >> lane) & 1 != 0 }

// `ray` is counted from the first of the band.
pub inline fn BandTotals.cell(self, ray: Size, gate: Size) -> CellTotals {
  claim result.observed + result.set_aside <= @elapsed

  number = ray * @gates.ceil_div(32) + gate / 32
  (batch, block, lane) = (number / 64, number % 64, gate % 32)
  missed = @missed[batch][block]
  open_seconds = if has(@batches[batch].open[block], lane) { @elapsed } else { 0 }
  CellTotals {
    mm: @mm[batch][block][lane],
    observed: open_seconds - missed.set_aside[lane] - missed.unmeasured[lane],
    set_aside: missed.set_aside[lane],
  }
}

spec fn BandTotals.class_in(self, rays: Rays, ray: Size, gate: Size) -> Class {
  if gate < @open_gates[ray] { classes.class_of(rays.ray(u16(ray)).echo(gate)) } else { :unseen }
}

// Adds the band's rays from one sweep, which stands for `seconds`.
pub fn BandTotals.add(edit self, converter: Converter, rays: Rays, seconds: Seconds) {
  require rays.gates == @gates,
    rays.count() >= @open_gates.size,
    Int(@elapsed) + seconds <= u32.max_value()
  claim @elapsed == old @elapsed + seconds
  tested claim @counts.total() == (old @counts).total() + @open_gates.size * @gates
  tested claim every ray in 0..@open_gates.size {
    every gate in 0..@gates {
      (was, now) = ((old self).cell(ray, gate), @cell(ray, gate))
      gained = Int(now.observed) - was.observed
      match @class_in(rays, ray, gate) {
        :rain => gained == seconds
        :dry => gained == seconds and now.mm == was.mm
        :hail if converter.has_hail_formula => gained == seconds
        :hail | :clutter | :unseen => gained == 0 and now.mm == was.mm
      }
    }
  }

  hours = F64(seconds) / 3600.0
  var found = Found { dry: [0; 64], rain: [0; 64], flat: [0; 64], hail: [0; 64] }
  for index, batch in @batches {
    mixed = sift(converter, rays, batch, edit found)
    if mixed != 0 {
      counts = score(converter, rays, batch, mixed, edit found, seconds, edit @missed[index])
      @counts.add(counts)
      if converter.has_hail_formula and counts.hail > 0 {
        add_hail(converter, rays, batch, mixed, found, hours, edit @mm[index])
      }
    }

    @counts.add(add_rain(converter, rays, batch, found, hours, edit @mm[index]))
  }

  @counts.unseen += @open_gates.sum(open => @gates - open)
  @elapsed += seconds
}

inline fn each_block(blocks: u64, visit: fn(Lane64)) {
  var left = blocks
  while left != 0 {
    visit(masks.first_set_bit(left))
    left = masks.clear_first_set_bit(left)
  }
}

// Finds the gates that are dry or have plain rain, and returns the blocks that have any others.
simd fn sift(converter: Converter, rays: Rays, batch: Batch, edit found: Found) -> u64 {
  for block in 0..batch.blocks {
    echoes = rays.block(batch.at[block])
    found.dry[block] = bitmask_x32(lane => classes.is_dry(echoes.echo(lane)))
    found.rain[block] = bitmask_x32(lane => classes.is_plain_rain(echoes.echo(lane)))
    found.flat[block] = bitmask_x32(lane => converter.is_flat(echoes.echo(lane)))
  }

  for block in 0..64 { found.dry[block] &= batch.open[block] }
  for block in 0..64 { found.rain[block] &= batch.open[block] }
  bitmask_x64(block => found.dry[block] | found.rain[block] != batch.open[block])
}

// Finds all of the rain and hail in `blocks`, and adds the time of the gates that aren't observed.
// Returns the counts of every class but rain and dry.
simd fn score(
  converter: Converter,
  rays: Rays,
  batch: Batch,
  blocks: u64,
  edit found: Found,
  seconds: Seconds,
  edit missed: [Missed; 64],
) -> Counts {
  var counts = Counts {}
  each_block(blocks, block => {
    scored = classes.score_block(rays.block(batch.at[block]))
    open = batch.open[block]
    (rain, hail, clutter) = (open & scored.rain, open & scored.hail, open & scored.clutter)
    unseen = open & ~(found.dry[block] | rain | hail | clutter)
    found.rain[block] = rain
    found.hail[block] = hail
    counts.hail += hail.count_ones()
    counts.clutter += clutter.count_ones()
    counts.unseen += unseen.count_ones()
    set_aside = if converter.has_hail_formula { clutter } else { clutter | hail }
    add_seconds(edit missed[block].set_aside, set_aside, seconds)
    if unseen != 0 { add_seconds(edit missed[block].unmeasured, unseen, seconds) }
  })

  counts
}

// No cell has had more time than `elapsed`, so these sums never wrap. A guard would slow them.
inline fn add_seconds(edit times: [Seconds; 32], gates: u32, seconds: Seconds) {
  for lane in 0..32 {
    times[lane] = times[lane] +% if has(gates, lane) { seconds } else { 0 }
  }
}

inline fn add_rates(edit mm: [F64; 32], gates: u32, hours: F64, rate_at: fn(Lane32) -> F32) {
  var rates = [F32(0); 32]
  for lane in 0..32 {
    rate = rate_at(lane)
    rates[lane] = if has(gates, lane) { rate } else { 0.0 }
  }

  for lane in 0..32 { mm[lane] = F64(rates[lane]).mul_add(hours, mm[lane]) }
}

simd fn add_hail(
  converter: Converter,
  rays: Rays,
  batch: Batch,
  scored: u64,
  found: Found,
  hours: F64,
  edit mm: Depths,
) {
  each_block(scored & bitmask_x64(block => found.hail[block] != 0), block => {
    echoes = rays.block(batch.at[block])
    add_rates(edit mm[block], found.hail[block], hours, lane => {
      converter.hail_rate(echoes.echo(lane))
    })
  })
}

// Returns the counts of rain and dry cells.
simd fn add_rain(
  converter: Converter,
  rays: Rays,
  batch: Batch,
  found: Found,
  hours: F64,
  edit mm: Depths,
) -> Counts {
  wet = bitmask_x64(block => found.rain[block] != 0)
  flat = bitmask_x64(block => found.rain[block] & found.flat[block] != 0)
  each_block(wet & ~flat, block => {
    echoes = rays.block(batch.at[block])
    add_rates(edit mm[block], found.rain[block], hours, lane => {
      converter.rain_rate(echoes.echo(lane), false)
    })
  })

  each_block(flat, block => {
    echoes = rays.block(batch.at[block])
    add_rates(edit mm[block], found.rain[block], hours, lane => {
      converter.rain_rate(echoes.echo(lane), has(found.flat[block], lane))
    })
  })

  Counts { rain: count(found.rain), dry: count(found.dry) }
}

inline fn count(gates: Gates) -> Size {
  var total: u32 = 0
  for block in 0..64 { total += u32(gates[block].count_ones()) }
  total
}
