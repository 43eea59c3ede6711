// Adds up each cell's rain over the sweeps, along with how long it was observed.
//
// The loops take 32 gates at a time, which is a block, and keep a bit for each gate in a mask. They
// take turns on a batch of 64 blocks. The first loop looks at every block, and each of the others
// only visits those that need it, so no branch depends on the weather.
part proofs/accumulation, proofs/accumulation_counts

import masks { Lane32, Lane64, bitmask_x32, bitmask_x64 }
import ./classes { Class }
import ./counts { Counts }
import ./rates { Converter }
import ./sweep { Echo, GateCount, Rays }
import ./timeline { Seconds }

// One cell's totals. For the rest of the period it was unseen. `lost_hail` says whether any of what
// was set aside was hail. `raining` is the observed time that had rain, or hail with a formula.
pub data CellTotals {
  mm: F64,
  observed: Seconds,
  set_aside: Seconds,
  lost_hail: Bool = false,
  raining: Seconds = 0,
}

// The radar observes a cell if it can say how hard it rained there, even if that's not at all.
pub spec fn is_observed(class: Class, converter: Converter) -> Bool {
  class is :rain | :dry or (class is :hail and converter.has_hail_formula)
}

pub spec fn is_raining(class: Class, converter: Converter) -> Bool {
  class is :rain or (class is :hail and converter.has_hail_formula)
}

pub spec fn is_set_aside(class: Class, converter: Converter) -> Bool {
  class is :clutter or (class is :hail and not converter.has_hail_formula)
}

pub spec fn is_lost_hail(class: Class, converter: Converter) -> Bool {
  class is :hail and not converter.has_hail_formula
}

// A cell's depth after a sweep that stands for `seconds`. Only rain adds to it, and hail that has a
// formula, by the rate that `cells` prints.
pub spec fn mm_after(
  mm: F64,
  converter: Converter,
  class: Class,
  echo: Echo,
  seconds: Seconds,
) -> F64 {
  opaque

  if class is :rain or (class is :hail and converter.has_hail_formula) {
    F64(converter.rate(class, echo)).mul_add(F64(seconds) / 3600.0, mm)
  } else {
    mm
  }
}

// A mask of gates for each block of a batch.
type Gates = [u32; 64]

// `at` is where each block's strengths are in the band's bytes, and `open` has the gates that the
// beam reaches. The last block of a ray may run past its end, and those gates aren't open either.
data Batch { at: [u32; 64], open: Gates, blocks: Int where 0 <= it <= 64 }

type Depths = [[F64; 32]; 64]
type Times = [[Seconds; 32]; 64]

// Most cells are observed most of the time, so it's the other time that's added up. `hail` has
// the gates where any hail was set aside.
data Missed { set_aside: [Seconds; 32], unmeasured: [Seconds; 32], hail: u32 }

// What a sweep has in a batch. `flat` says which gates would take the formula for flat drops.
data Found { dry: Gates, rain: Gates, flat: Gates, hail: Gates }

// The totals of some neighboring rays. `open_gates` says how far the beam gets along each.
pub type BandTotals {
  pub readonly gates: GateCount,
  pub readonly open_gates: List<Size>,
  batches: List<Batch>,
  mm: List<Depths>,
  missed: List<[Missed; 64]>,
  raining: List<Times>,
  pub readonly elapsed: Seconds = 0,
  pub readonly counts: Counts = Counts {},
}
  claim @open_gates.all(open => open <= @gates)
  claim is_layout(@batches, @gates, @open_gates)
  claim @mm.size == @batches.size and @missed.size == @batches.size
  claim every index, batch in @batches { batch.bounds(@missed[index], @elapsed) }
  claim @raining.size == @batches.size and every times in @raining { are_within(times, @elapsed) }

fn batches_of(gates: GateCount, open_gates: [Size]) -> List<Batch> {
  claim is_layout(result, gates, open_gates)

  per_ray = gates.ceil_div(32)
  blocks = open_gates.size * per_ray
  var batches = List.filled(blocks.ceil_div(64), Batch { at: [0; 64], open: [0; 64], blocks: 0 })
  for block in 0..blocks {
    invariant batches.size == blocks.ceil_div(64)
    invariant every index, batch in batches { batch.blocks == (block - 64 * index).clamp(0, 64) }
    invariant every number in 0..block { is_laid_out(batches, gates, open_gates, number) }
    invariant every number in block..64 * batches.size {
      batches[number / 64].open[number % 64] == 0
    }

    (ray, gate) = (block / per_ray, block % per_ray * 32)
    edit batch = batches[block / 64]
    batch.at[block % 64] = u32(6 * gates * ray + 2 * gate)
    batch.open[block % 64] = first_lanes((open_gates[ray] - gate).clamp(0, 32))
    batch.blocks = block % 64 + 1
  }

  prove every index in 0..batches.size, block in 0..64 {
    if block >= batches[index].blocks {
      batches[(64 * index + block) / 64].open[(64 * index + block) % 64] == 0
    }
  }

  batches
}

fn first_lanes(count: Int) -> u32 {
  require 0 <= count <= 32
  claim every lane in 0..32 { has_bit(result, lane) == (lane < count) }

  u32((1 << count) - 1)
}

pub fn BandTotals.new(gates: GateCount, take open_gates: List<Size>) -> BandTotals {
  require open_gates.all(open => open <= gates)
  claim result.gates == gates and result.open_gates == open_gates
  claim result.elapsed == 0 and result.counts == Counts {}
  claim every ray in 0..open_gates.size {
    every gate in 0..gates {
      identical(result.cell(ray, gate), CellTotals { mm: 0.0, observed: 0, set_aside: 0 })
    }
  }

  batches = batches_of(gates, open_gates)
  BandTotals {
    gates,
    open_gates,
    mm: List.filled(batches.size, [[0.0; 32]; 64]),
    missed: List.filled(
      batches.size,
      [Missed { set_aside: [0; 32], unmeasured: [0; 32], hail: 0 }; 64],
    ),
    raining: List.filled(batches.size, [[0; 32]; 64]),
    batches,
  }
}

inline fn has(gates: u32, lane: Lane32) -> Bool {
  claim result == has_bit(gates, lane)

  (gates >> lane) & 1 != 0
}

// `ray` is counted from the first of the band.
pub inline fn BandTotals.cell(self, ray: Size, gate: Size) -> CellTotals {
  require ray < @open_gates.size, gate < @gates
  claim never panics
  claim result.observed + result.set_aside <= @elapsed

  // The layout has a block for this cell.
  proof place_of(@batches, @gates, @open_gates, ray, gate)
  number = ray * @gates.ceil_div(32) + gate / 32
  (batch, block, lane) = (number / 64, number % 64, gate % 32)
  missed = @missed[batch][block]
  open_seconds = if has(@batches[batch].open[block], lane) { @elapsed } else { 0 }
  CellTotals {
    mm: @mm[batch][block][lane],
    observed: open_seconds - missed.set_aside[lane] - missed.unmeasured[lane],
    set_aside: missed.set_aside[lane],
    lost_hail: has(missed.hail, lane),
    raining: @raining[batch][block][lane],
  }
}

// The beam reaches only the first `open_gates` of the ray.
pub spec fn class_in(rays: Rays, open_gates: Int, ray: Int, gate: Int) -> Class {
  opaque

  if gate < open_gates { classes.class_of(rays.echo(ray, gate)) } else { :unseen }
}

// How many of a band's cells have this class.
pub spec fn cells_of(class: Class, rays: Rays, open_gates: [Size]) -> Int {
  ray = open_gates.size - 1
  if ray < 0 { return 0 }
  cells_of(class, rays, open_gates[..ray])
    + range_list(0, rays.gates).count(gate => class_in(rays, open_gates[ray], ray, gate) == class)
}

// Adds the band's rays from one sweep, which stands for `seconds`.
pub fn BandTotals.add(edit self, converter: Converter, rays: Rays, seconds: Seconds) {
  require rays.gates == @gates,
    rays.count() >= @open_gates.size,
    Int(@elapsed) + seconds <= u32.max_value()
  claim @elapsed == old @elapsed + seconds
  claim @gates == old @gates and @open_gates == old @open_gates

  // Each cell is counted once, and in its own class.
  claim every class: Class {
    @counts.of(class) == (old @counts).of(class) + cells_of(class, rays, @open_gates)
  } by {
    batches_are_the_band(@batches, rays, @open_gates, class)
  }

  claim @counts.total() == (old @counts).total() + @open_gates.size * @gates by {
    each_cell_has_one_class(rays, @open_gates)
  }

  // A cell's time is observed, or set aside, or else left unseen.
  claim every ray in 0..@open_gates.size {
    every gate in 0..@gates {
      (was, now) = ((old self).cell(ray, gate), @cell(ray, gate))
      class = class_in(rays, @open_gates[ray], ray, gate)
      now.observed == was.observed + (if is_observed(class, converter) { seconds } else { 0 })
        and now.set_aside
          == was.set_aside + (if is_set_aside(class, converter) { seconds } else { 0 })
        and now.lost_hail == (was.lost_hail or is_lost_hail(class, converter))
        and now.raining == was.raining + (if is_raining(class, converter) { seconds } else { 0 })
    }
  } by {
    echo_in_place(@batches, rays, @open_gates, ray, gate)
  }

  claim every ray in 0..@open_gates.size {
    every gate in 0..@gates {
      (was, now) = ((old self).cell(ray, gate), @cell(ray, gate))
      class = class_in(rays, @open_gates[ray], ray, gate)
      identical(now.mm, mm_after(was.mm, converter, class, rays.echo(ray, gate), seconds))
    }
  } by {
    echo_in_place(@batches, rays, @open_gates, ray, gate)
  }

  var found = Found { dry: [0; 64], rain: [0; 64], flat: [0; 64], hail: [0; 64] }
  for index, batch in @batches {
    // The batches before this one have taken the sweep's time and its rain.
    invariant every done in 0..index { @batches[done].bounds(@missed[done], @elapsed + seconds) }
    invariant every done in 0..index, block in 0..64 {
      @batches[done].has_missed(
        converter,
        rays,
        block,
        seconds,
        (old @missed)[done][block],
        @missed[done][block],
      )
    }

    invariant every done in 0..index, block in 0..64 {
      @batches[done].has_added(
        converter,
        rays,
        block,
        seconds,
        (old @mm)[done][block],
        @mm[done][block],
      )
    }

    invariant every done in 0..index { are_within(@raining[done], @elapsed + seconds) }
    invariant every done in 0..index, block in 0..64 {
      @batches[done].has_timed(
        converter,
        rays,
        block,
        seconds,
        (old @raining)[done][block],
        @raining[done][block],
      )
    }

    // The counts so far are those of the blocks before this batch.
    invariant every class: Class {
      @counts.of(class)
        == (old @counts).of(class) + count_in_blocks(@batches, rays, class, 64 * index)
    }

    counts = add_batch(
      converter,
      rays,
      batch,
      seconds,
      edit found,
      edit @mm[index],
      edit @missed[index],
      edit @raining[index],
    )
    prove every class: Class {
      count_in_blocks(@batches, rays, class, 64 * index + 64)
        == count_in_blocks(@batches, rays, class, 64 * index) + counts.of(class)
    } by {
      batch_is_blocks(@batches, rays, class, index, 64)
    }

    @counts.add(counts)
  }

  @counts.unseen += @open_gates.sum(open => @gates - open)
  @elapsed += seconds
}

// `found` is scratch space. Returns the counts of the open gates.
inline fn add_batch(
  converter: Converter,
  rays: Rays,
  batch: Batch,
  seconds: Seconds,
  edit found: Found,
  edit mm: Depths,
  edit missed: [Missed; 64],
  edit raining: Times,
) -> Counts {
  proved require batch.is_padded(), batch.bounds(missed, u32.max_value() - seconds)
  proved require are_within(raining, u32.max_value() - seconds)
  claim every class: Class { result.of(class) == batch.count(rays, class, 64) }
  claim every block in 0..64 {
    batch.has_missed(converter, rays, block, seconds, (old missed)[block], missed[block])
  }

  claim every block in 0..64 {
    batch.has_added(converter, rays, block, seconds, (old mm)[block], mm[block])
  }

  claim every block in 0..64 {
    batch.has_timed(converter, rays, block, seconds, (old raining)[block], raining[block])
  }

  hours = F64(seconds) / 3600.0
  var counts = Counts {}
  mixed = sift(converter, rays, batch, edit found)
  proof if mixed == 0 { plain_blocks_add_nothing(batch, rays, 0, 64) }
  if mixed != 0 {
    counts = score(converter, rays, batch, mixed, edit found, seconds, edit missed)
    if converter.has_hail_formula and counts.hail > 0 {
      add_hail(converter, rays, batch, mixed, found, hours, edit mm)
    }
  }

  prove every block in 0..64 {
    if converter.has_hail_formula {
      batch.has_added_class(converter, rays, block, :hail, hours, (old mm)[block], mm[block])
    } else {
      identical(mm[block], (old mm)[block])
    }
  }

  counts.add(add_rain(converter, rays, batch, found, hours, edit mm))
  time_rain(converter, rays, batch, mixed, found, seconds, edit raining)
  counts
}

inline fn each_block(blocks: u64, visit: fn(Int)) {
  var left = blocks
  while left != 0 {
    invariant every block in 0..64 {
      has_bit(left, block) == (has_bit(blocks, block) and block >= masks.first_set_bit(left))
    }

    visit(masks.first_set_bit(left))
    left = masks.clear_first_set_bit(left)
  }
}

// Finds the gates that are dry or have plain rain, and returns the blocks that have any others.
simd fn sift(converter: Converter, rays: Rays, batch: Batch, edit found: Found) -> u64 {
  proved require batch.is_padded()
  claim every block in 0..64 { batch.marks(rays, block, :dry, found.dry[block]) }
  claim every block in 0..64 { batch.marks_flat(converter, rays, block, found.flat[block]) }
  claim every block in 0..64 {
    if not has_bit(result, block) {
      batch.is_plain(rays, block) and batch.marks(rays, block, :rain, found.rain[block])
    }
  }

  for block in 0..batch.blocks {
    invariant every done in 0..block {
      batch.is_sifted(converter, rays, done, found.dry[done], found.rain[done], found.flat[done])
    }

    echoes = rays.block(batch.at[block])
    found.dry[block] = bitmask_x32(lane => classes.is_dry(echoes.echo(lane)))
    found.rain[block] = bitmask_x32(lane => classes.is_plain_rain(echoes.echo(lane)))
    found.flat[block] = bitmask_x32(lane => converter.is_flat(echoes.echo(lane)))
  }

  spec all = found
  for block in 0..64 { found.dry[block] &= batch.open[block] }
  for block in 0..64 { found.rain[block] &= batch.open[block] }
  prove every block in 0..64 {
    batch.marks(rays, block, :dry, found.dry[block])
      and batch.marks_flat(converter, rays, block, found.flat[block])
      and if found.dry[block] | found.rain[block] == batch.open[block] {
        batch.is_plain(rays, block) and batch.marks(rays, block, :rain, found.rain[block])
      }
  } by {
    sifted_open_gates(
      converter,
      rays,
      batch,
      block,
      all.dry[block],
      all.rain[block],
      all.flat[block],
    )
  }

  bitmask_x64(block => found.dry[block] | found.rain[block] != batch.open[block])
}

// Finds all of the rain and hail in `blocks`, and adds the time of the gates that aren't observed.
// Returns the counts of every class but rain and dry.
simd fn score(
  converter: Converter,
  rays: Rays,
  batch: Batch,
  blocks: u64,
  edit found: Found,
  seconds: Seconds,
  edit missed: [Missed; 64],
) -> Counts {
  proved require batch.bounds(missed, u32.max_value() - seconds)
  proved require every block in 0..64 { batch.marks(rays, block, :dry, found.dry[block]) }
  proved require every block in 0..64 { has_bit(blocks, block) or batch.is_plain(rays, block) }
  claim result.rain == 0 and result.dry == 0
  claim result.hail == batch.count(rays, :hail, 64)
    and result.clutter == batch.count(rays, :clutter, 64)
    and result.unseen == batch.count(rays, :unseen, 64)
  claim found.dry == old found.dry and found.flat == old found.flat
  claim every block in 0..64 {
    if has_bit(blocks, block) {
      batch.marks(rays, block, :rain, found.rain[block])
        and batch.marks(rays, block, :hail, found.hail[block])
        and batch.has_missed(converter, rays, block, seconds, (old missed)[block], missed[block])
    } else {
      found.rain[block] == (old found).rain[block] and missed[block] == (old missed)[block]
    }
  }

  claim if result.hail == 0 {
    every block in 0..64 {
      if has_bit(blocks, block) { found.hail[block] == 0 }
    }
  }

  var counts = Counts {}
  spec var counted = 0
  each_block(blocks, block => {
    invariant 0 <= counted <= block <= 64
      and every other in counted..block { not has_bit(blocks, other) }
    invariant counts.hail == batch.count(rays, :hail, counted)
      and counts.clutter == batch.count(rays, :clutter, counted)
      and counts.unseen == batch.count(rays, :unseen, counted)
    invariant if counts.hail == 0 {
      every other in 0..64 {
        if has_bit(blocks, other) and other < block { found.hail[other] == 0 }
      }
    }

    invariant every other in 0..64 {
      if has_bit(blocks, other) and other < block {
        batch.marks(rays, other, :rain, found.rain[other])
          and batch.marks(rays, other, :hail, found.hail[other])
          and batch.has_missed(converter, rays, other, seconds, (old missed)[other], missed[other])
      } else {
        found.rain[other] == (old found).rain[other] and missed[other] == (old missed)[other]
      }
    }

    scored = classes.score_block(rays.block(batch.at[block]))
    open = batch.open[block]
    (rain, hail, clutter) = (open & scored.rain, open & scored.hail, open & scored.clutter)
    unseen = open & ~(found.dry[block] | rain | hail | clutter)
    prove batch.marks(rays, block, :rain, rain)
    proof {
      plain_blocks_add_nothing(batch, rays, counted, block)
      mask_counts(batch, rays, block, :hail, hail)
      mask_counts(batch, rays, block, :clutter, clutter)
      mask_counts(batch, rays, block, :unseen, unseen)
    }

    spec counted = block + 1
    found.rain[block] = rain
    found.hail[block] = hail
    counts.hail += hail.count_ones()
    counts.clutter += clutter.count_ones()
    counts.unseen += unseen.count_ones()
    lost_hail = if converter.has_hail_formula { 0 } else { hail }
    missed[block].hail |= lost_hail
    add_seconds(edit missed[block].set_aside, clutter | lost_hail, seconds)
    if unseen != 0 { add_seconds(edit missed[block].unmeasured, unseen, seconds) }
    prove batch.has_missed(converter, rays, block, seconds, (old missed)[block], missed[block])
  })

  proof plain_blocks_add_nothing(batch, rays, counted, 64)
  counts
}

// A guard would slow these sums, so callers have to prove that they never wrap.
inline fn add_seconds(edit times: [Seconds; 32], gates: u32, seconds: Seconds) {
  proved require every lane in 0..32 { times[lane] + seconds <= u32.max_value() }
  claim every lane in 0..32 {
    times[lane] == (old times)[lane] + if has_bit(gates, lane) { seconds } else { 0 }
  }

  for lane in 0..32 {
    times[lane] = times[lane] +% if has(gates, lane) { seconds } else { 0 }
  }
}

inline fn add_rates(edit mm: [F64; 32], gates: u32, hours: F64, rate_at: fn(Lane32) -> F32) {
  claim every lane in 0..32 {
    was = (old mm)[lane]
    identical(
      mm[lane],
      if has_bit(gates, lane) { F64(rate_at(lane)).mul_add(hours, was) } else { was },
    )
  }

  var rates = [F32(0); 32]
  for lane in 0..32 { rates[lane] = rate_at(lane) }
  for lane in 0..32 {
    more = F64(rates[lane]).mul_add(hours, mm[lane])
    mm[lane] = if has(gates, lane) { more } else { mm[lane] }
  }
}

simd fn add_hail(
  converter: Converter,
  rays: Rays,
  batch: Batch,
  scored: u64,
  found: Found,
  hours: F64,
  edit mm: Depths,
) {
  proved require converter.has_hail_formula
  proved require every block in 0..64 {
    if has_bit(scored, block) {
      batch.marks(rays, block, :hail, found.hail[block])
    } else {
      batch.is_plain(rays, block)
    }
  }

  claim every block in 0..64 {
    batch.has_added_class(converter, rays, block, :hail, hours, (old mm)[block], mm[block])
  }

  icy = scored & bitmask_x64(block => found.hail[block] != 0)
  each_block(icy, block => {
    invariant every other in 0..64 {
      if has_bit(icy, other) and other < block {
        batch.has_added_class(converter, rays, other, :hail, hours, (old mm)[other], mm[other])
      } else {
        identical(mm[other], (old mm)[other])
      }
    }

    echoes = rays.block(batch.at[block])
    add_rates(edit mm[block], found.hail[block], hours, lane => {
      converter.hail_rate(echoes.echo(lane))
    })
  })
}

// Returns the counts of rain and dry cells.
simd fn add_rain(
  converter: Converter,
  rays: Rays,
  batch: Batch,
  found: Found,
  hours: F64,
  edit mm: Depths,
) -> Counts {
  proved require every block in 0..64 { batch.marks(rays, block, :rain, found.rain[block]) }
  proved require every block in 0..64 { batch.marks(rays, block, :dry, found.dry[block]) }
  claim result.rain == batch.count(rays, :rain, 64) and result.dry == batch.count(rays, :dry, 64)
  claim result.hail == 0 and result.clutter == 0 and result.unseen == 0
  proved require every block in 0..64 {
    batch.marks_flat(converter, rays, block, found.flat[block])
  }

  claim every block in 0..64 {
    batch.has_added_class(converter, rays, block, :rain, hours, (old mm)[block], mm[block])
  }

  wet = bitmask_x64(block => found.rain[block] != 0)
  flat = bitmask_x64(block => found.rain[block] & found.flat[block] != 0)
  round = wet & ~flat
  each_block(round, block => {
    invariant every other in 0..64 {
      if has_bit(round, other) and other < block {
        batch.has_added_class(converter, rays, other, :rain, hours, (old mm)[other], mm[other])
      } else {
        identical(mm[other], (old mm)[other])
      }
    }

    echoes = rays.block(batch.at[block])
    add_rates(edit mm[block], found.rain[block], hours, lane => {
      converter.rain_rate(echoes.echo(lane), false)
    })
  })

  each_block(flat, block => {
    invariant every other in 0..64 {
      if has_bit(round, other) or (has_bit(flat, other) and other < block) {
        batch.has_added_class(converter, rays, other, :rain, hours, (old mm)[other], mm[other])
      } else {
        identical(mm[other], (old mm)[other])
      }
    }

    echoes = rays.block(batch.at[block])
    add_rates(edit mm[block], found.rain[block], hours, lane => {
      converter.rain_rate(echoes.echo(lane), has(found.flat[block], lane))
    })
  })

  proof masks_count(batch, rays, :rain, found.rain, 64)
  proof masks_count(batch, rays, :dry, found.dry, 64)
  Counts { rain: count(found.rain), dry: count(found.dry) }
}

// Adds the time of the gates that have rain, or hail with a formula.
simd fn time_rain(
  converter: Converter,
  rays: Rays,
  batch: Batch,
  scored: u64,
  found: Found,
  seconds: Seconds,
  edit raining: Times,
) {
  proved require are_within(raining, u32.max_value() - seconds)
  proved require every block in 0..64 { batch.marks(rays, block, :rain, found.rain[block]) }
  proved require every block in 0..64 {
    if has_bit(scored, block) {
      batch.marks(rays, block, :hail, found.hail[block])
    } else {
      batch.is_plain(rays, block)
    }
  }

  claim every block in 0..64 {
    batch.has_timed(converter, rays, block, seconds, (old raining)[block], raining[block])
  }

  icy = if converter.has_hail_formula { scored } else { 0 }
  wet = icy | bitmask_x64(block => found.rain[block] != 0)
  each_block(wet, block => {
    invariant every other in 0..64 {
      if has_bit(wet, other) and other < block {
        batch.has_timed(converter, rays, other, seconds, (old raining)[other], raining[other])
      } else {
        raining[other] == (old raining)[other]
      }
    }

    hail = if (icy >> block) & 1 != 0 { found.hail[block] } else { 0 }
    add_seconds(edit raining[block], found.rain[block] | hail, seconds)
  })
}

inline fn count(gates: Gates) -> Size {
  claim result == gates.sum(mask => mask.count_ones())

  var total: u32 = 0
  for block in 0..64 { total += u32(gates[block].count_ones()) }
  total
}
