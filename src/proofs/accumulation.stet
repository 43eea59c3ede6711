// What the loops of accumulation.stet say about a block, and how blocks stand for rays and gates.
part of accumulation

spec fn Batch.echo(self, rays: Rays, block: Lane64, lane: Int) -> Echo {
  sweep.echo_at(rays.bytes, rays.gates, @at[block] + 2 * lane)
}

// A gate that isn't open has no class here, since the loops leave it alone.
spec fn Batch.class(self, rays: Rays, block: Lane64, lane: Int) -> Class? {
  opaque

  if has_bit(@open[block], lane) { classes.class_of(@echo(rays, block, lane)) } else { none }
}

// The mask has just the block's gates of this class.
spec fn Batch.marks(self, rays: Rays, block: Lane64, class: Class, gates: u32) -> Bool {
  every lane in 0..32 { has_bit(gates, lane) == (@class(rays, block, lane) == class) }
}

spec fn Batch.marks_flat(
  self,
  converter: Converter,
  rays: Rays,
  block: Lane64,
  gates: u32,
) -> Bool {
  every lane in 0..32 {
    if has_bit(@open[block], lane) {
      has_bit(gates, lane) == converter.is_flat(@echo(rays, block, lane))
    }
  }
}

// Each open gate of the block is dry or has rain.
spec fn Batch.is_plain(self, rays: Rays, block: Lane64) -> Bool {
  every lane in 0..32 { @class(rays, block, lane) is none | some(:dry) | some(:rain) }
}

// What `sift` finds before it leaves out the gates that aren't open.
spec fn Batch.is_sifted(
  self,
  converter: Converter,
  rays: Rays,
  block: Lane64,
  dry: u32,
  rain: u32,
  flat: u32,
) -> Bool {
  every lane in 0..32 {
    echo = @echo(rays, block, lane)
    has_bit(dry, lane) == classes.is_dry(echo)
      and has_bit(rain, lane) == classes.is_plain_rain(echo)
      and has_bit(flat, lane) == converter.is_flat(echo)
  }
}

proof fn sifted_open_gates(
  converter: Converter,
  rays: Rays,
  batch: Batch,
  block: Lane64,
  dry: u32,
  rain: u32,
  flat: u32,
) {
  spec open = batch.open[block]

  require open == 0 or batch.is_sifted(converter, rays, block, dry, rain, flat)

  claim batch.marks(rays, block, :dry, dry & open)
  claim batch.marks_flat(converter, rays, block, flat)
  claim if (dry & open) | (rain & open) == open {
    batch.is_plain(rays, block) and batch.marks(rays, block, :rain, rain & open)
  }
}

// The block's missed time has grown by a sweep's.
spec fn Batch.has_missed(
  self,
  converter: Converter,
  rays: Rays,
  block: Lane64,
  seconds: Seconds,
  was: Missed,
  now: Missed,
) -> Bool {
  every lane in 0..32 {
    class = @class(rays, block, lane)
    is_aside = is_set_aside(class else :unseen, converter)
    now.set_aside[lane] == was.set_aside[lane] + (if is_aside { seconds } else { 0 })
      and now.unmeasured[lane]
        == was.unmeasured[lane] + (if class == :unseen { seconds } else { 0 })
      and has_bit(now.hail, lane)
        == (has_bit(was.hail, lane) or is_lost_hail(class else :unseen, converter))
  }
}

// The block's time of rain has grown by a sweep's.
spec fn Batch.has_timed(
  self,
  converter: Converter,
  rays: Rays,
  block: Lane64,
  seconds: Seconds,
  was: [Seconds; 32],
  now: [Seconds; 32],
) -> Bool {
  every lane in 0..32 {
    class = @class(rays, block, lane) else :unseen
    now[lane] == was[lane] + if is_raining(class, converter) { seconds } else { 0 }
  }
}

spec fn are_within(times: Times, elapsed: Int) -> Bool {
  every block in 0..64, lane in 0..32 { times[block][lane] <= elapsed }
}

// The block's depths have grown by what a sweep has of one class.
spec fn Batch.has_added_class(
  self,
  converter: Converter,
  rays: Rays,
  block: Lane64,
  class: Class,
  hours: F64,
  was: [F64; 32],
  now: [F64; 32],
) -> Bool {
  every lane in 0..32 {
    if @class(rays, block, lane) == class {
      identical(
        now[lane],
        F64(converter.rate(class, @echo(rays, block, lane))).mul_add(hours, was[lane]),
      )
    } else {
      identical(now[lane], was[lane])
    }
  }
}

// The block's depths have grown by all that a sweep has.
spec fn Batch.has_added(
  self,
  converter: Converter,
  rays: Rays,
  block: Lane64,
  seconds: Seconds,
  was: [F64; 32],
  now: [F64; 32],
) -> Bool {
  every lane in 0..32 {
    class = @class(rays, block, lane) else :unseen
    identical(now[lane], mm_after(was[lane], converter, class, @echo(rays, block, lane), seconds))
  }
}

// No gate has missed more time than it was open for.
spec fn Batch.bounds(self, missed: [Missed; 64], elapsed: Int) -> Bool {
  every block in 0..64, lane in 0..32 {
    missed[block].set_aside[lane] + missed[block].unmeasured[lane]
      <= if has_bit(@open[block], lane) { elapsed } else { 0 }
  }
}

// Block `number` of the band is in its place, and has the gates that the beam reaches.
spec fn is_laid_out(batches: [Batch], gates: GateCount, open_gates: [Size], number: Int) -> Bool {
  per_ray = gates.ceil_div(32)
  (ray, first) = (number / per_ray, number % per_ray * 32)
  0 <= number < 64 * batches.size
    and if ray < open_gates.size {
      batches[number / 64].at[number % 64] == 6 * gates * ray + 2 * first and every lane in 0..32 {
        has_bit(batches[number / 64].open[number % 64], lane) == (first + lane < open_gates[ray])
      }
    } else {
      batches[number / 64].open[number % 64] == 0
    }
}

spec fn Batch.is_padded(self) -> Bool {
  every block in @blocks..64 { @open[block] == 0 }
}

spec fn is_layout(batches: [Batch], gates: GateCount, open_gates: [Size]) -> Bool {
  batches.size == (open_gates.size * gates.ceil_div(32)).ceil_div(64)
    and (every batch in batches { batch.is_padded() })
    and every number in 0..64 * batches.size { is_laid_out(batches, gates, open_gates, number) }
}

// Where a cell is kept.
proof fn place_of(batches: [Batch], gates: GateCount, open_gates: [Size], ray: Int, gate: Int) {
  spec number = ray * gates.ceil_div(32) + gate / 32

  require is_layout(batches, gates, open_gates), 0 <= ray < open_gates.size, 0 <= gate < gates

  claim 0 <= number < 64 * batches.size
  claim batches[number / 64].at[number % 64] + 2 * (gate % 32) == 6 * gates * ray + 2 * gate
  claim has_bit(batches[number / 64].open[number % 64], gate % 32) == (gate < open_gates[ray])
}

// The loops find a cell's own echo and class where the cell is kept.
proof fn echo_in_place(batches: [Batch], rays: Rays, open_gates: [Size], ray: Int, gate: Int) {
  spec number = ray * rays.gates.ceil_div(32) + gate / 32

  require is_layout(batches, rays.gates, open_gates)
  require 0 <= ray < open_gates.size, 0 <= gate < rays.gates

  claim 0 <= number < 64 * batches.size
  claim batches[number / 64].echo(rays, number % 64, gate % 32) == rays.echo(ray, gate)
  claim (batches[number / 64].class(rays, number % 64, gate % 32) else :unseen)
    == class_in(rays, open_gates[ray], ray, gate)

  place_of(batches, rays.gates, open_gates, ray, gate)
}
