// Why counting the bits of each block's masks counts every cell of the band once.
part of accumulation

// How many of a block's first lanes have this class.
spec fn Batch.lanes_of(self, rays: Rays, block: Lane64, class: Class, end: Int) -> Int {
  opaque

  range_list(0, end).count(lane => @class(rays, block, lane) == class)
}

// The same for all the lanes of a batch's first blocks.
spec fn Batch.count(self, rays: Rays, class: Class, end: Int) -> Int {
  require end <= 64

  if end <= 0 {
    0
  } else {
    @count(rays, class, end - 1) + @lanes_of(rays, end - 1, class, 32)
  }
}

// The same for a band's first blocks.
spec fn count_in_blocks(batches: [Batch], rays: Rays, class: Class, end: Int) -> Int {
  require end <= 64 * batches.size

  if end <= 0 { return 0 }
  count_in_blocks(batches, rays, class, end - 1)
    + batches[(end - 1) / 64].lanes_of(rays, (end - 1) % 64, class, 32)
}

// The same for a ray's first gates, apart from those that aren't open.
spec fn count_if_open(rays: Rays, open_gates: Int, ray: Int, class: Class, end: Int) -> Int {
  if end <= 0 { return 0 }
  count_if_open(rays, open_gates, ray, class, end - 1)
    + Int(end - 1 < open_gates and class_in(rays, open_gates, ray, end - 1) == class)
}

proof fn ones_are_lanes(mask: u32) {
  claim mask.count_ones() == range_list(0, 32).count(lane => has_bit(mask, lane))
}

proof fn mask_counts(batch: Batch, rays: Rays, block: Lane64, class: Class, gates: u32) {
  require batch.marks(rays, block, class, gates)
  claim gates.count_ones() == batch.lanes_of(rays, block, class, 32)

  ones_are_lanes(gates)
  count_same(
    range_list(0, 32),
    lane => has_bit(gates, lane),
    lane => batch.class(rays, block, lane) == class,
  )
}

proof fn plain_blocks_add_nothing(batch: Batch, rays: Rays, from: Int, to: Int) {
  require 0 <= from <= to <= 64, every block in from..to { batch.is_plain(rays, block) }
  decreases to - from
  claim batch.count(rays, :hail, to) == batch.count(rays, :hail, from)
  claim batch.count(rays, :clutter, to) == batch.count(rays, :clutter, from)
  claim batch.count(rays, :unseen, to) == batch.count(rays, :unseen, from)

  if from < to {
    plain_blocks_add_nothing(batch, rays, from, to - 1)
    mask_counts(batch, rays, to - 1, :hail, 0)
  }
}

proof fn masks_count(batch: Batch, rays: Rays, class: Class, gates: Gates, end: Int) {
  require 0 <= end <= 64, every block in 0..64 { batch.marks(rays, block, class, gates[block]) }
  decreases end
  claim gates[..end].sum(mask => mask.count_ones()) == batch.count(rays, class, end)

  if end > 0 {
    masks_count(batch, rays, class, gates, end - 1)
    mask_counts(batch, rays, end - 1, class, gates[end - 1])
  }
}

proof fn batch_is_blocks(batches: [Batch], rays: Rays, class: Class, index: Int, end: Int) {
  require 0 <= index < batches.size, 0 <= end <= 64
  decreases end
  claim count_in_blocks(batches, rays, class, 64 * index + end)
    == count_in_blocks(batches, rays, class, 64 * index) + batches[index].count(rays, class, end)

  if end > 0 { batch_is_blocks(batches, rays, class, index, end - 1) }
}

proof fn lanes_are_gates(
  batch: Batch,
  rays: Rays,
  block: Lane64,
  open_gates: Int,
  ray: Int,
  first: Int,
  class: Class,
  end: Int,
) {
  require 0 <= end <= 32, first >= 0, batch.at[block] == 6 * rays.gates * ray + 2 * first
  require every lane in 0..32 {
    has_bit(batch.open[block], lane) == (first + lane < open_gates)
  }

  decreases end
  claim count_if_open(rays, open_gates, ray, class, first + end)
    == count_if_open(rays, open_gates, ray, class, first) + batch.lanes_of(rays, block, class, end)

  if end > 0 {
    lanes_are_gates(batch, rays, block, open_gates, ray, first, class, end - 1)
  }
}

proof fn blocks_are_a_ray(
  batches: [Batch],
  rays: Rays,
  open_gates: [Size],
  class: Class,
  ray: Int,
  end: Int,
) {
  spec per_ray = rays.gates.ceil_div(32)

  require is_layout(batches, rays.gates, open_gates),
    0 <= ray < open_gates.size,
    0 <= end <= per_ray
  decreases end

  claim ray * per_ray + end <= 64 * batches.size
  claim count_in_blocks(batches, rays, class, ray * per_ray + end)
    == count_in_blocks(batches, rays, class, ray * per_ray)
      + count_if_open(rays, open_gates[ray], ray, class, 32 * end)

  if end > 0 {
    blocks_are_a_ray(batches, rays, open_gates, class, ray, end - 1)
    number = ray * per_ray + end - 1
    prove number / per_ray == ray and number % per_ray == end - 1
    lanes_are_gates(
      batches[number / 64],
      rays,
      number % 64,
      open_gates[ray],
      ray,
      32 * (end - 1),
      class,
      32,
    )
  }
}

proof fn closed_gates_are_unseen(rays: Rays, open_gates: Int, ray: Int, class: Class, end: Int) {
  require 0 <= open_gates, 0 <= end
  decreases end
  claim count_if_open(rays, open_gates, ray, class, end)
    == count_if_open(rays, open_gates, ray, class, min(end, open_gates))
  claim range_list(0, end).count(gate => class_in(rays, open_gates, ray, gate) == class)
    == count_if_open(rays, open_gates, ray, class, end)
      + if class is :unseen { max(end - open_gates, 0) } else { 0 }

  if end > 0 {
    closed_gates_are_unseen(rays, open_gates, ray, class, end - 1)
  }
}

proof fn blocks_are_rays(batches: [Batch], rays: Rays, open_gates: [Size], class: Class, end: Int) {
  spec per_ray = rays.gates.ceil_div(32)

  require is_layout(batches, rays.gates, open_gates), 0 <= end <= open_gates.size
  require open_gates.all(open => open <= rays.gates)
  decreases end

  claim end * per_ray <= 64 * batches.size
  claim cells_of(class, rays, open_gates[..end])
    == count_in_blocks(batches, rays, class, end * per_ray)
      + if class is :unseen { open_gates[..end].sum(open => rays.gates - open) } else { 0 }

  if end > 0 {
    blocks_are_rays(batches, rays, open_gates, class, end - 1)
    blocks_are_a_ray(batches, rays, open_gates, class, end - 1, per_ray)
    closed_gates_are_unseen(rays, open_gates[end - 1], end - 1, class, rays.gates)
    closed_gates_are_unseen(rays, open_gates[end - 1], end - 1, class, 32 * per_ray)
  }
}

proof fn padding_adds_nothing(
  batches: [Batch],
  rays: Rays,
  open_gates: [Size],
  class: Class,
  end: Int,
) {
  spec blocks = open_gates.size * rays.gates.ceil_div(32)

  require is_layout(batches, rays.gates, open_gates), blocks <= end <= 64 * batches.size
  decreases end - blocks

  claim count_in_blocks(batches, rays, class, end) == count_in_blocks(batches, rays, class, blocks)

  if end > blocks {
    padding_adds_nothing(batches, rays, open_gates, class, end - 1)
    mask_counts(batches[(end - 1) / 64], rays, (end - 1) % 64, class, 0)
  }
}

proof fn batches_are_the_band(batches: [Batch], rays: Rays, open_gates: [Size], class: Class) {
  require is_layout(batches, rays.gates, open_gates), open_gates.all(open => open <= rays.gates)
  claim cells_of(class, rays, open_gates)
    == count_in_blocks(batches, rays, class, 64 * batches.size)
      + if class is :unseen { open_gates.sum(open => rays.gates - open) } else { 0 }

  blocks_are_rays(batches, rays, open_gates, class, open_gates.size)
  padding_adds_nothing(batches, rays, open_gates, class, 64 * batches.size)
}

// This is why a band's counts total its cells.
proof fn each_cell_has_one_class(rays: Rays, open_gates: [Size]) {
  decreases open_gates.size
  claim cells_of(:rain, rays, open_gates)
      + cells_of(:hail, rays, open_gates)
      + cells_of(:clutter, rays, open_gates)
      + cells_of(:dry, rays, open_gates)
      + cells_of(:unseen, rays, open_gates)
    == open_gates.size * rays.gates

  last = open_gates.size - 1
  if last >= 0 { each_cell_has_one_class(rays, open_gates[..last]) }
}
