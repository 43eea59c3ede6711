// Why the bands of survey.stet add up to the model's whole grid.
part of survey

// The rays are the band's, from one of the model's sweeps.
spec fn is_band_of(model: Model, index: Int, band: Band, rays: Rays) -> Bool {
  rays.gates == model.grid.gates and every ray in 0..band.rays, gate in 0..rays.gates {
    rays.echo(ray, gate) == model.echo(index, band.first_ray + ray, gate)
  }
}

spec fn are_open_gates(model: Model, band: Band, open_gates: [Size]) -> Bool {
  open_gates.size == band.rays
    and every ray, open in open_gates { open == model.open_gates(band.first_ray + ray) }
}

// The band's totals are the model's, over the sweeps before `end`.
spec fn has_totals(totals: BandTotals, model: Model, band: Band, end: Int) -> Bool {
  totals.gates == model.grid.gates
    and are_open_gates(model, band, totals.open_gates)
    and (every ray in 0..band.rays, gate in 0..totals.gates {
      model.totals(band.first_ray + ray, gate, end).are(totals.cell(ray, gate))
    })
    and every class: Class {
      totals.counts.of(class)
        == model.count(class, band.end(), end) - model.count(class, band.first_ray, end)
    }
}

proof fn band_counts(
  model: Model,
  index: Int,
  band: Band,
  rays: Rays,
  open_gates: [Size],
  class: Class,
  end: Int,
) {
  require is_band_of(model, index, band, rays), are_open_gates(model, band, open_gates)
  require 0 <= end <= band.rays
  decreases end
  claim accumulation.cells_of(class, rays, open_gates[..end])
    == model.count_in(index, class, band.first_ray + end)
      - model.count_in(index, class, band.first_ray)

  if end > 0 {
    band_counts(model, index, band, rays, open_gates, class, end - 1)
    count_same(
      range_list(0, rays.gates),
      gate => accumulation.class_in(rays, open_gates[end - 1], end - 1, gate) == class,
      gate => model.class(index, band.first_ray + end - 1, gate) == class,
    )
  }
}

// What `BandTotals.add` finds in the rays is what the model does in the sweep.
spec fn is_counted(model: Model, index: Int, band: Band, rays: Rays, open_gates: [Size]) -> Bool {
  (every class: Class {
    accumulation.cells_of(class, rays, open_gates)
      == model.count_in(index, class, band.end()) - model.count_in(index, class, band.first_ray)
  })
    and every ray, open in open_gates {
      every gate in 0..rays.gates {
        accumulation.class_in(rays, open, ray, gate)
          == model.class(index, band.first_ray + ray, gate)
      }
    }
}

proof fn band_is_counted(model: Model, index: Int, band: Band, rays: Rays, open_gates: [Size]) {
  require is_band_of(model, index, band, rays), are_open_gates(model, band, open_gates)
  claim is_counted(model, index, band, rays, open_gates)

  prove every class: Class {
    accumulation.cells_of(class, rays, open_gates)
      == model.count_in(index, class, band.end()) - model.count_in(index, class, band.first_ray)
  } by {
    band_counts(model, index, band, rays, open_gates, class, band.rays)
  }
}

// The list has the model's totals for each of the cells that are in the band, and nothing else.
spec fn lists_cells(found: [(Size, CellTotals)], model: Model, band: Band, cells: [Cell?]) -> Bool {
  (every item in found {
    cells.get(item.0) is some(some(cell))
      and band.first_ray <= cell.ray < band.end()
      and model.totals(cell.ray, cell.gate, model.shares.size).are(item.1)
  })
    and every index, wanted in cells {
      if wanted is some(cell) and band.first_ray <= cell.ray < band.end() {
        any item in found { item.0 == index }
      }
    }
}

spec fn Findings.are_of(
  self,
  model: Model,
  band: Band,
  cells: [Cell?],
  footprints: [Footprint],
  areas: GateAreas,
) -> Bool {
  end = model.shares.size
  lists_cells(@cells, model, band, cells)
    and lists_sums(@districts, model, band, footprints, areas)
    and every class: Class {
      @counts.of(class)
        == model.count(class, band.end(), end) - model.count(class, band.first_ray, end)
    }
}

// A cell of the survey has taken its totals from the list, if they're there.
spec fn has_taken(
  found: [(Size, CellTotals)],
  index: Int,
  was: CellTotals?,
  now: CellTotals?,
) -> Bool {
  (identical(now, was) and every item in found { item.0 != index })
    or (now is some(totals) and any item in found { item.0 == index and identical(item.1, totals) })
}

// Adds the list's items for one district, in order.
spec fn with_all(start: Sums, found: [(Size, Sums)], index: Int) -> Sums {
  (owner, more) = found.last() else return start
  was = with_all(start, found[..found.size - 1], index)
  if owner == index { was.plus(more) } else { was }
}

// The list takes each district's sums from the band's first ray to its end.
spec fn lists_sums(
  found: [(Size, Sums)],
  model: Model,
  band: Band,
  footprints: [Footprint],
  areas: GateAreas,
) -> Bool {
  every index, ground in footprints {
    identical(
      with_all(model.sums(ground, areas, band.first_ray), found, index),
      model.sums(ground, areas, band.end()),
    )
  }
}

proof fn empty_rays_add_nothing(
  model: Model,
  ground: Footprint,
  areas: GateAreas,
  from: Int,
  to: Int,
) {
  require 0 <= from <= to, every run in ground.runs { run.ray < from or run.ray >= to }
  decreases to - from
  claim identical(model.sums(ground, areas, to), model.sums(ground, areas, from))

  if from < to { empty_rays_add_nothing(model, ground, areas, from, to - 1) }
}
