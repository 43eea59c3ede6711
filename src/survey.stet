// Runs the vector loops over whole sweep files.
part proofs/survey

import cores
import ./accumulation { BandTotals, CellTotals }
import ./blockage
import ./cell { Cell }
import ./classes { Class }
import ./counts { Counts }
import ./districts { Sums }
import ./footprint { Footprint, GateAreas }
import ./gauges { Above }
import ./inputs { BadInput, Band, SweepFile }
import ./model { Model }
import ./rates { Converter }
import ./site { Site }
import ./sweep { Grid, Ray, Rays }
import ./timeline { Period, Seconds }

// The ray has the file's echoes, and each of its cells has the right class.
spec fn is_classified(
  site: Site,
  grid: Grid,
  contents: [u8],
  number: u16,
  ray: Ray,
  row: [Class],
) -> Bool {
  ray.gates == grid.gates and row.size == grid.gates and every gate, class in row {
    is_open = gate < blockage.open_gates(site.blocked, grid, number)
    ray.echo(gate) == sweep.echo_in_file(contents, grid, number, gate)
      and class == if is_open { classes.class_of(ray.echo(gate)) } else { :unseen }
  }
}

// A claim can't name a callback's calls, so they go through here.
fn pass_on<E>(number: u16, ray: Ray, row: [Class], visit: fn(u16, Ray, [Class]) fails E) {
  visit(number, ray, row)
}

// Passes on each ray of the sweep in order, with its number and its cells' classes.
pub fn each_classified_ray<E>(site: Site, file: SweepFile, visit: fn(u16, Ray, [Class]) fails E) {
  claim if succeeds { pass_on.calls.size == file.header.grid.rays }
  claim before pass_on(number, _, _, _) { number == pass_on.calls.size }
  claim before pass_on(number, ray, row, _) {
    every contents: List<u8> {
      if file.holds(contents) {
        is_classified(site, file.header.grid, contents, number, ray, row)
      }
    }
  }

  grid = file.header.grid
  var buffer = List<u8>(), row = List.filled(grid.gates, Class.unseen)
  bands = inputs.bands(grid)
  for done, band in bands {
    invariant pass_on.calls.size == if done == 0 { 0 } else { bands[done - 1].end() }

    start = file.read(band, edit buffer)
    rays = Rays(grid.gates, buffer[start..])
    for index in 0..band.rays {
      invariant pass_on.calls.size == band.first_ray + index

      (number, ray) = (band.first_ray + u16(index), rays.ray(u16(index)))
      classes.classify(ray, blockage.open_gates(site.blocked, grid, number), edit row)
      pass_on(number, ray, row, visit)
    }
  }
}

pub fn count_classes(site: Site, file: SweepFile) -> Counts {
  var found = Counts {}
  each_classified_ray(site, file, (_, _, row) => found.add(counts.of_ray(row)))
  if found.total() != file.header.grid.cells() { panic("every cell is counted once") }
  found
}

// The sweeps in order of time, and how much of the period each stands for.
pub type Schedule {
  pub readonly period: Period,
  pub readonly longest: Seconds,
  pub readonly grid: Grid,
  pub readonly files: List<SweepFile>,
  pub readonly shares: List<Seconds>,
}
  claim @shares.size == @files.size and @shares.sum() <= @period.length
  claim every index in 1..@files.size { @files[index - 1].header.time < @files[index].header.time }
  claim every index, share in @shares {
    share
      == timeline.share_of(@files.map(file => file.header.time.seconds()), index, @period, @longest)
  }

  claim every index, share in @shares { share == 0 or @files[index].header.grid == @grid }

pub fn Schedule.new(site: Site, take files: List<SweepFile>, period: Period) -> Schedule {
  require not files.is_empty()
  claim if succeeds {
    result.period == period
      and result.longest == site.sweep_holds_seconds
      and is_permutation(result.files, files)
  }

  var grid = files[0].header.grid, in_order = files, first: Size? = none
  in_order.sort_by(file => file.time())
  times = in_order.map(file => file.time())

  // allow(slow-guard): the order is tested once in a run.
  shares = timeline.shares(times, period, site.sweep_holds_seconds)
  for index, file in in_order {
    invariant every done in 0..index {
      shares[done] == 0 or (first is not none and in_order[done].header.grid == grid)
    }

    if index > 0 and times[index - 1] == times[index] {
      fail BadInput { message: "{in_order[index - 1].name()} and {file.name()} have the same time" }
    }

    if shares[index] == 0 { continue }
    if first is some(other) and file.header.grid != grid {
      fail BadInput {
        message: "{in_order[other].name()} and {file.name()} have different rays or gates",
      }
    }

    (first, grid) = (first else index, file.header.grid)
  }

  Schedule { period, longest: site.sweep_holds_seconds, grid, files: in_order, shares }
}

// The period's time that no sweep covers.
pub fn Schedule.outage(self) -> Seconds {
  claim result == @period.length - @shares.sum()

  @period.length - u32(@shares.sum())
}

// The model is of this site and schedule, and has what every read of the files has found so far.
pub spec fn Schedule.fits(self, site: Site, model: Model) -> Bool {
  model.blocked == site.blocked
    and identical(model.converter, Converter(site.formulas))
    and model.grid == @grid
    and model.shares == @shares
    and model.sweeps.size == @files.size
    and every index, file in @files { file.holds(model.sweeps[index]) }
}

// Takes one band through every sweep, so its totals never leave the cache. Each cell's sum is in
// order of time, and so is the same on any number of cores.
fn add_up_band(site: Site, schedule: Schedule, band: Band) -> BandTotals {
  require band.first_ray + band.rays <= schedule.grid.rays
  claim never uses files except [files.read]
  claim every model: Model {
    if succeeds and schedule.fits(site, model) {
      has_totals(result, model, band, model.shares.size)
    }
  }

  grid = schedule.grid
  converter = Converter(site.formulas)
  open_gates = List.filled_by(band.rays, index => {
    blockage.open_gates(site.blocked, grid, band.first_ray + u16(index))
  })

  var totals = BandTotals(grid.gates, open_gates), buffer = List<u8>()
  for index, seconds in schedule.shares {
    invariant every model: Model {
      if schedule.fits(site, model) { has_totals(totals, model, band, index) }
    }

    if seconds == 0 { continue }
    start = schedule.files[index].read(band, edit buffer)
    rays = Rays(grid.gates, buffer[start..])
    prove every model: Model {
      if schedule.fits(site, model) { is_band_of(model, index, band, rays) }
    }

    prove every model: Model {
      if schedule.fits(site, model) { is_counted(model, index, band, rays, totals.open_gates) }
    } by {
      if schedule.fits(site, model) { band_is_counted(model, index, band, rays, totals.open_gates) }
    }

    totals.add(converter, rays, seconds)
    prove every model: Model {
      if schedule.fits(site, model) { has_totals(totals, model, band, index + 1) }
    }
  }

  totals
}

// `sweeps` and `counts` cover the sweeps that had a share of the period. `cells` and `districts`
// have an item for each that was asked about.
pub data Survey { sweeps: Size, counts: Counts, cells: List<Above?>, districts: List<Sums> }

// All that's kept of a band's totals. Each item comes with its place in the survey's list. A
// district has one for each ray, so that its sum doesn't depend on how the cores shared out the
// rays.
data Findings { counts: Counts, cells: List<(Size, CellTotals)>, districts: List<(Size, Sums)> }

// Returns the totals of those cells that are in the band.
fn cells_in(totals: BandTotals, band: Band, cells: [Cell?]) -> List<(Size, CellTotals)> {
  claim every model: Model {
    if has_totals(totals, model, band, model.shares.size) {
      lists_cells(result, model, band, cells)
    }
  }

  (from, to) = (Int(band.first_ray), band.first_ray + band.rays)
  var found = List<(Size, CellTotals)>()
  for index, wanted in cells {
    if wanted is some(cell) and from <= cell.ray < to {
      found.push((index, totals.cell(cell.ray - from, cell.gate)))
    }
  }

  found
}

// A district's sums in one of the band's rays.
inline fn sums_in(
  totals: BandTotals,
  band: Band,
  ground: Footprint,
  areas: GateAreas,
  ray: Int,
) -> Sums {
  require band.first_ray <= ray < band.first_ray + band.rays
  claim every model: Model {
    if has_totals(totals, model, band, model.shares.size) {
      identical(result, model.sums_of(ground, areas, ground.runs.filter(run => run.ray == ray)))
    }
  }

  runs = ground.runs_in(ray)
  var sums = Sums {}
  for index, run in runs {
    // The sums are the model's for the runs so far, and then for this one's gates so far.
    invariant every model: Model {
      if has_totals(totals, model, band, model.shares.size) {
        identical(sums, model.sums_of(ground, areas, runs[..index]))
      }
    }

    spec before = sums
    for gate in Int(run.from)..run.to {
      invariant every model: Model {
        if has_totals(totals, model, band, model.shares.size) {
          identical(sums, model.with_run(before, ground, areas, run, gate))
        }
      }

      sums.add_cell(totals.cell(ray - band.first_ray, gate), ground.km2_in(areas, run, gate))
    }
  }

  sums
}

// Lists one district's sums in each of the band's rays, as number `index`.
fn add_district(
  edit found: List<(Size, Sums)>,
  index: Size,
  totals: BandTotals,
  band: Band,
  ground: Footprint,
  areas: GateAreas,
) {
  claim every other: Size, start: Sums {
    other == index or identical(with_all(start, found, other), with_all(start, old found, other))
  }

  claim every model: Model, start: Sums {
    if has_totals(totals, model, band, model.shares.size)
        and identical(
          with_all(start, old found, index),
          model.sums(ground, areas, band.first_ray),
        ) {
      identical(with_all(start, found, index), model.sums(ground, areas, band.end()))
    }
  }

  (first, end) = ground.rays()
  from = first.clamp(band.first_ray, band.first_ray + band.rays)
  to = end.clamp(from, band.first_ray + band.rays)
  prove every model: Model {
    identical(model.sums(ground, areas, from), model.sums(ground, areas, band.first_ray))
      and identical(model.sums(ground, areas, band.end()), model.sums(ground, areas, to))
  } by {
    empty_rays_add_nothing(model, ground, areas, band.first_ray, from)
    empty_rays_add_nothing(model, ground, areas, to, band.end())
  }

  for ray in from..to {
    invariant every model: Model, start: Sums {
      if has_totals(totals, model, band, model.shares.size)
          and identical(with_all(start, old found, index), model.sums(ground, areas, from)) {
        identical(with_all(start, found, index), model.sums(ground, areas, ray))
      }
    }

    sums = sums_in(totals, band, ground, areas, ray)
    if sums != Sums {} { found.push((index, sums)) }
  }
}

fn districts_in(
  totals: BandTotals,
  band: Band,
  footprints: [Footprint],
  areas: GateAreas,
) -> List<(Size, Sums)> {
  claim every model: Model {
    if has_totals(totals, model, band, model.shares.size) {
      lists_sums(result, model, band, footprints, areas)
    }
  }

  var found = List<(Size, Sums)>()
  for index, ground in footprints {
    invariant every later: Size, start: Sums {
      later < index or identical(with_all(start, found, later), start)
    }

    invariant every model: Model {
      if has_totals(totals, model, band, model.shares.size) {
        lists_sums(found, model, band, footprints[..index], areas)
      }
    }

    add_district(edit found, index, totals, band, ground, areas)
  }

  found
}

fn findings_in(
  site: Site,
  schedule: Schedule,
  band: Band,
  cells: [Cell?],
  footprints: [Footprint],
  areas: GateAreas,
) -> Findings {
  claim every model: Model {
    if succeeds and schedule.fits(site, model) {
      result.are_of(model, band, cells, footprints, areas)
    }
  }

  totals = add_up_band(site, schedule, band)
  Findings {
    counts: totals.counts,
    cells: cells_in(totals, band, cells),
    districts: districts_in(totals, band, footprints, areas),
  }
}

// `cells` are those that were asked about.
fn Survey.add(edit self, findings: Findings, cells: [Cell?]) {
  claim @sweeps == old @sweeps and @cells.size == old @cells.size
  claim every class: Class {
    @counts.of(class) == (old @counts).of(class) + findings.counts.of(class)
  }

  claim every index in 0..@cells.size {
    has_taken(findings.cells, index, (old @cells)[index]?.totals, @cells[index]?.totals)
  }

  claim if (old self).has_cells_in_place(cells) { @has_cells_in_place(cells) }
  claim @districts.size == old @districts.size and every index, sums in @districts {
    identical(sums, with_all((old @districts)[index], findings.districts, index))
  }

  @counts.add(findings.counts)
  for (index, totals) in findings.cells {
    cell = cells[index] else panic("only a cell that was asked about has totals")
    @cells[index] = Above { cell, totals }
  }

  for (index, more) in findings.districts { @districts[index].add(more) }
}

// Each cell that the survey has is the one that was asked about in that place.
pub spec fn Survey.has_cells_in_place(self, cells: [Cell?]) -> Bool {
  @cells.size == cells.size and every index, item in @cells {
    if item is some(above) { cells[index] == above.cell }
  }
}

// The survey has what the model finds in the grid's first `rays`, over all the sweeps.
pub spec fn Survey.agrees_with(
  self,
  model: Model,
  cells: [Cell?],
  footprints: [Footprint],
  rays: Int,
) -> Bool {
  end = model.shares.size
  @cells.size == cells.size
    and @districts.size == footprints.size
    and (every index, ground in footprints {
      identical(@districts[index], model.sums(ground, GateAreas(model.grid), rays))
    })
    and (every class: Class { @counts.of(class) == model.count(class, rays, end) })
    and every index, wanted in cells {
      if wanted is some(cell) and cell.ray < rays {
        @cells[index] is some(found) and model.totals(cell.ray, cell.gate, end).are(found.totals)
      } else {
        @cells[index] is none
      }
    }
}

// Each core holds the totals of one band at a time, and only their findings are kept.
pub fn add_up(site: Site, schedule: Schedule, cells: [Cell?], footprints: [Footprint]) -> Survey {
  claim never uses files except [files.read]
  claim if succeeds {
    result.cells.size == cells.size and result.districts.size == footprints.size
  }

  claim if succeeds { result.has_cells_in_place(cells) }
  claim every model: Model {
    if succeeds and schedule.fits(site, model) {
      result.agrees_with(model, cells, footprints, schedule.grid.rays)
    }
  }

  claim if succeeds {
    result.sweeps == schedule.shares.count(seconds => seconds > 0)
  }

  areas = GateAreas(schedule.grid)
  bands = inputs.bands(schedule.grid, cores.count())
  all = cores.map(bands, band => findings_in(site, schedule, band, cells, footprints, areas))
  prove every model: Model {
    if schedule.fits(site, model) {
      every index, band in bands { all[index].are_of(model, band, cells, footprints, areas) }
    }
  }

  var found = Survey {
    sweeps: schedule.shares.count(seconds => seconds > 0),
    counts: Counts {},
    cells: List.filled(cells.size, none),
    districts: List.filled(footprints.size, Sums {}),
  }

  spec var rays = 0
  for index, findings in all {
    invariant rays == if index == 0 { 0 } else { bands[index - 1].end() }
    invariant found.has_cells_in_place(cells)
    invariant every model: Model {
      if schedule.fits(site, model) { found.agrees_with(model, cells, footprints, rays) }
    }

    found.add(findings, cells)
    spec rays = bands[index].end()
  }

  if found.counts.total() != found.sweeps * schedule.grid.cells() {
    panic("every cell is counted once")
  }

  found
}
