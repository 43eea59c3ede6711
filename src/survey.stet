// Runs the vector loops over whole sweep files.
import cores
import ./accumulation { BandTotals, CellTotals, Totals }
import ./blockage
import ./classes { Class }
import ./counts { Counts }
import ./inputs { BadInput, Band, SweepFile }
import ./rates { Converter }
import ./site { Site }
import ./sweep { Grid }
import ./timeline { Period, Seconds }

// Passes on each ray of the sweep in order, with its number and its cells' classes.
pub fn each_classified_ray<E>(
  site: Site,
  file: SweepFile,
  visit: fn(u16, sweep.Ray, [Class]) fails E,
) {
  grid = file.header.grid
  var buffer = List<u8>(), row = List.filled(grid.gates, Class.unseen)
  for band in inputs.bands(grid) {
    file.read(band, edit buffer, rays => {
      for index in 0..band.rays {
        (number, ray) = (band.first_ray + u16(index), rays.ray(u16(index)))
        classes.classify(ray, blockage.open_gates(site.blocked, grid, number), edit row)
        visit(number, ray, row)
      }
    })
  }
}

pub fn count_classes(site: Site, file: SweepFile) -> Counts {
  var found = Counts {}
  each_classified_ray(site, file, (_, _, row) => found.add(counts.of_ray(row)))
  if found.total() != file.header.grid.cells() { panic("every cell is counted once") }
  found
}

// A sweep, and how much of the period it stands for.
data Turn { file: SweepFile, seconds: Seconds }

// Puts the sweeps in order, and leaves out those that have no share of the period.
fn turns_of(site: Site, files: [SweepFile], period: Period) -> List<Turn> {
  in_order = files.sorted_by(file => file.header.time)
  times = in_order.map(file => file.header.time.seconds())
  var turns = List<Turn>()

  // allow(slow-guard): the order is tested once in a run.
  for index, seconds in timeline.shares(times, period, site.sweep_holds_seconds) {
    file = in_order[index]
    if index > 0 and times[index - 1] == times[index] {
      fail BadInput { message: "{in_order[index - 1].name()} and {file.name()} have the same time" }
    }

    if seconds == 0 { continue }
    if turns.first() is some(first) and first.file.header.grid != file.header.grid {
      fail BadInput {
        message: "{first.file.name()} and {file.name()} have different rays or gates",
      }
    }

    turns.push(Turn { file, seconds })
  }

  turns
}

// Takes one band through every sweep, so its totals never leave the cache. Each cell's sum is in
// order of time, and so is the same on any number of cores.
fn add_up_band(site: Site, turns: [Turn], grid: Grid, band: Band) -> BandTotals {
  converter = Converter(site.formulas)
  open_gates = List.filled_by(band.rays, index => {
    blockage.open_gates(site.blocked, grid, band.first_ray + u16(index))
  })

  var totals = BandTotals(grid.gates, open_gates), buffer = List<u8>()
  for turn in turns {
    turn.file.read(band, edit buffer, rays => totals.add(converter, rays, turn.seconds))
  }

  totals
}

// `sweeps` and `counts` cover the sweeps that had a share of the period.
pub data Survey { totals: Totals, sweeps: Size, counts: Counts }

pub fn add_up(site: Site, files: [SweepFile], period: Period) -> Survey {
  require not files.is_empty()

  turns = turns_of(site, files, period)
  grid = (turns.first()?.file else files[0]).header.grid
  bands = inputs.bands(grid)
  var rays = List<List<CellTotals>>(), found = Counts {}
  for index, totals in cores.map(bands, band => add_up_band(site, turns, grid, band)) {
    found.add(totals.counts)
    for ray in 0..bands[index].rays {
      rays.push(List.filled_by(grid.gates, gate => totals.cell(ray, gate)))
    }
  }

  if found.total() != turns.size * grid.cells() { panic("every cell is counted once") }
  Survey { totals: Totals { grid, period, rays }, sweeps: turns.size, counts: found }
}
