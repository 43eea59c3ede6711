// Gathers what `totals` and `peaks` work from, and decides which mistake in it is reported first.
import cli
import cores
import tasks
import ./districts { District }
import ./footprint { GateAreas }
import ./gauges { Gauge }
import ./geo { Place }
import ./grounds { Measured }
import ./inputs { BadInput }
import ./site { Site }
import ./survey { Schedule }
import ./timeline { Period }

// Every district has a name and a ground, in the file's order. G is what the command needs to know
// of a ground.
pub data Given<G> {
  site: Site,
  schedule: Schedule,
  names: List<Text>,
  grounds: List<G>,
  readings: List<Gauge>,
}

pub type Sweeps = List<cli.File> where it.size > 0

pub fn schedule_of(site: Site, sweeps: Sweeps, period: Period) -> Schedule {
  claim if succeeds {
    result.period == period
      and result.longest == site.sweep_holds_seconds
      and result.files.size == sweeps.size
  }

  Schedule(site, inputs.open_sweeps(sweeps), period)
}

// `measure` is one of those in grounds.stet.
pub fn read<G: Owned + Copy>(
  site_file: cli.File,
  districts_file: cli.File,
  gauges_file: cli.File?,
  sweeps: Sweeps,
  period: Period,
  measure: concurrent fn(District, Place, GateAreas) -> Measured<G>,
) -> Given<G> {
  claim if succeeds { result.schedule.period == period }

  site = inputs.read_site(site_file)
  (schedule, early) = schedule_while_measuring(
    site, sweeps, period, districts_file, measure,
  ) catch e {
    // A mistake in one of these is reported before one in a sweep.
    _ = inputs.read_districts(districts_file)
    _ = read_any_gauges(gauges_file)
    fail e
  }

  measured = early else {
    areas = GateAreas(schedule.grid)
    cores.map(
      inputs.read_districts(districts_file),
      district => measure(district, site.radar, areas),
    )
  }

  readings = read_any_gauges(gauges_file)
  var names = List<Text>(), grounds = List<G>()
  names.reserve(measured.size)
  grounds.reserve(measured.size)
  for district in take measured {
    Measured { name, ground } = take district
    grounds.push(ground else fail no_area(name))
    names.push(name)
  }

  Given { site, schedule, names, grounds, readings }
}

fn no_area(name: Str) -> BadInput {
  BadInput { message: "the district {name} has no area that can be measured" }
}

fn read_any_gauges(file: cli.File?) -> List<Gauge> {
  file.map(named => inputs.read_gauges(named)) else []
}

// Measures the districts while the sweeps are being opened, on the guess that the period has the
// first sweep's grid. None are returned if that was wrong, or if their file has to be read whole.
fn schedule_while_measuring<T: Owned + Copy>(
  site: Site,
  sweeps: Sweeps,
  period: Period,
  file: cli.File,
  measure: concurrent fn(District, Place, GateAreas) -> T,
) -> (Schedule, List<T>?) {
  claim if succeeds { result.0.period == period }

  (radar, areas) = (site.radar, GateAreas(inputs.open_sweep(sweeps[0]).header.grid))
  (measured, schedule) = tasks.all(
    () => inputs.map_districts_as_read(file, each => measure(each, radar, areas)) catch _ { none },
    () => {
      _ = tasks.sleep(0s)  // This lets the other cores start first.
      schedule_of(site, sweeps, period)
    },
  )

  is_right = schedule.grid == areas.grid
  (schedule, if is_right { measured } else { none })
}
