// The command line. README.md describes the commands and their files.
import cli
import cores
import io
import system
import time { Timestamp }
import ./checking { Checked }
import ./cloudbursts
import ./districts
import ./given { Given, Sweeps }
import ./grounds
import ./inputs { BadInput }
import ./peaks { LeastKm2 }
import ./rates
import ./site { Site }
import ./survey
import ./tables
import ./timeline { Period }
import ./windows { Threshold, Warning }

// Turns weather radar sweeps into rainfall.
type Command =
  | totals(sweeps: Sweeps, TotalsOptions)  // write each district's rainfall
  | peaks(sweeps: Sweeps, PeaksOptions)    // write where and when heavy rain fell on each district
  | gauges(sweeps: Sweeps, GaugesOptions)  // compare each gauge with the radar
  | classes(sweeps: Sweeps, SiteOption)    // count each sweep's cells by class
  | cells(sweep: cli.File, SiteOption)     // list one sweep's cells, with their classes and rates

data SiteOption {
  site: cli.File,  // the radar's settings, as JSON
}

data TotalsOptions {
  site: cli.File,       // the radar's settings, as JSON
  districts: cli.File,  // their boundaries, as GeoJSON
  gauges: cli.File?,    // their readings for the period, as CSV
  from: Timestamp,      // when the period starts, as in 2027-07-01T08:30:00+05:30
  to: Timestamp,        // when it ends
}

data PeaksOptions {
  site: cli.File,        // the radar's settings, as JSON
  districts: cli.File,   // their boundaries, as GeoJSON
  gauges: cli.File?,     // their readings for the period, as CSV
  from: Timestamp,       // when the period starts, as in 2027-07-01T08:30:00+05:30
  to: Timestamp,         // when it ends
  mm: Threshold,         // the depth of rain to look for
  minutes: Minutes?,     // how long it may take to fall, or else the whole period
  least_km2: LeastKm2?,  // the area it takes to call a district over, or half of it if that's less
}

type Minutes = Int where it >= 1

data GaugesOptions {
  site: cli.File,    // the radar's settings, as JSON
  gauges: cli.File,  // their readings for the period, as CSV
  from: Timestamp,   // when the period starts, as in 2027-07-01T08:30:00+05:30
  to: Timestamp,     // when it ends
}

Command is cli.Cli
GaugesOptions is cli.Cli
TotalsOptions is cli.Cli
PeaksOptions is cli.Cli
SiteOption is cli.Cli

fn period_between(from: Timestamp, to: Timestamp) -> Period {
  ((start, 0), (end, 0)) = (from.to_parts(), to.to_parts())
    else fail BadInput { message: "--from and --to must be in whole seconds" }
  if end <= start { fail BadInput { message: "--to must be after --from" } }
  length = u32.of(end - start) else fail BadInput { message: "a period can't be over 136 years" }
  Period { from: start, length }
}

fn warning_of(mm: Threshold, minutes: Minutes?, period: Period) -> Warning {
  count = minutes else return Warning { mm, window: period.length }
  if count > period.length / 60 {
    fail BadInput { message: "--minutes can't be longer than the period" }
  }

  Warning { mm, window: u32(60 * count) }
}

fn print_summary(checked: Checked, site: Site, sweeps: Sweeps) {
  io.print_error(tables.survey_summary(checked.survey, sweeps.size))
  io.print_error(tables.bias_summary(checked.bias, site.bias))
}

fn print_totals(sweeps: Sweeps, options: TotalsOptions) {
  // The table has each district's own sums, and the correction that the gauges gave.
  claim before tables.district_totals(_, shown, correction) {
    any checking.check(site_used, used, _, grounds_used) returned made {
      identical(correction, made.bias)
        and shown.size == grounds_used.size
        and made.survey.districts.size == shown.size
        and every index, ground in grounds_used {
          identical(
            shown[index],
            districts.rainfall(
              ground.km2,
              made.survey.districts[index],
              used.period,
              site_used.least_observed_percent,
            ),
          )
        }
    }
  }

  period = period_between(options.from, options.to)
  Given { site, schedule, names, grounds: footprints, readings } = given.read(
    options.site, options.districts, options.gauges, sweeps, period, grounds.measure_footprint,
  )
  checked = checking.check(site, schedule, readings, footprints)
  rainfalls = List.filled_by(footprints.size, index => {
    sums = checked.survey.districts[index]
    districts.rainfall(footprints[index].km2, sums, period, site.least_observed_percent)
  })

  io.with_stdout(add => add(tables.district_totals(names, rainfalls, checked.bias)))
  print_summary(checked, site, sweeps)
}

fn print_peaks(sweeps: Sweeps, options: PeaksOptions) {
  // The table has the peaks for the depth, the window and the least area that were asked for, with
  // the correction that the gauges gave for the whole period.
  claim before tables.district_peaks(_, shown, _, _, _) {
    any cloudbursts.district_peaks(_, used, correction, asked, _, least) returned made {
      identical(shown, made)
        and least == options.least_km2
        and asked.mm == options.mm
        and asked.window
          == (if options.minutes is some(count) { 60 * count } else { used.period.length })
        and any checking.check(_, checked_on, _, _) returned gauged {
          identical(correction, gauged.bias) and checked_on.period == used.period
        }
    }
  }

  period = period_between(options.from, options.to)
  warning = warning_of(options.mm, options.minutes, period)
  Given { site, schedule, names, grounds: measured, readings } = given.read(
    options.site, options.districts, options.gauges, sweeps, period, grounds.measure_with_border,
  )
  checked = checking.check(site, schedule, readings, [])
  found =
    cloudbursts.district_peaks(site, schedule, checked.bias, warning, measured, options.least_km2)
  table = tables.district_peaks(names, found, site.radar, schedule.grid, period)
  io.with_stdout(add => add(table))
  print_summary(checked, site, sweeps)
}

fn print_gauges(sweeps: Sweeps, options: GaugesOptions) {
  period = period_between(options.from, options.to)
  site = inputs.read_site(options.site)
  readings = inputs.read_gauges(options.gauges)
  checked = checking.check(site, given.schedule_of(site, sweeps, period), readings, [])
  io.with_stdout(add => add(tables.gauge_checks(readings, checked.comparisons, site.bias)))
  print_summary(checked, site, sweeps)
}

fn print_classes(sweeps: Sweeps, options: SiteOption) {
  site = inputs.read_site(options.site)
  files = inputs.open_sweeps(sweeps)
  counts = cores.map(files, file => survey.count_classes(site, file))
  io.with_stdout(add => add(tables.class_counts(files, counts)))
}

fn print_cells(sweep: cli.File, options: SiteOption) {
  site = inputs.read_site(options.site)
  file = inputs.open_sweep(sweep)
  converter = rates.Converter(site.formulas)
  io.with_stdout(add => {
    add(tables.cell_header)
    survey.each_classified_ray(site, file, (number, ray, classes) => {
      add(tables.cell_rows(converter, file.header.grid, number, ray, classes))
    })
  })
}

fn run(command: Command) {
  match command {
    :totals(sweeps, options) => print_totals(sweeps, options)
    :peaks(sweeps, options) => print_peaks(sweeps, options)
    :gauges(sweeps, options) => print_gauges(sweeps, options)
    :classes(sweeps, options) => print_classes(sweeps, options)
    :cells(sweep, options) => print_cells(sweep, options)
  }
}

fn main() -> u8 {
  command = cli.read<Command>("rainfall", reject_repeats: true) catch e { return cli.report(e) }
  run(command) catch e {
    message = match e {
      BadInput(bad) => bad.message
      io.Error(reason) => "{reason.unquoted()}"
    }

    return io.report(2, "rainfall: {system.unquoted_line(message)}")
  }

  0
}
