// The command line. README.md describes the commands and their files.
import cli
import cores
import io
import system
import ./inputs
import ./rates
import ./survey
import ./tables

// Turns weather radar sweeps into rainfall.
type Command =
  | classes(sweeps: Sweeps, SiteOption)  // count each sweep's cells by class
  | cells(sweep: cli.File, SiteOption)   // list one sweep's cells, with their classes and rates

type Sweeps = List<cli.File> where it.size > 0

data SiteOption {
  site: cli.File,  // the radar's settings, as JSON
}

Command is cli.Cli
SiteOption is cli.Cli

fn print_classes(sweeps: Sweeps, options: SiteOption) {
  site = inputs.read_site(options.site)
  files = sweeps.map(file => inputs.open_sweep(file))
  counts = cores.map(files, file => survey.count_classes(site, file))
  io.with_stdout(add => add(tables.class_counts(files, counts)))
}

fn print_cells(sweep: cli.File, options: SiteOption) {
  site = inputs.read_site(options.site)
  file = inputs.open_sweep(sweep)
  converter = rates.Converter(site.formulas)
  io.with_stdout(add => {
    add(tables.cell_header)
    survey.each_classified_ray(site, file, (number, ray, classes) => {
      add(tables.cell_rows(converter, file.header.grid, number, ray, classes))
    })
  })
}

fn run(command: Command) {
  match command {
    :classes(sweeps, options) => print_classes(sweeps, options)
    :cells(sweep, options) => print_cells(sweep, options)
  }
}

fn main() -> u8 {
  command = cli.read<Command>("rainfall") catch e { return cli.report(e) }
  run(command) catch e {
    message = match e {
      inputs.BadInput(bad) => bad.message
      io.Error(reason) => "{reason.unquoted()}"
    }

    return io.report(2, "rainfall: {system.unquoted_line(message)}")
  }

  0
}
