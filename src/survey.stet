// Runs the vector loops over whole sweep files.
import ./blockage
import ./classes { Class }
import ./counts { Counts }
import ./inputs { SweepFile }
import ./site { Site }
import ./sweep

// Passes on each ray of the sweep in order, with its number and its cells' classes.
pub fn each_classified_ray<E>(
  site: Site,
  file: SweepFile,
  visit: fn(u16, sweep.Ray, [Class]) fails E,
) {
  grid = file.header.grid
  var buffer = List<u8>(), row = List.filled(grid.gates, Class.unseen)
  for band in inputs.bands(grid) {
    file.each_ray(band, edit buffer, (number, ray) => {
      classes.classify(ray, blockage.open_gates(site.blocked, grid, number), edit row)
      visit(number, ray, row)
    })
  }
}

pub fn count_classes(site: Site, file: SweepFile) -> Counts {
  var found = Counts {}
  each_classified_ray(site, file, (_, _, row) => found.add(counts.of_ray(row)))
  if found.total() != file.header.grid.cells() { panic("every cell is counted once") }
  found
}
