// Takes every cell through the windows of the period, given the sweep files.
//
// A sweep is read when the window gains it, and again when the window loses it. So a long window or
// a long period takes no more memory than a short one.
import cores
import ./bias { Bias }
import ./blockage
import ./classes { Class }
import ./inputs { BadInput, Band }
import ./peaks { Peaks }
import ./rates { Converter }
import ./site { Site }
import ./survey { Schedule }
import ./sweep { Rays }
import ./timeline { Slide }
import ./windows { Peak, Sample, Warning, Watch }

// A band of this many cells stays in one core's cache, along with two sweeps' samples of it.
const band_cells = 8192

inline fn sample_of(converter: Converter, correction: Bias, class: Class, rate: F32) -> Sample {
  Sample {
    rate: windows.rate_of(correction.correct(F64(rate)))
      else fail BadInput { message: "a corrected rate is over 10^19 mm an hour" },
    is_observed: converter.observes(class),
    is_lost_hail: class is :hail and not converter.has_hail_formula,
  }
}

// The band's samples in one of the schedule's sweeps, ray by ray. With no sweep, they're unseen.
fn samples_in(
  site: Site,
  schedule: Schedule,
  correction: Bias,
  band: Band,
  which: Size?,
  edit buffer: List<u8>,
) -> List<List<Sample>> {
  (grid, converter) = (schedule.grid, Converter(site.formulas))
  index = which else return List.filled(band.rays, List.filled(grid.gates, Sample {}))
  start = schedule.files[index].read(band, edit buffer)
  rays = Rays(grid.gates, buffer[start..])
  var row = List.filled(grid.gates, Class.unseen), rates = List.filled(grid.gates, F32(0))
  var samples = List<List<Sample>>()
  for number in 0..band.rays {
    ray = rays.ray(u16(number))
    open_gates = blockage.open_gates(site.blocked, grid, band.first_ray + u16(number))
    classes.classify(ray, open_gates, edit row)
    converter.convert(ray, row, edit rates)
    samples.push(List.filled_by(grid.gates, gate => {
      sample_of(converter, correction, row[gate], rates[gate])
    }))
  }

  samples
}

fn slide_ray(
  edit watches: [Watch],
  warning: Warning,
  slide: Slide,
  gained: [Sample],
  lost: [Sample],
) {
  require gained.size == watches.size, lost.size == watches.size

  for gate, edit watch in watches { watch.slide(warning, slide, gained[gate], lost[gate]) }
}

fn peaks_in(
  site: Site,
  schedule: Schedule,
  correction: Bias,
  warning: Warning,
  slides: [Slide],
  band: Band,
) -> List<List<Peak>> {
  var buffer = List<u8>(), gained_from: Size? = none, lost_from: Size? = none
  var gained = samples_in(site, schedule, correction, band, none, edit buffer)
  var lost = samples_in(site, schedule, correction, band, none, edit buffer)
  var watches = List.filled(band.rays, List.filled(schedule.grid.gates, Watch()))
  for slide in slides {
    if slide.gained != gained_from {
      gained = samples_in(site, schedule, correction, band, slide.gained, edit buffer)
    }

    if slide.lost != lost_from {
      lost = samples_in(site, schedule, correction, band, slide.lost, edit buffer)
    }

    (gained_from, lost_from) = (slide.gained, slide.lost)
    for ray, edit row in watches { slide_ray(edit row, warning, slide, gained[ray], lost[ray]) }
  }

  watches.map(row => row.map(watch => watch.peak()))
}

pub fn find_peaks(site: Site, schedule: Schedule, correction: Bias, warning: Warning) -> Peaks {
  require warning.window <= schedule.period.length

  times = schedule.files.map(file => file.time())
  slides = timeline.slides(times, schedule.period, schedule.longest, warning.window)
  bands = inputs.bands(schedule.grid, cores.count(), band_cells)
  all = cores.map(bands, band => peaks_in(site, schedule, correction, warning, slides, band))
  var rays = List<List<Peak>>()
  for more in take all { rays.append(more) }
  Peaks { rays }
}
