// Takes every cell through the windows of the period, given the sweep files.
//
// A sweep is read when the window gains it, and again when the window loses it. So a long window or
// a long period takes no more memory than a short one.
part proofs/watching

import cores
import ./bias { Bias }
import ./blockage
import ./classes { Class }
import ./history
import ./inputs { BadInput, Band }
import ./model { Model }
import ./peaks { Peaks }
import ./rates { Converter }
import ./site { Site }
import ./survey { Schedule }
import ./sweep { Ray, Rays }
import ./timeline { Slide }
import ./windows { Peak, Sample, Warning, Watch }

// A band of this many cells stays in one core's cache, along with two sweeps' samples of it.
const band_cells = 8192

// The beam reaches only the first `open_gates` of the ray.
fn samples_of(converter: Converter, correction: Bias, ray: Ray, open_gates: Size) -> List<Sample> {
  require open_gates <= ray.gates
  claim if succeeds {
    result.size == ray.gates and every gate, sample in result {
      class = if gate < open_gates { classes.class_of(ray.echo(gate)) } else { Class.unseen }
      sample == history.sample_of(converter, correction, class, ray.echo(gate))
    }
  }

  var row = List.filled(ray.gates, Class.unseen), rates = List.filled(ray.gates, F32(0))
  classes.classify(ray, open_gates, edit row)
  converter.convert(ray, row, edit rates)
  List.filled_by(ray.gates, gate => Sample {
    rate: windows.rate_of(correction.correct(F64(rates[gate])))
      else fail BadInput { message: "a corrected rate is over 10^19 mm an hour" },
    is_observed: converter.observes(row[gate]),
    is_lost_hail: row[gate] is :hail and not converter.has_hail_formula,
  })
}

// The band's samples in one of the schedule's sweeps, ray by ray. With no sweep, they're unseen.
fn samples_in(
  site: Site,
  schedule: Schedule,
  correction: Bias,
  band: Band,
  which: Size?,
  edit buffer: List<u8>,
) -> List<List<Sample>> {
  proved require band.end() <= schedule.grid.rays, has_grid(schedule, which)
  claim never uses files except [files.read]
  claim if succeeds { has_shape(result, band, schedule.grid) }
  claim every model: Model {
    if succeeds and schedule.fits(site, model) {
      are_samples(result, model, correction, band, which)
    }
  }

  (grid, converter) = (schedule.grid, Converter(site.formulas))
  index = which else return List.filled(band.rays, List.filled(grid.gates, Sample {}))
  start = schedule.files[index].read(band, edit buffer)
  rays = Rays(grid.gates, buffer[start..])
  var samples = List<List<Sample>>()
  for number in 0..band.rays {
    invariant samples.size == number and every done in samples { done.size == grid.gates }
    invariant every model: Model {
      if schedule.fits(site, model) { are_samples(samples, model, correction, band, which) }
    }

    ray = rays.ray(u16(number))
    open_gates = blockage.open_gates(site.blocked, grid, band.first_ray + u16(number))
    row = samples_of(converter, correction, ray, open_gates)
    prove every model: Model {
      if schedule.fits(site, model) { open_gates == model.open_gates(band.first_ray + number) }
    }

    prove every model: Model {
      if schedule.fits(site, model) {
        every gate in 0..grid.gates {
          ray.echo(gate) == model.echo(index, band.first_ray + number, gate)
        }
      }
    }

    prove every model: Model {
      if schedule.fits(site, model) {
        every gate, sample in row {
          sample == history.sample_in(model, correction, index, band.first_ray + number, gate)
        }
      }
    }

    samples.push(row)
  }

  samples
}

fn slide_ray(
  edit watches: [Watch],
  warning: Warning,
  slide: Slide,
  gained: [Sample],
  lost: [Sample],
) {
  require gained.size == watches.size, lost.size == watches.size
  claim every gate, watch in watches {
    every seconds: List<Sample> {
      if (old watches)[gate].has_followed(seconds, warning, slide.from)
          and warning.slides_over(seconds, slide, gained[gate], lost[gate]) {
        watch.has_followed(seconds, warning, slide.to)
      }
    }
  }

  for gate, edit watch in watches { watch.slide(warning, slide, gained[gate], lost[gate]) }
}

fn slide_band(
  edit watches: [List<Watch>],
  warning: Warning,
  slide: Slide,
  gained: [List<Sample>],
  lost: [List<Sample>],
) {
  claim every ray, row in watches {
    row.size == (old watches)[ray].size and every gate, watch in row {
      every seconds: List<Sample> {
        if (old watches)[ray][gate].has_followed(seconds, warning, slide.from)
            and warning.slides_over(seconds, slide, gained[ray][gate], lost[ray][gate]) {
          watch.has_followed(seconds, warning, slide.to)
        }
      }
    }
  }

  for ray, edit row in watches { slide_ray(edit row, warning, slide, gained[ray], lost[ray]) }
}

fn peaks_in(
  site: Site,
  schedule: Schedule,
  correction: Bias,
  warning: Warning,
  slides: [Slide],
  band: Band,
) -> List<List<Peak>> {
  proved require band.end() <= schedule.grid.rays, are_slides_of(schedule, warning, slides)
  claim never uses files except [files.read]
  claim if succeeds { has_shape(result, band, schedule.grid) }
  claim every model: Model {
    if succeeds and schedule.fits(site, model) {
      are_peaks(result, model, schedule, correction, warning, band.first_ray)
    }
  }

  var buffer = List<u8>(), gained_from: Size? = none, lost_from: Size? = none
  var gained = samples_in(site, schedule, correction, band, none, edit buffer)
  var lost = samples_in(site, schedule, correction, band, none, edit buffer)
  var watches = List.filled(band.rays, List.filled(schedule.grid.gates, Watch()))
  for done, slide in slides {
    invariant has_shape(gained, band, schedule.grid) and has_shape(lost, band, schedule.grid)
    invariant has_shape(watches, band, schedule.grid)
    invariant every model: Model {
      if schedule.fits(site, model) {
        are_samples(gained, model, correction, band, gained_from)
          and are_samples(lost, model, correction, band, lost_from)
      }
    }

    invariant every model: Model {
      if schedule.fits(site, model) {
        have_followed(
          watches,
          model,
          schedule,
          correction,
          warning,
          band,
          if done == 0 { 0 } else { slides[done - 1].to },
        )
      }
    }

    proof slide_has_grid(schedule, warning, slide)
    if slide.gained != gained_from {
      gained = samples_in(site, schedule, correction, band, slide.gained, edit buffer)
    }

    if slide.lost != lost_from {
      lost = samples_in(site, schedule, correction, band, slide.lost, edit buffer)
    }

    (gained_from, lost_from) = (slide.gained, slide.lost)
    prove every model: Model {
      if schedule.fits(site, model) {
        every ray in 0..band.rays, gate in 0..schedule.grid.gates {
          warning.slides_over(
            history.of_cell(model, schedule, correction, band.first_ray + ray, gate),
            slide,
            gained[ray][gate],
            lost[ray][gate],
          )
        }
      }
    } by {
      if schedule.fits(site, model) {
        slide_is_in_history(model, schedule, correction, warning, slide, band, gained, lost)
      }
    }

    slide_band(edit watches, warning, slide, gained, lost)
  }

  watches.map(row => row.map(watch => watch.peak()))
}

pub fn find_peaks(site: Site, schedule: Schedule, correction: Bias, warning: Warning) -> Peaks {
  require warning.window <= schedule.period.length
  claim never uses files except [files.read]
  claim every model: Model {
    if succeeds and schedule.fits(site, model) {
      history.has_peaks(model, schedule, correction, warning, result)
    }
  }

  times = schedule.files.map(file => file.time())
  slides = timeline.slides(times, schedule.period, schedule.longest, warning.window)
  bands = inputs.bands(schedule.grid, cores.count(), band_cells)
  all = cores.map(bands, band => peaks_in(site, schedule, correction, warning, slides, band))
  var rays = List<List<Peak>>()
  prove every index, band in bands { has_shape(all[index], band, schedule.grid) }
  prove every model: Model {
    if schedule.fits(site, model) {
      every index, band in bands {
        are_peaks(all[index], model, schedule, correction, warning, band.first_ray)
      }
    }
  }

  for done, more in take all {
    invariant rays.size == if done == 0 { 0 } else { bands[done - 1].end() }
    invariant every row in rays { row.size == schedule.grid.gates }
    invariant every model: Model {
      if schedule.fits(site, model) { are_peaks(rays, model, schedule, correction, warning, 0) }
    }

    rays.append(more)
  }

  Peaks { rays }
}
