// Why each cell of watching.stet is taken through its own history.
part of watching

spec fn has_shape<T: Exact>(rows: [List<T>], band: Band, grid: sweep.Grid) -> Bool {
  rows.size == band.rays and every row in rows { row.size == grid.gates }
}

spec fn has_grid(schedule: Schedule, which: Size?) -> Bool {
  if which is some(index) {
    index < schedule.files.size and schedule.files[index].header.grid == schedule.grid
  }
}

spec fn are_samples(
  rows: [List<Sample>],
  model: Model,
  correction: Bias,
  band: Band,
  which: Size?,
) -> Bool {
  every ray, row in rows {
    every gate, sample in row {
      sample
        == if which is some(index) {
          history.sample_in(model, correction, index, band.first_ray + ray, gate)
        } else {
          Sample {}
        }
    }
  }
}

spec fn is_slide_of(schedule: Schedule, warning: Warning, slide: Slide) -> Bool {
  times = schedule.files.map(file => file.header.time.seconds())
  slide.is_true_to(times, schedule.period, schedule.longest, warning.window)
}

spec fn are_slides_of(schedule: Schedule, warning: Warning, slides: [Slide]) -> Bool {
  warning.window <= schedule.period.length
    and timeline.lead_up_to(slides, schedule.period.length)
    and every slide in slides { is_slide_of(schedule, warning, slide) }
}

spec fn have_followed(
  watches: [List<Watch>],
  model: Model,
  schedule: Schedule,
  correction: Bias,
  warning: Warning,
  band: Band,
  now: Int,
) -> Bool {
  every ray, row in watches {
    every gate, watch in row {
      seconds = history.of_cell(model, schedule, correction, band.first_ray + ray, gate)
      watch.has_followed(seconds, warning, now)
    }
  }
}

spec fn are_peaks(
  rows: [List<Peak>],
  model: Model,
  schedule: Schedule,
  correction: Bias,
  warning: Warning,
  first_ray: Int,
) -> Bool {
  every ray, row in rows {
    every gate, peak in row {
      history.has_peak(
        history.of_cell(model, schedule, correction, first_ray + ray, gate),
        warning,
        peak,
      )
    }
  }
}

// A sweep that stands for a second of the period has a share of it, and so has its grid.
proof fn slide_has_grid(schedule: Schedule, warning: Warning, slide: Slide) {
  require is_slide_of(schedule, warning, slide)
  claim has_grid(schedule, slide.gained) and has_grid(schedule, slide.lost)

  times = schedule.files.map(file => file.header.time.seconds())
  now = schedule.period.from + slide.from
  if slide.gained is some(index) {
    timeline.a_second_is_a_share(times, index, now, schedule.period, schedule.longest)
  }

  if slide.lost is some(index) {
    // The sweep that's lost has a share too, since it had the second a window ago.
    timeline.a_second_is_a_share(
      times,
      index,
      now - warning.window,
      schedule.period,
      schedule.longest,
    )
  }
}

proof fn slide_is_in_history(
  model: Model,
  schedule: Schedule,
  correction: Bias,
  warning: Warning,
  slide: Slide,
  band: Band,
  gained: [List<Sample>],
  lost: [List<Sample>],
) {
  require is_slide_of(schedule, warning, slide)
  require has_shape(gained, band, schedule.grid),
    are_samples(gained, model, correction, band, slide.gained)
  require has_shape(lost, band, schedule.grid),
    are_samples(lost, model, correction, band, slide.lost)
  claim every ray in 0..band.rays, gate in 0..schedule.grid.gates {
    seconds = history.of_cell(model, schedule, correction, band.first_ray + ray, gate)
    warning.slides_over(seconds, slide, gained[ray][gate], lost[ray][gate])
  }
}
