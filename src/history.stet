// What `peaks` should find in a cell, by trying every window. Only claims use this.
//
// A cell's history has its sample for each second of the period.
import ./accumulation { is_lost_hail, is_observed }
import ./bias { Bias }
import ./classes { Class }
import ./model { Model }
import ./peaks { Peaks }
import ./rates { Converter }
import ./survey { Schedule }
import ./sweep { Echo }
import ./timeline
import ./windows { Peak, Sample, Warning }

// An echo has the rate that `cells` gives it, with the correction.
pub spec fn sample_of(converter: Converter, correction: Bias, class: Class, echo: Echo) -> Sample {
  opaque

  Sample {
    rate: windows.rate_of(correction.correct(F64(converter.rate(class, echo)))) else 0,
    is_observed: is_observed(class, converter),
    is_lost_hail: is_lost_hail(class, converter),
  }
}

pub spec fn sample_in(model: Model, correction: Bias, index: Int, ray: Int, gate: Int) -> Sample {
  sample_of(
    model.converter,
    correction,
    model.class(index, ray, gate),
    model.echo(index, ray, gate),
  )
}

// A second that goes to no sweep is unseen.
pub spec fn of_cell(
  model: Model,
  schedule: Schedule,
  correction: Bias,
  ray: Int,
  gate: Int,
) -> [Sample] {
  opaque

  claim result.size == schedule.period.length

  (period, times) = (schedule.period, schedule.files.map(file => file.header.time.seconds()))
  range_list(0, period.length).map(second => {
    if timeline.sweep_at(times, period.from + second, schedule.longest) is some(index) {
      sample_in(model, correction, index, ray, gate)
    } else {
      Sample {}
    }
  })
}

// The last seconds before `end`. Early in the period there are fewer of them than a window has.
pub spec fn latest(history: [Sample], window: Int, end: Int) -> [Sample] {
  if 0 <= end <= history.size and window >= 0 { history[max(end - window, 0)..end] } else { [] }
}

pub spec fn water_in(seconds: [Sample]) -> Int { seconds.sum(second => second.rate) }

pub spec fn observed_in(seconds: [Sample]) -> Int { seconds.count(second => second.is_observed) }

// To the nearest 0.01 mm. A rate is in 2^-30 mm an hour.
pub spec fn as_printed(water: Int) -> Int {
  mm = 3600 * (1 << 30)
  (100 * water + mm / 2) / mm
}

pub spec fn depth_in(seconds: [Sample]) -> Int { as_printed(water_in(seconds)) }

// It was observed for 90% of the time, and is below the threshold when scaled up for the rest.
pub spec fn is_surely_below(seconds: [Sample], threshold: Int) -> Bool {
  observed = observed_in(seconds)
  observed > 0
    and 100 * observed >= 90 * seconds.size
    and as_printed(water_in(seconds) * seconds.size / observed) < threshold
}

pub spec fn is_over(history: [Sample], warning: Warning) -> Bool {
  any end in Int(warning.window)..=history.size {
    depth_in(latest(history, warning.window, end)) >= warning.mm.units
  }
}

pub spec fn is_under(history: [Sample], warning: Warning) -> Bool {
  (every second in history { not second.is_lost_hail })
    and every end in Int(warning.window)..=history.size {
      is_surely_below(latest(history, warning.window, end), warning.mm.units)
    }
}

// No hail was set aside, and no window went unobserved for over a tenth of its length.
pub spec fn was_watched(history: [Sample], window: Int) -> Bool {
  not history.any(second => second.is_lost_hail) and every start in 0..history.size {
    if 0 < window <= history.size - start {
      10 * history[start..start + window].count(second => not second.is_observed) <= window
    }
  }
}

pub proof fn under_was_watched(history: [Sample], warning: Warning) {
  about is_under(history, warning)
  claim if is_under(history, warning) { was_watched(history, warning.window) }

  if is_under(history, warning) {
    prove every start in 0..history.size - warning.window + 1 {
      10 * history[start..start + warning.window].count(second => not second.is_observed)
        <= warning.window
    } by {
      prove is_surely_below(
        latest(history, warning.window, start + warning.window),
        warning.mm.units,
      )
    }
  }
}

pub spec fn is_first_reached(history: [Sample], warning: Warning, at: Int) -> Bool {
  depth_in(latest(history, warning.window, at)) >= warning.mm.units and every end in 0..at {
    depth_in(latest(history, warning.window, end)) < warning.mm.units
  }
}

pub spec fn is_greatest_depth(history: [Sample], window: Int, hundredths: Int) -> Bool {
  (every end in window..=history.size { depth_in(latest(history, window, end)) <= hundredths })
    and any end in window..=history.size { depth_in(latest(history, window, end)) == hundredths }
}

pub spec fn has_peak(history: [Sample], warning: Warning, peak: Peak) -> Bool {
  (peak.verdict is :over(_)) == is_over(history, warning)
    and (peak.verdict is :under) == is_under(history, warning)
    and (if peak.verdict is :over(at) { is_first_reached(history, warning, at) })
    and is_greatest_depth(history, warning.window, peak.hundredths)
    and peak.has_gap == not was_watched(history, warning.window)
}

// Every cell of the grid has the peak of its own history.
pub spec fn has_peaks(
  model: Model,
  schedule: Schedule,
  correction: Bias,
  warning: Warning,
  peaks: Peaks,
) -> Bool {
  peaks.rays.size == schedule.grid.rays and every ray, row in peaks.rays {
    row.size == schedule.grid.gates and every gate, peak in row {
      has_peak(of_cell(model, schedule, correction, ray, gate), warning, peak)
    }
  }
}
