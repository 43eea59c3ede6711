// What `peaks` should find in a cell, by trying every window. Only claims use this.
//
// A cell's history has its sample for each second of the period.
import ./windows { Peak, Sample, Warning }

// The last seconds before `end`. Early in the period there are fewer of them than a window has.
pub spec fn latest(history: [Sample], window: Int, end: Int) -> [Sample] {
  if 0 <= end <= history.size and window >= 0 { history[max(end - window, 0)..end] } else { [] }
}

pub spec fn water_in(seconds: [Sample]) -> Int { seconds.sum(second => second.rate) }

pub spec fn observed_in(seconds: [Sample]) -> Int { seconds.count(second => second.is_observed) }

// To the nearest 0.01 mm. A rate is in 2^-30 mm an hour.
pub spec fn as_printed(water: Int) -> Int {
  mm = 3600 * (1 << 30)
  (100 * water + mm / 2) / mm
}

pub spec fn depth_in(seconds: [Sample]) -> Int { as_printed(water_in(seconds)) }

// It was observed for 90% of the time, and is below the threshold when scaled up for the rest.
pub spec fn is_surely_below(seconds: [Sample], threshold: Int) -> Bool {
  observed = observed_in(seconds)
  observed > 0
    and 100 * observed >= 90 * seconds.size
    and as_printed(water_in(seconds) * seconds.size / observed) < threshold
}

pub spec fn is_over(history: [Sample], warning: Warning) -> Bool {
  any end in Int(warning.window)..=history.size {
    depth_in(latest(history, warning.window, end)) >= warning.mm.units
  }
}

pub spec fn is_under(history: [Sample], warning: Warning) -> Bool {
  (every second in history { not second.is_lost_hail })
    and every end in Int(warning.window)..=history.size {
      is_surely_below(latest(history, warning.window, end), warning.mm.units)
    }
}

pub spec fn is_first_reached(history: [Sample], warning: Warning, at: Int) -> Bool {
  depth_in(latest(history, warning.window, at)) >= warning.mm.units and every end in 0..at {
    depth_in(latest(history, warning.window, end)) < warning.mm.units
  }
}

pub spec fn is_greatest_depth(history: [Sample], window: Int, hundredths: Int) -> Bool {
  (every end in window..=history.size { depth_in(latest(history, window, end)) <= hundredths })
    and any end in window..=history.size { depth_in(latest(history, window, end)) == hundredths }
}

pub spec fn has_peak(history: [Sample], warning: Warning, peak: Peak) -> Bool {
  (peak.verdict is :over(_)) == is_over(history, warning)
    and (peak.verdict is :under) == is_under(history, warning)
    and (if peak.verdict is :over(at) { is_first_reached(history, warning, at) })
    and is_greatest_depth(history, warning.window, peak.hundredths)
}
