// Why looking at the ends of each slide is as good as trying every window.
part of windows

spec fn water_by(seconds: [Sample], warning: Warning, end: Int) -> Int {
  opaque

  claim result >= 0

  history.water_in(history.latest(seconds, warning.window, end))
}

spec fn observed_by(seconds: [Sample], warning: Warning, end: Int) -> Int {
  opaque

  claim 0 <= result <= warning.window

  history.observed_in(history.latest(seconds, warning.window, end))
}

spec fn rules_out(warning: Warning, water: Int, observed: Int) -> Bool {
  10 * observed >= 9 * warning.window and water * warning.window < warning.water() * observed
}

spec fn is_clear(seconds: [Sample], warning: Warning, end: Int) -> Bool {
  opaque

  rules_out(warning, water_by(seconds, warning, end), observed_by(seconds, warning, end))
}

spec fn is_most(seconds: [Sample], warning: Warning, now: Int, most: Int) -> Bool {
  (every end in 0..=now { water_by(seconds, warning, end) <= most })
    and any end in 0..=now { water_by(seconds, warning, end) == most }
}

spec fn is_first(seconds: [Sample], warning: Warning, at: Int) -> Bool {
  water_by(seconds, warning, at) >= warning.water()
    and every end in 0..at { water_by(seconds, warning, end) < warning.water() }
}

spec fn is_sure(seconds: [Sample], warning: Warning, now: Int) -> Bool {
  (every second in 0..now {
    not (seconds.get(second) is some(found) and found.is_lost_hail)
  }) and every end in Int(warning.window)..=now { is_clear(seconds, warning, end) }
}

spec fn has_no_gap(seconds: [Sample], warning: Warning, now: Int) -> Bool {
  (every second in 0..now {
    not (seconds.get(second) is some(found) and found.is_lost_hail)
  })
    and every end in Int(warning.window)..=now {
      10 * observed_by(seconds, warning, end) >= 9 * warning.window
    }
}

proof fn one_second(seconds: [Sample], warning: Warning, end: Int) {
  spec lost = if end < warning.window { Sample {} } else { seconds[end - warning.window] }

  require 0 <= end < seconds.size

  claim water_by(seconds, warning, end + 1)
    == water_by(seconds, warning, end) + seconds[end].rate - lost.rate
  claim observed_by(seconds, warning, end + 1)
    == observed_by(seconds, warning, end) + Int(seconds[end].is_observed) - Int(lost.is_observed)
}

proof fn changes_steadily(
  seconds: [Sample],
  warning: Warning,
  slide: Slide,
  gained: Sample,
  lost: Sample,
  end: Int,
) {
  require warning.slides_over(seconds, slide, gained, lost), slide.from <= end <= slide.to
  decreases end - slide.from
  claim water_by(seconds, warning, end)
    == water_by(seconds, warning, slide.from) + (gained.rate - lost.rate) * (end - slide.from)
  claim observed_by(seconds, warning, end)
    == observed_by(seconds, warning, slide.from)
      + (Int(gained.is_observed) - Int(lost.is_observed)) * (end - slide.from)

  if end > slide.from {
    changes_steadily(seconds, warning, slide, gained, lost, end - 1)
    one_second(seconds, warning, end - 1)
  }
}

// A straight line is between its two ends.
proof fn is_between(start: Int, rise: Int, step: Int, steps: Int) {
  require 0 <= step <= steps
  claim min(start, start + rise * steps) <= start + rise * step <= max(start, start + rise * steps)
}

proof fn ends_decide(
  seconds: [Sample],
  warning: Warning,
  slide: Slide,
  gained: Sample,
  lost: Sample,
  end: Int,
) {
  require warning.slides_over(seconds, slide, gained, lost), slide.from <= end <= slide.to
  claim water_by(seconds, warning, end)
    <= max(water_by(seconds, warning, slide.from), water_by(seconds, warning, slide.to))
  claim observed_by(seconds, warning, end)
    >= min(observed_by(seconds, warning, slide.from), observed_by(seconds, warning, slide.to))
  claim if is_clear(seconds, warning, slide.from) and is_clear(seconds, warning, slide.to) {
    is_clear(seconds, warning, end)
  }

  changes_steadily(seconds, warning, slide, gained, lost, end)
  changes_steadily(seconds, warning, slide, gained, lost, slide.to)
  (water, observed) =
    (water_by(seconds, warning, slide.from), observed_by(seconds, warning, slide.from))
  (rise, more) = (gained.rate - lost.rate, Int(gained.is_observed) - Int(lost.is_observed))
  (step, steps) = (end - slide.from, slide.to - slide.from)
  is_between(
    water * warning.window - warning.water() * observed,
    rise * warning.window - warning.water() * more,
    step,
    steps,
  )
}

proof fn first_crossing(
  seconds: [Sample],
  warning: Warning,
  slide: Slide,
  gained: Sample,
  lost: Sample,
) {
  spec (was, rise) = (water_by(seconds, warning, slide.from), gained.rate - lost.rate)

  require warning.slides_over(seconds, slide, gained, lost)
  require every end in 0..=Int(slide.from) { water_by(seconds, warning, end) < warning.water() }
  require warning.water() <= was + rise * (slide.to - slide.from)

  claim rise > 0
    and slide.from + (warning.water() - was + rise - 1) / rise <= slide.to
    and is_first(seconds, warning, slide.from + (warning.water() - was + rise - 1) / rise)

  steps = (warning.water() - was + rise - 1) / rise
  changes_steadily(seconds, warning, slide, gained, lost, slide.from + steps)
  prove every end in Int(slide.from)..slide.from + steps {
    water_by(seconds, warning, end) < warning.water()
  } by {
    changes_steadily(seconds, warning, slide, gained, lost, end)
  }
}

proof fn compares_as_printed(warning: Warning, water: Int) {
  require water >= 0
  claim (history.as_printed(water) >= warning.mm.units) == (water >= warning.water())
  claim history.as_printed(water) == (water + hundredth / 2) / hundredth
}

proof fn clear_is_below(seconds: [Sample], warning: Warning, end: Int) {
  require warning.window <= end <= seconds.size
  claim is_clear(seconds, warning, end)
    == history.is_surely_below(history.latest(seconds, warning.window, end), warning.mm.units)
  claim if is_clear(seconds, warning, end) { water_by(seconds, warning, end) < warning.water() }

  (water, observed) = (water_by(seconds, warning, end), observed_by(seconds, warning, end))
  if observed > 0 {
    compares_as_printed(warning, water * warning.window / observed)
  }
}

proof fn slide_is_followed(
  seconds: [Sample],
  warning: Warning,
  slide: Slide,
  gained: Sample,
  lost: Sample,
  was: Watch,
  now: Watch,
) {
  spec (rise, length) = (gained.rate - lost.rate, slide.to - slide.from)

  require was.has_followed(seconds, warning, slide.from)
  require warning.slides_over(seconds, slide, gained, lost)
  require now.water == was.water + rise * length, now.most == max(was.most, now.water)
  require now.observed == was.observed + (Int(gained.is_observed) - Int(lost.is_observed)) * length
  require if was.most < warning.water() <= now.water {
    rise != 0
      and now.reached is some(at)
      and at == slide.from + (warning.water() - was.water + rise - 1) / rise
  } else {
    now.reached == was.reached
  }

  require if now.observed <= warning.window {
    now.is_in_doubt
      == (was.is_in_doubt
        or gained.is_lost_hail
        or (slide.to >= warning.window and not rules_out(warning, now.water, now.observed)))
  }

  require now.has_gap
    == (was.has_gap
      or gained.is_lost_hail
      or (slide.to >= warning.window and 10 * now.observed < 9 * warning.window))

  claim now.has_followed(seconds, warning, slide.to)

  changes_steadily(seconds, warning, slide, gained, lost, slide.to)
  prove every end in Int(slide.from)..=slide.to {
    water_by(seconds, warning, end) <= max(was.water, now.water)
      and observed_by(seconds, warning, end) >= min(was.observed, now.observed)
      and if is_clear(seconds, warning, slide.from) and is_clear(seconds, warning, slide.to) {
        is_clear(seconds, warning, end)
      }
  } by {
    ends_decide(seconds, warning, slide, gained, lost, end)
  }

  if was.most < warning.water() <= now.water {
    first_crossing(seconds, warning, slide, gained, lost)
  }

  prove seconds[slide.from] == gained
}

proof fn no_gap_is_watched(seconds: [Sample], warning: Warning) {
  claim has_no_gap(seconds, warning, seconds.size) == history.was_watched(seconds, warning.window)

  prove every start in 0..seconds.size - warning.window + 1 {
    seconds[start..start + warning.window].count(second => not second.is_observed)
      == warning.window - observed_by(seconds, warning, start + warning.window)
  }
}

proof fn finds_the_peak(seconds: [Sample], warning: Warning, watch: Watch) {
  require warning.window <= seconds.size, watch.has_followed(seconds, warning, seconds.size)
  claim history.is_greatest_depth(seconds, warning.window, (watch.most + hundredth / 2) / hundredth)
  claim history.is_over(seconds, warning) == (watch.reached is not none)
  claim if watch.reached is some(at) { history.is_first_reached(seconds, warning, at) }
  claim history.is_under(seconds, warning) == (watch.reached is none and not watch.is_in_doubt)
  claim history.was_watched(seconds, warning.window) == not watch.has_gap

  no_gap_is_watched(seconds, warning)

  // The window only gains water until it has its full length, so a whole one has the most.
  prove every end in 0..=Int(warning.window) {
    water_by(seconds, warning, end) <= water_by(seconds, warning, warning.window)
  }

  prove any end in Int(warning.window)..=seconds.size {
    water_by(seconds, warning, end) == watch.most
  }

  prove every end in Int(warning.window)..=seconds.size {
    is_clear(seconds, warning, end)
        == history.is_surely_below(history.latest(seconds, warning.window, end), warning.mm.units)
      and if is_clear(seconds, warning, end) { water_by(seconds, warning, end) < warning.water() }
  } by {
    clear_is_below(seconds, warning, end)
  }
}
