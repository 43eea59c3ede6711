// Shares out the period's time among the sweeps.

// Totals count time in 32 bits, which is 136 years.
pub type Seconds = u32

// The time that the totals and the gauge readings are for. `from` is in seconds since 1970.
pub data Period { from: Int, length: Seconds } where length > 0

// Whether a second goes to this sweep: it's the latest by then, and is less than `longest` old.
pub spec fn stands_for(times: [Int], index: Int, second: Int, longest: Seconds) -> Bool {
  0 <= index < times.size
    and times[index] <= second < times[index] + longest
    and (index + 1 == times.size or second < times[index + 1])
}

// How many of the period's seconds go to a sweep.
pub spec fn share_of(times: [Int], index: Int, period: Period, longest: Seconds) -> Int {
  opaque

  range_list(period.from, period.from + period.length)
    .count(second => stands_for(times, index, second, longest))
}

pub proof fn no_second_goes_to_two_sweeps(
  times: [Int],
  a: Int,
  b: Int,
  second: Int,
  longest: Seconds,
) {
  require times.is_sorted()
  claim if stands_for(times, a, second, longest) and stands_for(times, b, second, longest) {
    a == b
  }
}

// A second is only left out if no sweep is recent enough.
pub proof fn no_second_is_lost(times: [Int], recent: Int, second: Int, longest: Seconds) {
  require times.is_sorted(), 0 <= recent < times.size
  require times[recent] <= second < times[recent] + longest
  decreases times.size - recent
  claim any index in 0..times.size { stands_for(times, index, second, longest) }

  if not stands_for(times, recent, second, longest) {
    no_second_is_lost(times, recent + 1, second, longest)
  }
}

pub proof fn a_second_is_a_share(
  times: [Int],
  index: Int,
  second: Int,
  period: Period,
  longest: Seconds,
) {
  require period.from <= second < period.from + period.length,
    stands_for(times, index, second, longest)
  claim share_of(times, index, period, longest) > 0

  seconds_between(times, index, longest, period.from, period.from + period.length)
}

// A sweep's seconds are all in one stretch.
proof fn seconds_between(times: [Int], index: Int, longest: Seconds, from: Int, end: Int) {
  spec next = times.get(index + 1) else end

  require 0 <= index < times.size, from <= end
  decreases end - from

  claim range_list(from, end).count(second => stands_for(times, index, second, longest))
    == max(min(times[index] + longest, min(next, end)) - max(times[index], from), 0)

  if from < end { seconds_between(times, index, longest, from, end - 1) }
}

// Returns how much of the period each sweep stands for, given their times in order. A sweep holds
// until the next one, but for no more than `longest`, so an outage is left as a gap.
pub fn shares(times: [Int], period: Period, longest: Seconds) -> List<Seconds> {
  require times.is_sorted()
  claim result.size == times.size
  claim every index, share in result { share == share_of(times, index, period, longest) }
  claim result.sum() <= period.length
  claim every share in result { share <= longest }

  // No sweep's share runs on into the next one's.
  claim every index in 1..times.size { times[index - 1] + result[index - 1] <= times[index] }

  end = period.from + period.length
  var shares = List<Seconds>()
  for index, time in times {
    invariant shares.sum() <= max(min(times.get(index) else end, end) - period.from, 0)

    proof seconds_between(times, index, longest, period.from, end)
    next = times.get(index + 1) else end
    from = max(time, period.from)
    to = min(time + longest, min(next, end))
    shares.push(if from < to { u32(to - from) } else { 0 })
  }

  shares
}

pub spec fn sweep_at(times: [Int], second: Int, longest: Seconds) -> Int? {
  opaque

  claim if result is some(index) {
    stands_for(times, index, second, longest)
  } else {
    every index in 0..times.size { not stands_for(times, index, second, longest) }
  }

  range_list(0, times.size).find_where(index => stands_for(times, index, second, longest))
}

spec fn goes_to(times: [Int], second: Int, longest: Seconds, sweep: Size?) -> Bool {
  if sweep is some(index) {
    sweep_at(times, second, longest) is some(found) and found == index
  } else {
    sweep_at(times, second, longest) is none
  }
}

// The sweep that a second goes to, if any, and the first later second that may go to another.
// That's `end` at the latest.
fn sweep_from(times: [Int], second: Int, end: Int, longest: Seconds) -> (Size?, Int) {
  claim result.1 <= end and if second < end { second < result.1 }
  claim if times.is_sorted() {
    every other in second..result.1 { goes_to(times, other, longest, result.0) }
  }

  later = times.partition_point(time => time <= second)
  next = min(times.get(later) else end, end)
  if later == 0 or second >= times[later - 1] + longest { return (none, next) }
  (later - 1, min(times[later - 1] + longest, next))
}

// A window's end moves on `from` one second of the period `to` another. All the time that it gains
// is one sweep's or no sweep's, and so is all that it loses.
pub data Slide { from: Seconds, to: Seconds, gained: Size?, lost: Size? } where from < to

pub spec fn Slide.is_true_to(
  self,
  times: [Int],
  period: Period,
  longest: Seconds,
  window: Seconds,
) -> Bool {
  @to <= period.length
    and (@from >= window or (@to <= window and @lost is none))
    and every second in period.from + @from..period.from + @to {
      goes_to(times, second, longest, @gained)
        and (@from < window or goes_to(times, second - window, longest, @lost))
    }
}

// Each slide begins where the one before it ends, from the start of the period to `end`.
pub spec fn lead_up_to(slides: [Slide], end: Int) -> Bool {
  (slides.last().map(slide => Int(slide.to)) else 0) == end and every index, slide in slides {
    slide.from == if index == 0 { 0 } else { slides[index - 1].to }
  }
}

// Takes a window's end through the whole period, given the sweeps' times in order. The window never
// reaches back before the period, so it loses nothing until it has grown to its full length.
pub fn slides(times: [Int], period: Period, longest: Seconds, window: Seconds) -> List<Slide> {
  require times.is_sorted()
  claim lead_up_to(result, period.length)
  claim every slide in result { slide.is_true_to(times, period, longest, window) }

  end = period.from + period.length
  var slides = List<Slide>(), from: Seconds = 0
  while from < period.length {
    now = period.from + from
    (gained, gained_until) = sweep_from(times, now, end, longest)
    (lost, lost_until): (Size?, Int) = if from < window {
      (none, period.from)
    } else {
      sweep_from(times, now - window, end, longest)
    }

    to = u32(min(gained_until, lost_until + window) - period.from)
    slides.push(Slide { from, to, gained, lost })
    from = to
  }

  slides
}
