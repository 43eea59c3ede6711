// Follows one cell through every window of the period, to find its peak.
//
// Rain is counted in whole numbers here, so that a window loses exactly what it once gained, and
// equal rain ties however it's cut up. Water is a rate times some seconds.
part proofs/windows

import ./history
import ./timeline { Seconds, Slide }

// In 2^-30 mm an hour. The most that fits, over the longest period, is water that fits an i128.
pub type Rate = i128 where 0 <= it < 1 << 95

// The water in 0.01 mm.
const hundredth = 36 << 30

// Rounds down. Returns none from 2^65 mm an hour, which is over three times what any formula gives.
pub inline fn rate_of(mm_per_hour: F64) -> Rate? {
  claim if 0.0 <= mm_per_hour <= 1e6 {
    result is some(rate)
      and rate < 1 << 53
      and (F64(Int(rate)) / 1_073_741_824.0 - mm_per_hour).abs() <= 2e-9
  }

  if (mm_per_hour * F64(1 << 30)).to_int(low: 0) is some(rate) { return Rate(rate) }
  Rate(i128(try (mm_per_hour / 4.0).to_int(low: 0)) * (1 << 32))
}

// What the radar found in a cell. The defaults are for one that's unseen.
pub data Sample { rate: Rate = 0, is_observed: Bool = false, is_lost_hail: Bool = false }

pub type Threshold = Decimal(2) where 0.01 <= it <= 10_000

// What forecasters warn of: this depth, within this long.
pub data Warning { mm: Threshold, window: Seconds } where window > 0

// The least water that's printed as the threshold.
inline fn Warning.water(self) -> Int { @mm.units * hundredth - hundredth / 2 }

inline fn Warning.is_watched(self, observed: Seconds) -> Bool {
  10 * Int(observed) >= 9 * Int(@window)
}

// Whether the radar saw enough of a window to rule the threshold out.
inline fn Warning.is_ruled_out(self, water: i128, observed: Seconds) -> Bool {
  claim if observed <= @window { result == rules_out(self, water, observed) }

  @is_watched(observed) and water < @water() and water * @window < i128(@water()) * observed
}

// `reached` is in seconds from the start of the period.
pub type Verdict = over(reached: Seconds) | under | unknown

// `hundredths` is the greatest depth in any window, in the 0.01 mm that are printed. A cell
// `has_gap` if it had hail set aside, or went unobserved for over a tenth of any window.
pub data Peak { hundredths: i128, verdict: Verdict, has_gap: Bool }

// `water` and `observed` are for the latest window, and the rest is for all of them so far.
pub type Watch {
  water: i128 = 0,
  observed: Seconds = 0,
  most: i128 = 0,
  reached: Seconds? = none,
  is_in_doubt: Bool = false,
  has_gap: Bool = false,
}

// The watch has been through every window of a cell's history that ends by `now`.
pub spec fn Watch.has_followed(self, seconds: [Sample], warning: Warning, now: Int) -> Bool {
  opaque

  @water == water_by(seconds, warning, now)
    and @observed == observed_by(seconds, warning, now)
    and is_most(seconds, warning, now, @most)
    and (@reached is none) == (@most < warning.water())
    and (if @reached is some(at) { is_first(seconds, warning, at) })
    and @is_in_doubt == not is_sure(seconds, warning, now)
    and @has_gap == not has_no_gap(seconds, warning, now)
}

pub fn Watch.new() -> Watch {
  claim every seconds: List<Sample>, warning: Warning { result.has_followed(seconds, warning, 0) }

  Watch {}
}

// All through the slide, a window of this history gains one sample and loses the other.
pub spec fn Warning.slides_over(
  self,
  seconds: [Sample],
  slide: Slide,
  gained: Sample,
  lost: Sample,
) -> Bool {
  slide.to <= seconds.size
    and (slide.to <= @window or slide.from >= @window)
    and every second in Int(slide.from)..slide.to {
      gained == seconds[second]
        and lost == if second < @window { Sample {} } else { seconds[second - @window] }
    }
}

// A window's water and its observed time both change steadily during a slide. So no window along
// the way is wetter or less certain than those at its two ends.
pub inline fn Watch.slide(edit self, warning: Warning, slide: Slide, gained: Sample, lost: Sample) {
  claim every seconds: List<Sample> {
    if (old self).has_followed(seconds, warning, slide.from)
        and warning.slides_over(seconds, slide, gained, lost) {
      @has_followed(seconds, warning, slide.to)
    }
  } by {
    if (old self).has_followed(seconds, warning, slide.from)
        and warning.slides_over(seconds, slide, gained, lost) {
      slide_is_followed(seconds, warning, slide, gained, lost, old self, self)
    }
  }

  length = slide.to - slide.from
  rise = gained.rate - lost.rate
  water = @water + rise * length
  if @most < warning.water() <= water {
    @reached = slide.from + u32((warning.water() - @water + rise - 1) / rise)
  }

  @water = water
  @most = max(@most, water)
  @observed = u32(@observed + (Int(gained.is_observed) - Int(lost.is_observed)) * length)
  is_whole = slide.to >= warning.window
  if gained.is_lost_hail or (is_whole and not warning.is_ruled_out(@water, @observed)) {
    @is_in_doubt = true
    if gained.is_lost_hail or not warning.is_watched(@observed) { @has_gap = true }
  }
}

pub fn Watch.peak(self) -> Peak {
  claim every seconds: List<Sample>, warning: Warning {
    if warning.window <= seconds.size and @has_followed(seconds, warning, seconds.size) {
      history.has_peak(seconds, warning, result)
    }
  } by {
    if warning.window <= seconds.size and @has_followed(seconds, warning, seconds.size) {
      finds_the_peak(seconds, warning, self)
    }
  }

  Peak {
    hundredths: (@most + hundredth / 2) / hundredth,
    verdict: if @reached is some(at) {
      :over(at)
    } else if @is_in_doubt {
      :unknown
    } else {
      :under
    },
    has_gap: @has_gap,
  }
}
