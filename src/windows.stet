// Follows one cell through every window of the period, to find its peak.
//
// Rain is counted in whole numbers here, so that a window loses exactly what it once gained, and
// equal rain ties however it's cut up. Water is a rate times some seconds.
import ./timeline { Seconds, Slide }

// In 2^-30 mm an hour. The most that fits, over the longest period, is water that fits an i128.
pub type Rate = i128 where 0 <= it < 1 << 95

// The water in 0.01 mm.
const hundredth = 36 << 30

// Rounds down. Returns none from 2^65 mm an hour, which is over three times what any formula gives.
pub inline fn rate_of(mm_per_hour: F64) -> Rate? {
  if (mm_per_hour * F64(1 << 30)).to_int(low: 0) is some(rate) { return Rate(rate) }
  Rate(i128(try (mm_per_hour / 4.0).to_int(low: 0)) * (1 << 32))
}

// What the radar found in a cell. The defaults are for one that's unseen.
pub data Sample { rate: Rate = 0, is_observed: Bool = false, is_lost_hail: Bool = false }

pub type Threshold = Decimal(2) where 0.01 <= it <= 10_000

// What forecasters warn of: this depth, within this long.
pub data Warning { mm: Threshold, window: Seconds } where window > 0

// The least water that's printed as the threshold.
inline fn Warning.water(self) -> Int { @mm.units * hundredth - hundredth / 2 }

// Whether the radar saw enough of a window to rule the threshold out.
inline fn Warning.is_ruled_out(self, water: i128, observed: Seconds) -> Bool {
  10 * Int(observed) >= 9 * Int(@window)
    and water < @water()
    and water * @window < i128(@water()) * observed
}

// `reached` is in seconds from the start of the period.
pub type Verdict = over(reached: Seconds) | under | unknown

// `hundredths` is the greatest depth in any window, in the 0.01 mm that are printed.
pub data Peak { hundredths: i128, verdict: Verdict }

// `water` and `observed` are for the latest window, and the rest is for all of them so far.
pub type Watch {
  water: i128 = 0,
  observed: Seconds = 0,
  most: i128 = 0,
  reached: Seconds? = none,
  is_in_doubt: Bool = false,
}

pub fn Watch.new() -> Watch { Watch {} }

// A window's water and its observed time both change steadily during a slide. So no window along
// the way is wetter or less certain than those at its two ends.
pub inline fn Watch.slide(edit self, warning: Warning, slide: Slide, gained: Sample, lost: Sample) {
  seconds = slide.to - slide.from
  rise = gained.rate - lost.rate
  water = @water + rise * seconds
  if @most < warning.water() <= water {
    @reached = slide.from + u32((warning.water() - @water + rise - 1) / rise)
  }

  @water = water
  @most = max(@most, water)
  @observed = u32(@observed + (Int(gained.is_observed) - Int(lost.is_observed)) * seconds)
  is_whole = slide.to >= warning.window
  if gained.is_lost_hail or (is_whole and not warning.is_ruled_out(@water, @observed)) {
    @is_in_doubt = true
  }
}

pub fn Watch.peak(self) -> Peak {
  Peak {
    hundredths: (@most + hundredth / 2) / hundredth,
    verdict: if @reached is some(at) {
      :over(at)
    } else if @is_in_doubt {
      :unknown
    } else {
      :under
    },
  }
}
