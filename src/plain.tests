// The plain version, which the tests hold the vector code to. It's written from README.md, takes
// one cell at a time, and calls none of the program's functions.
import ./classes { Class }
import ./rates { Formulas }
import ./sweep { Echo }
import ./windows { Peak }

data Profile { class: Class, strength: [Int; 4], flatness: [Int; 4], uniformity: [Int; 4] }

fn profile(class: Class, strength: [Int; 4], flatness: [Int; 4], uniformity: [Int; 4]) -> Profile {
  Profile { class, strength, flatness, uniformity }
}

// In the order in which they win a tie.
const profiles: List<Profile> = [
  profile(:clutter, [0, 500, 2500, 3500], [100, 300, 1000, 1200], [100, 200, 900, 1000]),
  profile(:clutter, [1000, 2000, 7500, 8000], [-600, -400, 200, 400], [100, 200, 850, 950]),
  profile(:hail, [4500, 5000, 7500, 8000], [-150, -50, 50, 150], [800, 900, 1050, 1100]),
  profile(:hail, [5500, 6000, 7500, 8000], [-150, -50, 400, 600], [800, 900, 1050, 1100]),
  profile(:rain, [0, 500, 5000, 6000], [-150, -50, 400, 600], [850, 950, 1050, 1100]),
]

fn trapezoid(value: Int, corners: [Int; 4]) -> F64 {
  [low, from, to, high] = corners
  if value <= low or value >= high { return 0.0 }
  if value < from { return F64(value - low) / F64(from - low) }
  if value > to { return F64(high - value) / F64(high - to) }
  1.0
}

pub fn class(echo: Echo) -> Class {
  if echo.strength == -32_768 { return :unseen }
  if echo.strength < 500 { return :dry }
  if echo.flatness == -32_768 or echo.uniformity == -32_768 { return :unseen }
  var best = Class.clutter, best_score = 0.0
  for each in profiles {
    score = min(
      trapezoid(echo.strength, each.strength),
      min(trapezoid(echo.flatness, each.flatness), trapezoid(echo.uniformity, each.uniformity)),
    )

    if score > best_score { (best, best_score) = (each.class, score) }
  }

  best
}

fn linear(hundredths_of_db: Int) -> F64 { F64(10).pow(F64(hundredths_of_db) / 1000.0) }

// Returns none for a cell that's unseen or set aside.
pub fn rate(formulas: Formulas, echo: Echo) -> F64? {
  (round, flat) = (formulas.round_drops, formulas.flat_drops)
  match class(echo) {
    :unseen | :clutter => none
    :dry => 0.0
    :hail => formulas.hail.map(hail => {
      hail.a * linear(min(Int(echo.strength), hail.cap_dbz.units)).pow(hail.b)
    })
    :rain if echo.strength >= flat.from_dbz.units and echo.flatness >= flat.from_db.units =>
      flat.a * linear(echo.strength).pow(flat.b) * linear(echo.flatness).pow(flat.c)
    :rain => round.a * linear(echo.strength).pow(round.b)
  }
}

pub fn is_within_tolerance(fast: F64, plain: F64) -> Bool {
  (fast - plain).abs() <= plain * 0.000_1
}

fn median(values: [F64]) -> F64 {
  in_order = values.sorted_by(value => value)
  (in_order[(values.size - 1) / 2] * in_order[values.size / 2]).sqrt()
}

// How many wet gauges are counted, how many of them agree, and the factor if there's a correction.
pub data Correction { wet: Int, agreeing: Int, factor: F64? }

// `caught` has the readings in each cell, all of which had `radar_mm`. Every setting but
// `least_wet_gauges` has its default.
pub fn correction(caught: [List<F64>], radar_mm: F64, least_wet_gauges: Int) -> Correction {
  var ratios = List<F64>()
  for readings in caught {
    wet = readings.filter(mm => mm >= 1.0 and radar_mm >= 1.0)
    if not wet.is_empty() { ratios.push(median(wet) / radar_mm) }
  }

  if ratios.size < least_wet_gauges {
    return Correction { wet: ratios.size, agreeing: 0, factor: none }
  }

  factor = median(ratios)
  agreeing = ratios.count(ratio => max(ratio / factor, factor / ratio) <= 1.5)
  is_applied = 3 * agreeing >= 2 * ratios.size and max(factor, 1.0 / factor) <= 3.0
  Correction { wet: ratios.size, agreeing, factor: if is_applied { factor } else { none } }
}

// One second of a cell. `rate` is none if it wasn't observed.
pub data Second { rate: F64?, is_lost_hail: Bool }

// Tries one window after another. Depths are in hundredths, and a rate of 36 gives one a second.
pub fn peak(seconds: [Second], threshold: Int, window: Int) -> Peak {
  var most = 0.0, reached: u32? = none, is_under = not seconds.any(each => each.is_lost_hail)
  var has_gap = seconds.any(each => each.is_lost_hail)
  for end in 1..=seconds.size {
    rates = seconds[max(end - window, 0)..end].filter_map(each => each.rate)
    depth = (rates.sum() / 36.0).round()
    if reached is none and depth >= F64(threshold) { reached = u32(end) }
    if end < window { continue }
    most = max(most, depth)
    scaled = (rates.sum() * F64(window) / F64(36 * rates.size)).round()
    if 100 * rates.size < 90 * window or scaled >= F64(threshold) { is_under = false }
    if 10 * (window - rates.size) > window { has_gap = true }
  }

  Peak {
    hundredths: most.to_int() else panic("it's a real depth"),
    verdict: if reached is some(at) { :over(at) } else if is_under { :under } else { :unknown },
    has_gap,
  }
}
