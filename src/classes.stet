// Gives each cell its class, by scoring its echo against what rain, hail and clutter look like.
must not panic

part proofs/classes

import masks { bitmask_x32 }
import ./sweep { Echo, Echoes, Ray, not_measured }

// Clutter is insects, the ground, and any echo that fits no kind of weather.
pub type Class = rain | hail | clutter | dry | unseen

// An echo below 5 dBZ would be less than 0.1 mm an hour, and is too noisy to score.
const weakest_echo = 500

// The width of every slope below divides this, so scores are exact in 16-bit lanes.
const full_score = 1000

// A score rises from 0 at `low` to full at `from`, and falls from full at `to` to 0 at `high`. The
// slopes run on past those, and `class_of` cuts each class's score off once. The value is scaled
// before the corner is taken off, so that slopes of the same width share the product.
inline fn fit(value: i16, low: i16, from: i16, to: i16, high: i16) -> i16 {
  (rise, fall) = (full_score / (from - low), full_score / (high - to))
  min(value * rise - low * rise, high * fall - value * fall)
}

// No profile reaches past these bounds, so an echo beyond one scores the same as an echo on it.
inline fn within_profiles(echo: Echo) -> Echo {
  Echo {
    strength: echo.strength.clamp(0, 8000),
    flatness: echo.flatness.clamp(-600, 1200),
    uniformity: echo.uniformity.clamp(100, 1100),
  }
}

// An echo fits a profile only as well as its worst measurement does, so any one can rule it out.
inline fn worst(strength: i16, flatness: i16, uniformity: i16) -> i16 {
  min(strength, min(flatness, uniformity))
}

inline fn rain_score(echo: Echo) -> i16 {
  worst(
    fit(echo.strength, 0, 500, 5000, 6000),
    fit(echo.flatness, -150, -50, 400, 600),
    fit(echo.uniformity, 850, 950, 1050, 1100),
  )
}

// Hailstones tumble, so they look round. A coat of meltwater flattens them, and then only their
// strength tells them from rain.
inline fn hail_score(echo: Echo) -> i16 {
  uniformity = fit(echo.uniformity, 800, 900, 1050, 1100)
  tumbling = worst(
    fit(echo.strength, 4500, 5000, 7500, 8000),
    fit(echo.flatness, -150, -50, 50, 150),
    uniformity,
  )

  melting = worst(
    fit(echo.strength, 5500, 6000, 7500, 8000),
    fit(echo.flatness, -150, -50, 400, 600),
    uniformity,
  )

  max(tumbling, melting)
}

// Insects are weak and very flat. The ground can be of any strength. Neither is uniform.
inline fn clutter_score(echo: Echo) -> i16 {
  insects = worst(
    fit(echo.strength, 0, 500, 2500, 3500),
    fit(echo.flatness, 100, 300, 1000, 1200),
    fit(echo.uniformity, 100, 200, 900, 1000),
  )

  ground = worst(
    fit(echo.strength, 1000, 2000, 7500, 8000),
    fit(echo.flatness, -600, -400, 200, 400),
    fit(echo.uniformity, 100, 200, 850, 950),
  )

  max(insects, ground)
}

inline fn is_scored(echo: Echo) -> Bool {
  (echo.strength >= weakest_echo) & (min(echo.flatness, echo.uniformity) != not_measured)
}

data Scores { rain: i16, hail: i16, clutter: i16 }

inline fn scores_of(echo: Echo) -> Scores {
  near = within_profiles(echo)
  Scores {
    rain: rain_score(near).clamp(0, full_score),
    hail: hail_score(near).clamp(0, full_score),
    clutter: clutter_score(near).clamp(0, full_score),
  }
}

// The best score wins. A tie goes to clutter and then to hail, since it's safer to set an echo
// aside than to take it for rain.
inline fn Scores.is_clutter(self) -> Bool { @clutter >= max(@rain, @hail) }

inline fn Scores.prefers_hail(self) -> Bool { @hail >= @rain }

pub inline fn class_of(echo: Echo) -> Class {
  // Only a weak echo that was really measured is dry.
  claim (result is :dry) == (-32_768 < echo.strength < 500)
  claim if echo.strength == -32_768 { result is :unseen }

  // A jumbled echo is never weather, and one of 60 dBZ is never rain.
  claim if echo.uniformity <= 800 { result is not :rain | :hail }
  claim if result is :rain { 500 <= echo.strength < 6000 and -150 < echo.flatness < 600 }
  claim if result is :hail { 4500 < echo.strength < 8000 }

  // Ordinary rain is never set aside.
  claim if 500 <= echo.strength <= 4500
      and 0 <= echo.flatness <= 400
      and 970 <= echo.uniformity <= 1000 {
    result is :rain
  }

  scores = scores_of(echo)
  if is_dry(echo) {
    :dry
  } else if not is_scored(echo) {
    :unseen
  } else if scores.is_clutter() {
    :clutter
  } else if scores.prefers_hail() {
    :hail
  } else {
    :rain
  }
}

// The gates of a block that have each class, as masks. The others are dry or unseen.
pub data Scored { rain: u32, hail: u32, clutter: u32 }

pub inline fn score_block(echoes: Echoes) -> Scored {
  claim every lane in 0..32 {
    has_bit(result.rain, lane) == (class_of(echoes.echo(lane)) is :rain)
  }

  claim every lane in 0..32 {
    has_bit(result.hail, lane) == (class_of(echoes.echo(lane)) is :hail)
  }

  claim every lane in 0..32 {
    has_bit(result.clutter, lane) == (class_of(echoes.echo(lane)) is :clutter)
  }

  scored = bitmask_x32(lane => is_scored(echoes.echo(lane)))
  clutter = bitmask_x32(lane => scores_of(echoes.echo(lane)).is_clutter())
  hail = bitmask_x32(lane => scores_of(echoes.echo(lane)).prefers_hail())
  weather = scored & ~clutter
  Scored { rain: weather & ~hail, hail: weather & hail, clutter: scored & clutter }
}

pub inline fn is_dry(echo: Echo) -> Bool {
  claim result == (-32_768 < echo.strength < 500)

  is_between(echo.strength, not_measured + 1, weakest_echo - 1)
}

// Most rain is so far inside its profile that no other can win, and it needn't be scored.
pub inline fn is_plain_rain(echo: Echo) -> Bool {
  claim if result { class_of(echo) is :rain }

  is_between(echo.strength, weakest_echo, 4600)
    & is_between(echo.flatness, -125, 400)
    & is_between(echo.uniformity, 926, 1050)
}

// This takes one comparison, since a value below `low` wraps round to a large number.
inline fn is_between(value: i16, low: i16, high: i16) -> Bool {
  u16.wrap(value) -% u16.wrap(low) <= u16.wrap(high) -% u16.wrap(low)
}

// Most of a sweep is usually clear air, so the loops test this many gates at a time for anything
// that needs their arithmetic.
pub const stretch = 128

inline fn has_no_echo(ray: Ray, start: Size, end: Size) -> Bool {
  require start <= end <= ray.gates
  claim if result {
    every gate in start..end { ray.echo(gate).strength < weakest_echo }
  }

  var strongest = not_measured
  for gate in start..end { strongest = max(strongest, ray.echo(gate).strength) }

  strongest < weakest_echo
}

// The beam reaches only the first `open_gates` of the ray.
pub simd fn classify(ray: Ray, open_gates: Size, edit classes: [Class]) {
  require classes.size == ray.gates, open_gates <= ray.gates
  claim every gate in 0..open_gates { classes[gate] == class_of(ray.echo(gate)) }
  claim every gate in open_gates..ray.gates { classes[gate] is :unseen }

  var start: Size = 0
  while start < open_gates {
    end = min(start + stretch, open_gates)
    if has_no_echo(ray, start, end) {
      for gate in start..end {
        classes[gate] = if ray.echo(gate).strength == not_measured { :unseen } else { :dry }
      }
    } else {
      for gate in start..end { classes[gate] = class_of(ray.echo(gate)) }
    }

    start = end
  }

  classes[open_gates..].fill(:unseen)
}
