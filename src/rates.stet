// Turns classified echoes into rain rates, by the forecasters' own power laws.
part proofs/rates

import json { Json }
import ./classes { Class, stretch }
import ./sweep { Echo, Ray }

// These ranges are far wider than any published law. They catch a Z = aR^b law that was entered
// without being turned round, and they keep every rate well inside an F32.
type Scale = F64 where 0.000_001 <= it <= 10.0
type StrengthPower = F64 where 0.0 < it <= 2.0
type FlatnessPower = F64 where -10.0 <= it <= 10.0
type Decibels = Decimal(2) where 0 <= it <= 100

// Each law gives millimeters an hour as a * Z^b, or as a * Z^b * Zdr^c, in linear units.
pub data RoundDrops { a: Scale, b: StrengthPower }

// Flatness tells the size of the drops, but only in rain that's strong and flat enough.
pub data FlatDrops {
  a: Scale,
  b: StrengthPower,
  c: FlatnessPower,
  from_dbz: Decibels = 30,
  from_db: Decibels = 0.5,
}

// Strength above the cap comes from ice, and isn't counted.
pub data Hail { a: Scale, b: StrengthPower, cap_dbz: Decibels = 53 }

pub data Formulas { round_drops: RoundDrops, flat_drops: FlatDrops, hail: Hail? }
pub Formulas is Json

pub type Formula = round_drops | flat_drops | hail

// A power law is a straight line in logarithms, and echoes are already in decibels. So a rate
// takes two multiplications and one power of 2.
data Line { start: F32, per_strength: F32, per_flatness: F32 }

// Ten times as much is 1,000 hundredths of a decibel more.
const per_unit = F64(10).log2() / 1000.0

fn Line.new(a: F64, b: F64, c: F64) -> Line {
  Line { start: F32(a.log2()), per_strength: F32(b * per_unit), per_flatness: F32(c * per_unit) }
}

// The formulas, in the form that the vector loop needs.
pub type Converter {
  round_drops: Line,
  flat_drops: Line,
  hail: Line,
  flat_from_strength: i16,
  flat_from_flatness: i16,
  hail_cap: i16,
  pub readonly has_hail_formula: Bool,
}

pub fn Converter.new(formulas: Formulas) -> Converter {
  claim result.has_hail_formula == (formulas.hail is not none)

  (round, flat) = (formulas.round_drops, formulas.flat_drops)
  hail = formulas.hail else Hail { a: 1.0, b: 1.0 }  // No rate comes from this stand-in.
  Converter {
    round_drops: Line(round.a, round.b, 0.0),
    flat_drops: Line(flat.a, flat.b, flat.c),
    hail: Line(hail.a, hail.b, 0.0),
    flat_from_strength: i16(flat.from_dbz.units),
    flat_from_flatness: i16(flat.from_db.units),
    hail_cap: i16(hail.cap_dbz.units),
    has_hail_formula: formulas.hail is not none,
  }
}

inline fn Converter.has_formula(self, class: Class) -> Bool {
  (class is :rain) | ((class is :hail) & @has_hail_formula)
}

// Whether the radar can say how hard it rained in such a cell, even if that's not at all.
pub inline fn Converter.observes(self, class: Class) -> Bool {
  claim result == (class is :rain | :dry or (class is :hail and @has_hail_formula))

  (class is :dry) | @has_formula(class)
}

pub inline fn Converter.is_flat(self, echo: Echo) -> Bool {
  (echo.strength >= @flat_from_strength) & (echo.flatness >= @flat_from_flatness)
}

pub fn Converter.formula(self, class: Class, echo: Echo) -> Formula? {
  if not @has_formula(class) { return none }
  if class is :hail { :hail } else if @is_flat(echo) { :flat_drops } else { :round_drops }
}

// Within 3 parts in a million, for x from -126 to 127. test/every_exponent.stet tries each x
// that a rate can have.
pub inline fn power_of_two(x: F32) -> F32 {
  // Adding 1.5 * 2^23 rounds x to a whole number, in the lowest bits. 127 is an exponent's bias.
  rounder: F32 = 12_582_912.0 + 127.0
  rounded = x + rounder
  fraction = x - (rounded - rounder)
  near_one = F32(0.009_570_102)
    .mul_add(fraction, 0.055_917_86)
    .mul_add(fraction, 0.240_247_45)
    .mul_add(fraction, 0.693_121_8)
    .mul_add(fraction, 0.999_999_3)
  near_one * F32.from_bits(rounded.bits() <<% 23)
}

// Both lines are worked out and one is kept, since lanes can't branch.
inline fn Converter.rain_exponent(self, echo: Echo, is_flat: Bool) -> F32 {
  strength = F32(echo.strength)
  round = strength.mul_add(@round_drops.per_strength, @round_drops.start)
  flat = strength.mul_add(
    @flat_drops.per_strength,
    F32(echo.flatness).mul_add(@flat_drops.per_flatness, @flat_drops.start),
  )

  if is_flat { flat } else { round }
}

inline fn Converter.hail_exponent(self, echo: Echo) -> F32 {
  F32(min(echo.strength, @hail_cap)).mul_add(@hail.per_strength, @hail.start)
}

pub inline fn Converter.rain_rate(self, echo: Echo, is_flat: Bool) -> F32 {
  power_of_two(@rain_exponent(echo, is_flat))
}

pub inline fn Converter.hail_rate(self, echo: Echo) -> F32 { power_of_two(@hail_exponent(echo)) }

// A cell's rate in millimeters an hour, or 0 if it has no formula. Every command's rates are proved
// to be this one.
pub inline fn Converter.rate(self, class: Class, echo: Echo) -> F32 {
  claim identical(result, match class {
    :rain => @rain_rate(echo, @is_flat(echo))
    :hail if @has_hail_formula => @hail_rate(echo)
    :hail | :clutter | :dry | :unseen => 0.0
  })

  (hail, rain) = (@hail_exponent(echo), @rain_exponent(echo, @is_flat(echo)))
  rate = power_of_two(if class is :hail { hail } else { rain })
  if @has_formula(class) { rate } else { 0.0 }
}

// Gives each cell its rate in millimeters an hour. That's 0 for a cell with no formula, so ask
// `observes` before you take a 0 to mean dry.
pub simd fn Converter.convert(self, ray: Ray, classes: [Class], edit rates: [F32]) {
  require classes.size == ray.gates, rates.size == ray.gates
  claim every gate in 0..ray.gates { identical(rates[gate], @rate(classes[gate], ray.echo(gate))) }
  claim every gate in 0..ray.gates {
    if classes[gate] is :clutter | :dry | :unseen { rates[gate] == 0.0 }
  }

  claim every gate in 0..ray.gates {
    if classes[gate] is :hail and not @has_hail_formula { rates[gate] == 0.0 }
  }

  var start: Size = 0
  while start < ray.gates {
    end = min(start + stretch, ray.gates)
    var any_formula: u8 = 0
    for gate in start..end { any_formula |= u8(@has_formula(classes[gate])) }
    if any_formula == 0 {
      rates[start..end].fill(0.0)
    } else {
      for gate in start..end { rates[gate] = @rate(classes[gate], ray.echo(gate)) }
    }

    start = end
  }
}

// The base-2 logarithm of a * Z^b * Zdr^c, for an echo in hundredths of a decibel.
spec fn log_of_law(log_a: F64, b: F64, c: F64, strength: i16, flatness: i16) -> F64 {
  log_a + (b * F64(strength) + c * F64(flatness)) / 1000.0 * 3.321_928_094_887_362
}

// `a` is from 0.000001 to 10, so its logarithm is in this range. The prover can't follow `log2`.
spec fn has_usual_log(a: F64) -> Bool { -19.94 <= a.log2() <= 3.33 }

// Raising 2 to an exponent that's this close is less than 0.0014% out.
spec fn is_close(exponent: F32, exact: F64) -> Bool {
  (F64(exponent) - exact).abs() <= 0.000_02 and exponent.abs() <= 64.0
}

// Rain takes the law for its kind of drops, with any coefficients that a site may have.
pub proof fn rain_exponents_are_close(formulas: Formulas, echo: Echo) {
  spec (round, flat) = (formulas.round_drops, formulas.flat_drops)
  spec converter = Converter(formulas)
  spec is_flat = echo.strength >= flat.from_dbz.units and echo.flatness >= flat.from_db.units

  require classes.class_of(echo) is :rain, has_usual_log(round.a), has_usual_log(flat.a)

  claim identical(converter.rate(:rain, echo), power_of_two(converter.rain_exponent(echo, is_flat)))
  claim if is_flat {
    is_close(
      converter.rain_exponent(echo, true),
      log_of_law(flat.a.log2(), flat.b, flat.c, echo.strength, echo.flatness),
    )
  } else {
    is_close(
      converter.rain_exponent(echo, false),
      log_of_law(round.a.log2(), round.b, 0.0, echo.strength, 0),
    )
  }

  round_line_is_close(converter.round_drops, round.a.log2(), round.b, echo.strength)
  flat_line_is_close(
    converter.flat_drops,
    flat.a.log2(),
    flat.b,
    flat.c,
    echo.strength,
    echo.flatness,
  )
}

pub proof fn hail_exponents_are_close(formulas: Formulas, hail: Hail, echo: Echo) {
  spec converter = Converter(formulas)
  spec capped = i16(min(echo.strength, hail.cap_dbz.units))

  require classes.class_of(echo) is :hail,
    identical(formulas.hail, some(hail)),
    has_usual_log(hail.a)

  claim identical(converter.rate(:hail, echo), power_of_two(converter.hail_exponent(echo)))
  claim is_close(converter.hail_exponent(echo), log_of_law(hail.a.log2(), hail.b, 0.0, capped, 0))

  round_line_is_close(converter.hail, hail.a.log2(), hail.b, capped)
}
