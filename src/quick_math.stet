// Quicker versions of a few functions, for the loops that measure districts.

// Unlike `min` and `max`, these take one instruction. They return `b` if `a` isn't a number.
pub inline fn smaller(a: F64, b: F64) -> F64 {
  if a < b { a } else { b }
}

pub inline fn larger(a: F64, b: F64) -> F64 {
  if a > b { a } else { b }
}

// A sine takes far less work if its angle is below this, in radians.
pub const small_angle = 0.05

// The terms that the short series leaves out are too small for an F64 to hold.
pub inline fn sine(angle: F64, is_small: Bool) -> F64 {
  if not is_small { return angle.sin() }
  square = angle * angle
  series = square.mul_add(-1.0 / 5040.0, 1.0 / 120.0).mul_add(square, -1.0 / 6.0)
  (angle * square).mul_add(series, angle)
}
