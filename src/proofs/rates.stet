// How far rounding to F32s can move a line.
part of rates

spec fn Line.is_of(self, log_a: F64, b: F64, c: F64) -> Bool {
  identical(@start, F32(log_a))
    and identical(@per_strength, F32(b * per_unit))
    and identical(@per_flatness, F32(c * per_unit))
}

proof fn round_line_is_close(line: Line, log_a: F64, b: F64, strength: i16) {
  require line.is_of(log_a, b, 0.0), -19.94 <= log_a <= 3.33, 0.0 < b <= 2.0, 0 <= strength < 8000
  claim is_close(
    F32(strength).mul_add(line.per_strength, line.start),
    log_of_law(log_a, b, 0.0, strength, 0),
  )
}

proof fn flat_line_is_close(line: Line, log_a: F64, b: F64, c: F64, strength: i16, flatness: i16) {
  require line.is_of(log_a, b, c), -19.94 <= log_a <= 3.33, 0.0 < b <= 2.0, -10.0 <= c <= 10.0
  require 0 <= strength < 6000, -150 < flatness < 600
  claim is_close(
    F32(strength).mul_add(line.per_strength, F32(flatness).mul_add(line.per_flatness, line.start)),
    log_of_law(log_a, b, c, strength, flatness),
  )
}
