test "the short series is as good as the sine" (step: i16) {
  angle = small_angle * F64(step) / 32_768.0
  expect (sine(angle, true) - angle.sin()).abs() <= 2.0 * F64.epsilon() * angle.abs()
}
