const hour = Period { from: 0, length: 3600 }

test "a sweep holds until the next one" {
  expect shares([0, 298, 601, 3500], hour, 600) == [298, 303, 600, 100]
}

test "a sweep counts only for its time inside the period" {
  expect shares([-900, -100, 3599, 3600, 9000], hour, 600) == [0, 500, 1, 0, 0]
}

test "no sweeps, no shares" { expect shares([], hour, 600).is_empty() }

test "each second goes to the latest sweep, if that's recent enough" (
  offsets: List<i8>,
  length: u8,
  longest: u8,
) {
  times = offsets.map(offset => Int(offset)).sorted()
  period = Period { from: -20, length: u32(length) + 1 }
  var expected = List.filled(times.size, u32(0))
  for second in period.from..period.from + period.length {
    latest = times.find_last_where(time => time <= second) else continue
    if second < times[latest] + longest { expected[latest] += 1 }
  }

  expect shares(times, period, longest) == expected
}
