const hour = Period { from: 0, length: 3600 }

test "a sweep holds until the next one" {
  expect shares([0, 298, 601, 3500], hour, 600) == [298, 303, 600, 100]
}

test "a sweep counts only for its time inside the period" {
  expect shares([-900, -100, 3599, 3600, 9000], hour, 600) == [0, 500, 1, 0, 0]
}

test "no sweeps, no shares" { expect shares([], hour, 600).is_empty() }

test "each second goes to the latest sweep, if that's recent enough" (
  offsets: List<i8>,
  length: u8,
  longest: u8,
) {
  times = offsets.map(offset => Int(offset)).sorted()
  period = Period { from: -20, length: u32(length) + 1 }
  var expected = List.filled(times.size, u32(0))
  for second in period.from..period.from + period.length {
    latest = times.find_last_where(time => time <= second) else continue
    if second < times[latest] + longest { expected[latest] += 1 }
  }

  expect shares(times, period, longest) == expected
}

test "a window stops wherever either of its ends meets a change" {
  expect slides([-100, 1000], hour, 1500, 1800) == [
    Slide { from: 0, to: 1000, gained: 0, lost: none },
    Slide { from: 1000, to: 1800, gained: 1, lost: none },
    Slide { from: 1800, to: 2500, gained: 1, lost: 0 },
    Slide { from: 2500, to: 2800, gained: none, lost: 0 },
    Slide { from: 2800, to: 3600, gained: none, lost: 1 },
  ]
}

test "a window gains each second once, and loses it a window later" (
  offsets: List<i8>,
  length: u8,
  longest: u8,
  window: u8,
) {
  times = offsets.map(offset => Int(offset)).sorted()
  period = Period { from: -20, length: u32(length) + 1 }
  owners = List.filled_by(period.length, second => {
    latest = try times.find_last_where(time => time <= period.from + second)
    if period.from + second < times[latest] + longest { Size.of(latest) } else { none }
  })

  var second = 0
  for slide in slides(times, period, longest, window) {
    for _ in slide.from..slide.to {
      expect slide.gained == owners[second]
      expect slide.lost == if second < window { none } else { owners[second - window] }
      second += 1
    }
  }

  expect second == period.length
}
