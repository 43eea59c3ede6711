import ./plain
import ./timeline { Period }

fn rain(mm_per_hour: F64) -> Sample {
  Sample { rate: rate_of(mm_per_hour) else panic("it's a real rate"), is_observed: true }
}

const unseen = Sample {}
const hail = Sample { is_lost_hail: true }

// Each spell has its seconds. Together they make up the period.
fn peak_of(spells: [(Int, Sample)], mm: Threshold, window: Seconds) -> Peak {
  times = List.filled_by(spells.size, index => spells[..index].sum(spell => spell.0))
  period = Period { from: 0, length: u32(spells.sum(spell => spell.0)) }
  var watch = Watch()
  for slide in timeline.slides(times, period, period.length, window) {
    gained = slide.gained.map(index => spells[index].1) else unseen
    lost = slide.lost.map(index => spells[index].1) else unseen
    watch.slide(Warning { mm, window }, slide, gained, lost)
  }

  watch.peak()
}

test "a storm is found whole, wherever it starts" {
  before = each(1, 1799, 3599, 3601)
  expect peak_of([(before, rain(0.0)), (3600, rain(120.0)), (900, rain(0.0))], 120, 3600)
    == Peak { hundredths: 12_000, verdict: :over(u32(before + 3600)), has_gap: false }
}

test "rain that has left the window doesn't count" {
  spells = [(600, rain(60.0)), (3000, rain(0.0)), (600, rain(60.0))]
  expect peak_of(spells, 10.01, 3600) == Peak { hundredths: 1000, verdict: :under, has_gap: false }
  expect peak_of(spells, 10.01, 3601)
    == Peak { hundredths: 1002, verdict: :over(3601), has_gap: false }
}

test "a depth is compared as it's printed" {
  expect peak_of([(3600, rain(9.995_1))], 10, 3600)
    == Peak { hundredths: 1000, verdict: :over(3600), has_gap: false }
  expect peak_of([(3600, rain(9.994_9))], 10, 3600)
    == Peak { hundredths: 999, verdict: :under, has_gap: false }
}

test "a tenth of a window may be missed, and no more" {
  for (missed, verdict) in [(360, Verdict.under), (361, Verdict.unknown)] {
    spells = [(5000, rain(0.0)), (missed, unseen), (50_000, rain(0.0))]
    expect peak_of(spells, 10, 3600).verdict == verdict
  }
}

test "missed time counts against under, but never toward over" {
  spells = [(3240, rain(10.0)), (360, unseen)]
  expect peak_of(spells, 10, 3600) == Peak { hundredths: 900, verdict: :unknown, has_gap: false }
  expect peak_of(spells, 10.01, 3600).verdict is :under
}

test "a second of hail leaves a cell unknown, unless it's over" {
  expect peak_of([(1, hail), (7200, rain(1.0))], 10, 3600).verdict is :unknown
  expect peak_of([(7000, hail), (200, rain(180.0))], 10, 3600).verdict == :over(7200)
}

test "a cell that's over still has a gap, after hail or over a tenth of a window missed" {
  (seconds, sample, has_gap) = each((360, unseen, false), (361, unseen, true), (1, hail, true))
  var spells: List<(Int, Sample)> = [(5000, rain(0.0)), (600, rain(120.0)), (5000, rain(0.0))]
  spells.insert(each(0..=3), (seconds, sample))
  peak = peak_of(spells, 10, 3600)
  expect peak.verdict is :over(_) and peak.has_gap == has_gap
}

test "the heaviest rain there can be fits, for the longest period" {
  longest = u32.max_value()
  peak = peak_of([(longest, rain(3.6e19))], 10_000, longest)
  expect peak.verdict == :over(1) and peak.hundredths == i128(longest) * 1_000_000_000_000_000_000
  expect rate_of(3.7e19) is none
}

test "a cell's peak is the plain version's" (first: u8, drawn: [(u8, u8); 8], size: u8) {
  // Outages are short and hail is rare, so that cells of all three kinds turn up.
  spells = [(Int(first) + 1, rain(20.0))] + drawn[..].map(((length, kind)) => match kind {
    255 => (1, hail)
    0..=40 => (Int(length % 8) + 1, unseen)
    else => (Int(length % 64) + 1, rain(F64(kind % 64)))
  })

  seconds = spells.flat_map(((length, sample)) => List.filled(length, plain.Second {
    rate: if sample.is_observed { F64(Int(sample.rate >> 30)) } else { none },
    is_lost_hail: sample.is_lost_hail,
  }))

  window = size % seconds.size + 1
  most = Int(plain.peak(seconds, 1, window).hundredths)
  for hundredths in [most / 2, most, most + 1, most + most / 20, 2 * most] {
    mm = Threshold.units(max(hundredths, 1))
    expect peak_of(spells, mm, u32(window)) == plain.peak(seconds, mm.units, window)
  }
}
