import ./samples { quarters }
import ./shapes { box, outline_of }

const dry = Peak { hundredths: 0, verdict: :under, has_gap: false }
const unseen = Peak { hundredths: 0, verdict: :unknown, has_gap: true }

fn over(hundredths: Int, reached: u32) -> Peak {
  Peak { hundredths, verdict: :over(reached), has_gap: false }
}

// Each quarter has the same peak all the way out. The sides are in kilometers from the radar.
fn of_box(
  rays: [Peak; 4],
  west: F64,
  south: F64,
  east: F64,
  north: F64,
  least: LeastKm2? = none,
) -> DistrictPeak {
  outline = outline_of([box(west, south, east, north)])
  (peaks, areas) = (Peaks { rays: rays.map(peak => List.filled(3, peak)) }, GateAreas(quarters))
  ground = Footprint.of([outline], areas) else panic("the box has an area")
  of_district(peaks, ground, Border([outline], quarters), areas, least)
}

fn areas_of(found: DistrictPeak) -> Text {
  [found.over_km2, found.under_km2, found.unknown_km2].map(km2 => km2.text()).join(" ")
}

test "the areas are the district's own ground in each kind of cell" {
  found = of_box([over(9000, 5), dry, unseen, dry], -1.0, -2.0, 4.0, 3.0)
  expect areas_of(found) == "12.0 11.0 2.0" and found.verdict == :over(5)
}

test "an area is rounded as `totals` prints it" (twentieths: u32) {
  for km2 in [0.0, 0.15, 0.25, 4.65, 510_000_000.05, F64(twentieths) / 20.0] {
    expect as_printed(km2).text() == km2.to_fixed(1)
  }
}

test "the first cell to reach the threshold needn't be the wettest" {
  found = of_box([over(9000, 7), over(8000, 5), dry, over(9001, 9)], -1.0, -2.0, 4.0, 3.0)
  expect found.verdict == :over(5)
    and found.wettest == Wettest { cell: Cell { ray: 3, gate: 0 }, hundredths: 9001 }
}

test "a tie goes to the first ray, and then to the first gate" {
  damp = Peak { hundredths: 1, verdict: :unknown, has_gap: false }
  expect of_box([dry, damp, damp, damp], -9.0, -25.0, 9.0, -12.0).wettest
    == Wettest { cell: Cell { ray: 1, gate: 1 }, hundredths: 1 }
}

test "a district that's dry all over is under, and has no wettest cell" {
  found = of_box([dry, unseen, over(9000, 5), unseen], 0.0, 0.0, 4.0, 3.0)
  expect found.verdict is :under and found.wettest is none and areas_of(found) == "0.0 12.0 0.0"
}

test "a strip that's too thin to measure still decides the verdict" {
  (beside, verdict) = each((over(9000, 5), Verdict.over(5)), (unseen, Verdict.unknown))
  found = of_box([dry, dry, dry, beside], -0.000_1, 12.0, 4.0, 15.0)
  expect found.verdict == verdict and areas_of(found) == "0.0 12.0 0.0"
}

test "ground that's out of range is unknown, however little" {
  expect of_box([dry; 4], 12.0, 20.0, 18.0, 24.0).verdict is :under
  expect of_box([dry; 4], 12.0, 20.0, 18.0, 24.001).verdict is :unknown
  far = of_box([over(9000, 5); 4], 30.0, 30.0, 32.0, 33.0)
  expect far.verdict is :unknown and far.wettest is none and areas_of(far) == "0.0 0.0 6.0"
}

test "over ground is added together, though it doesn't touch and went over at different times" {
  rays = [over(9000, 7), dry, over(8000, 5), dry]
  found = of_box(rays, -1.0, -4.0, 5.0, 1.0, least: 9.0)
  expect areas_of(found) == "9.0 21.0 0.0" and found.verdict == :over(5)
  expect of_box(rays, -1.0, -4.0, 5.0, 1.0, least: 9.1) == DistrictPeak { ..found, verdict: :under }
}

test "a speck is judged by the printed areas, and not by the exact ones" {
  rays = [dry, dry, dry, over(9000, 5)]
  expect of_box(rays, -0.96, 1.0, 4.0, 2.0, least: 1.0).verdict == :over(5)
  expect of_box(rays, -0.94, 1.0, 4.0, 2.0, least: 1.0).verdict is :under

  // These are printed as 1.0 of 2.0, and then as 1.0 of 2.1.
  expect of_box(rays, -0.96, 1.0, 1.07, 2.0, least: 5.0).verdict == :over(5)
  expect of_box(rays, -1.04, 1.0, 1.02, 2.0, least: 5.0).verdict is :under
}

test "a strip that's too thin to measure is a speck, unless the whole district is as small" {
  rays = [dry, dry, dry, over(9000, 5)]
  expect of_box(rays, -0.000_1, 12.0, 4.0, 15.0, least: 0.1).verdict is :under
  farm = of_box(rays, -0.3, 12.0, -0.2, 12.1, least: 0.1)
  expect farm.km2 == 0.0 and farm.verdict == :over(5)
}

test "a district with a speck is unknown if any ground is unknown or out of range, or had a gap" {
  speck = over(9000, 5)
  expect of_box([dry, dry, dry, speck], -1.0, -1.0, 4.0, 3.0, least: 5.0).verdict is :under
  expect of_box([dry, dry, unseen, speck], -1.0, -1.0, 4.0, 3.0, least: 5.0).verdict is :unknown
  expect of_box([dry, dry, dry, speck], -1.0, 28.0, 4.0, 30.0, least: 5.0).verdict is :unknown
  west = each(-1.0, -0.000_1)
  expect of_box(
    [dry, dry, dry, Peak { ..speck, has_gap: true }],
    west,
    1.0,
    4.0,
    3.0,
    least: 5.0,
  ).verdict is :unknown
}
