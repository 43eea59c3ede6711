// Which ground a district has, however far away, narrow or oddly drawn it is.
import server/scenarios { run_command }
import /src/geo { Place }
import /src/main {
  hour, peak_rows, plain_totals, refused, run_peaks, totals, with_equator, with_plain,
  write_districts, write_gauges, write_halves, write_sweep,
}
import /src/samples { clear_air, cloudburst, downpour, gap, quarters, shower, steady_rain }
import /src/shapes { Ring, box, district }
import /src/site_file { Hill, SiteFile, equator_site, plain_site, write_site }
import /src/sweep { Grid }

test "a box of one degree has its area on the ellipsoid" with scenarios {
  with_plain(() => {
    write_districts([district("Degree", [[box(72.5, 18.5, 73.5, 19.5)]])])
    expect plain_totals("rain").0.starts_with("Degree,11654.8,")
  })
}

test "a long border stays on its parallel, and so out of range" with scenarios {
  with_equator(() => {
    write_site(SiteFile { ..equator_site, latitude: 19.0 })
    write_districts([district("South", [[box(-5.0, 18.0, 5.0, 18.7)]])])
    expect totals("wet dry").stdout.lines()[1].ends_with(",,,0.00,0.00,100.00")
  })
}

test "a storm still counts where two parts of a district overlap" with scenarios {
  with_equator(() => {
    write_sweep("storm", 0, quarters, (_, gate) => [downpour, clear_air][min(gate, 1)])
    whole = box(0.0, -0.07, 0.2, 0.1)
    write_districts([district("Town", [[whole]])])
    wanted = totals("storm")
    write_districts([district("Town", [[box(0.0, -0.07, 0.1, 0.1)], [whole]])])
    expect totals("storm").stdout == wanted.stdout
  })
}

test "a lake is left out, and ground that's in two polygons counts once" with scenarios {
  with_plain(() => {
    write_halves("a", 0, [steady_rain; 4], [clear_air; 4])
    write_districts([
      district("Lakeside", [[box(72.9, 18.9, 73.2, 19.1), box(73.05, 18.95, 73.14, 19.05)]]),
      district("Twice", [[box(72.9, 18.9, 73.1, 19.1)], [box(73.05, 18.9, 73.2, 19.1)]]),
    ])
    expect run_command("totals {hour} --districts districts a").stdout.lines()[1..]
      == ["Lakeside,594.4,4.77,4.77,100.00,0.00,0.00", "Twice,699.3,5.23,5.23,100.00,0.00,0.00"]
  })
}

test "a district on the other side of the earth is unseen" with scenarios {
  with_equator(() => {
    write_sweep("wide", 0, Grid { ..quarters, gates: 25 }, (_, _) => shower)
    write_districts([district("Opposite", [[box(179.9, -0.1, -179.9, 0.1)]])])
    expect totals("wide").stdout.lines()[1] == "Opposite,492.4,,,0.00,0.00,100.00"
  })
}

test "a river that runs past the radar and out of range is mostly unseen" with scenarios {
  with_equator(() => {
    // It's 55 m wide and 100 km long, and 31.1 km of it are in range.
    write_districts([district("River", [[box(-0.01, -0.000_25, 0.89, 0.000_25)]])])
    cells = totals("wet dry").stdout.lines()[1].split(',').map(cell => Text(cell))
    expect cells[1] == "5.5"
    expect cells[4].to_float() is some(observed) and (observed - 31.1).abs() < 0.2
  })
}

test "a district with no area is refused" with scenarios {
  with_equator(() => {
    write_districts([district("Dot", [[box(0.1, 0.1, 0.1, 0.1)]])])
    expect totals("wet") == refused("the district Dot has no area that can be measured")
  })
}

test "so is one that's too thin to measure" with scenarios {
  with_equator(() => {
    write_districts([district("Wire", [[box(-0.01, -1e-8, 0.89, 1e-8)]])])
    expect totals("wet") == refused("the district Wire has no area that can be measured")
  })
}

test "but a ditch isn't" with scenarios {
  // It's 2.2 m or 22 cm wide, and 31 km of its 100 are in range.
  (half, km2) = each((0.000_01, "0.2"), (0.000_001, "0.0"))
  ring = box(-0.01, -half, 0.89, half)
  with_equator(() => {
    write_site(SiteFile { ..equator_site, latitude: 45.0 })
    moved = ring.map(((east, north)) => (east * 1.412, north + 45.0))
    write_districts([district("Ditch", [[moved]])])
    cells = totals("wet dry").stdout.lines()[1].split(',').map(cell => Text(cell))
    expect cells[1] == km2
    expect cells[4].to_float() is some(observed) and (observed - 31.05).abs() < 0.2
  })
}

test "nor is one that has to be measured again, since the first sweep has another grid"
    with scenarios {
  with_plain(() => {
    write_halves("late", 3600, [clear_air], [clear_air])
    write_districts([district("Ditch", [[box(73.05, 19.01, 73.53, 19.010_018)]])])
    result = run_command("totals {hour} --districts districts late rain")
    expect result.stdout.lines()[1..] == ["Ditch,0.1,7.84,7.84,100.00,0.00,0.00"]
    expect result.stderr.starts_with("1 of 2 sweeps used")
  })
}

test "the first district with no area is named, and none of the others is printed" with scenarios {
  with_plain(() => {
    write_districts([
      district("Plain", [[box(73.1, 18.9, 73.3, 19.1)]]),
      district("Dot", [[box(73.1, 19.0, 73.1, 19.0)]]),
      district("Line", [[box(73.1, 19.0, 73.2, 19.0)]]),
    ])
    expect run_peaks("07:00:00", "--mm 5 rain")
      == refused("the district Dot has no area that can be measured")
  })
}

test "a cloudburst counts in the only corner that was seen, however small" with scenarios {
  with_plain(() => {
    // This reaches 10 cm into the east.
    write_districts([district("Edge", [[box(72.93, 19.11, 73.000_001, 19.16)]])])
    write_halves("a", 0, [clear_air, cloudburst], [gap, gap])
    expect peak_rows("07:00:00", "--mm 100 a")
      == ["Edge,40.8,over,0.0,0.0,40.8,123.10,19.000,73.142,2027-07-01T06:48:45Z"]
    write_halves("a", 0, [gap, gap], [clear_air, clear_air])
    expect peak_rows("07:00:00", "--mm 100 a") == ["Edge,40.8,unknown,0.0,40.8,0.0,,,,"]
  })
}

test "a border along the side of a cell has no ground in it" with scenarios {
  with_plain(() => {
    write_districts([district("Half", [[box(72.9, 18.9, 73.0, 19.1)]])])
    write_halves("a", 0, [cloudburst, gap], [clear_air, clear_air])
    expect peak_rows("07:00:00", "--mm 100 a") == ["Half,233.1,under,0.0,233.1,0.0,,,,"]
  })
}

// Eight rays of 24 gates, with a cloudburst in some of each ray's gates.
fn write_ring_of_rain(from_gate: Int, to_gate: Int) {
  write_sweep("a", 0, Grid { rays: 8, gates: 24, gate_cm: 1_000_000 }, (_, gate) => {
    if from_gate <= gate < to_gate { cloudburst } else { clear_air }
  })
}

test "far ground has its own rain, and its own blocked beam" with scenarios {
  with_plain(() => {
    write_ring_of_rain(22, 23)
    write_site(SiteFile {
      ..plain_site,
      blocked: [Hill { from_deg: 45, to_deg: 90, beyond_km: 30.0 }],
    })

    write_districts([
      district("Ward", [[box(73.001, 21.07, 73.018, 21.075_5)]]),
      district("Hamlet", [[box(74.349_5, 20.264, 74.352_5, 20.267)]]),
    ])
    expect peak_rows("07:00:00", "--mm 50 a") == [
      "Ward,1.1,over,1.1,0.0,0.0,123.10,20.876,73.827,2027-07-01T06:24:23Z",
      "Hamlet,0.1,unknown,0.0,0.0,0.1,,,,",
    ]
    write_gauges(["Ward,21.073,73.009,123.1", "Hamlet,20.2655,74.351,20"])
    expect run_command("gauges {hour} --gauges gauges a").stdout.lines()[1..]
      == ["Ward,123.10,123.10,1.000,wet", "Hamlet,20.00,,,unobserved"]
  })
}

test "a strip that points at the radar counts, in one polygon or in many" with scenarios {
  parts = each(1, 50)
  strip: List<List<Ring>> = List.filled_by(parts, part => {
    (from, to) = (F64(part) / F64(parts), F64(part + 1) / F64(parts))
    [box(72.999_29, 20.0 + from, 73.000_71, 20.0 + to)]
  })

  with_plain(() => {
    write_ring_of_rain(4, 24)
    town = district("Town", strip + [[box(72.9, 18.9, 73.1, 19.1)]])
    write_districts([town])
    expect peak_rows("07:00:00", "--mm 50 --least-km2 10 a")
      == ["Town,482.6,over,16.4,466.2,0.0,123.10,19.959,73.420,2027-07-01T06:24:23Z"]
    write_site(SiteFile {
      ..plain_site,
      blocked: [Hill { from_deg: 315, to_deg: 45, beyond_km: 40.0 }],
    })

    expect plain_totals("a").0 == "Town,482.6,0.00,0.00,96.60,0.00,3.40"
  })
}

test "so does a large district's panhandle" with scenarios {
  ring: Ring = [
    (72.5, 19.5),
    (72.5, 18.5),
    (73.5, 18.5),
    (73.5, 19.5),
    (73.000_5, 19.5),
    (73.000_5, 20.3),
    (72.999_5, 20.3),
    (72.999_5, 19.5),
  ]

  with_plain(() => {
    write_ring_of_rain(8, 24)
    write_districts([district("Pan", [[ring]])])
    expect peak_rows("07:00:00", "--mm 50 --least-km2 2 a")
      == ["Pan,11664.1,over,6.7,11657.4,0.0,123.10,19.709,73.310,2027-07-01T06:24:23Z"]
  })
}

type Step = Int where 0 <= it <= 3

// The hidden ground starts 5 m inside the sector, and is one polygon or a row of them.
test "ground behind a blocked beam is never dry or under, wherever it lies" (
  radar: Place,
  ray: u8,
  distance: u8,
  width: Step,
  parts: Step,
  is_beside_a_town: Bool,
) with scenarios {
  site_place = Place { ..radar, latitude: radar.latitude * 0.9 }
  (from_deg, near_km) = (45 * (Int(ray) % 7), 40.0 + 1.7 * F64(distance))
  (wide_km, count) = ([0.15, 0.05, 0.5, 2.0][width], [1, 2, 20, 50][parts])
  var polygons = List.filled_by(count, part => {
    [(part, 0.0), (part + 1, 0.0), (part + 1, wide_km), (part, wide_km)].map(((cut, aside)) => {
      km = near_km + 2.0 * F64(cut) / F64(count)
      bearing = F64(from_deg).to_radians() + (0.005 + aside) / km
      place = geo.Polar { bearing, km }.place(site_place)
      (F64(place.longitude), F64(place.latitude))
    })
  })

  if is_beside_a_town {
    polygons.push([0.0, 2.0, 4.0].map(bearing => {
      place = geo.Polar { bearing, km: 10.0 }.place(site_place)
      (F64(place.longitude), F64(place.latitude))
    }))
  }

  with_plain(() => {
    write_site(SiteFile {
      ..plain_site,
      latitude: site_place.latitude,
      longitude: site_place.longitude,
      blocked: [Hill { from_deg, to_deg: from_deg + 45, beyond_km: 30.0 }],
    })

    write_sweep("a", 0, Grid { rays: 8, gates: 50, gate_cm: 1_000_000 }, (_, _) => clear_air)
    write_districts([district("Hidden", polygons.map(ring => [ring]))])
    expect peak_rows("07:00:00", "--mm 1 --least-km2 5 a")[0].contains(",unknown,")
    row = plain_totals("a").0
    if is_beside_a_town {
      [_, some(km2), _, _, _, _, some(unseen)] =
        row.split(',').map(cell => cell.to_float()) else panic("{row} lacks a figure")
      wanted = 100.0 * 2.0 * wide_km / km2
      expect (unseen - wanted).abs() <= 0.005 + 0.002 * wanted
    } else {
      expect row.ends_with(",,,0.00,0.00,100.00")
    }
  })
}
