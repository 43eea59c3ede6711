// Over ground that `--least-km2` makes too little to flag its district.
import server/scenarios
import /src/main { peak_rows, with_halves, write_halves }
import /src/samples { clear_air, cloudburst, gap, hailstones, moths, steady_rain }

// An hour of cloudburst in the east's second gate, with steady rain all round it.
fn write_cloudburst() {
  write_halves("a", 0, [steady_rain, cloudburst, steady_rain], [steady_rain; 3])
}

test "--least-km2 doesn't flag a district for a speck, which can still be seen" with scenarios {
  with_halves(["Edge", "East", "West"], () => {
    write_cloudburst()
    others: List<Text> = [
      "East,42.0,over,42.0,0.0,0.0,123.10,19.000,73.142,2027-07-01T06:48:45Z",
      "West,42.0,under,0.0,42.0,0.0,7.84,19.000,72.858,",
    ]

    expect peak_rows("07:00:00", "--mm 100 --least-km2 5 a")
      == ["Edge,55.9,under,4.8,51.2,0.0,123.10,19.000,73.142,"] + others
    expect peak_rows("07:00:00", "--mm 100 a")
      == ["Edge,55.9,over,4.8,51.2,0.0,123.10,19.000,73.142,2027-07-01T06:48:45Z"] + others
  })
}

test "exactly --least-km2 is no speck" with scenarios {
  with_halves(["Edge"], () => {
    write_cloudburst()
    expect peak_rows("07:00:00", "--mm 50 --minutes 30 --least-km2 4.8 a")
      == ["Edge,55.9,over,4.8,51.2,0.0,61.55,19.000,73.142,2027-07-01T06:24:23Z"]
    expect peak_rows("07:00:00", "--mm 50 --minutes 30 --least-km2 4.9 a")
      == ["Edge,55.9,under,4.8,51.2,0.0,61.55,19.000,73.142,"]
  })
}

test "half of a district is no speck" with scenarios {
  with_halves(["East", "Both", "Most"], () => {
    write_cloudburst()
    expect peak_rows("07:00:00", "--mm 100 --minutes 60 --least-km2 50 a") == [
      "East,42.0,over,42.0,0.0,0.0,123.10,19.000,73.142,2027-07-01T06:48:45Z",
      "Both,81.5,over,40.8,40.8,0.0,123.10,19.000,73.142,2027-07-01T06:48:45Z",
      "Most,69.9,under,29.1,40.8,0.0,123.10,19.000,73.142,",
    ]
  })
}

test "a district with a speck is unknown if the rest of it is" with scenarios {
  with_halves(["Edge", "Rim"], () => {
    write_halves("a", 0, [steady_rain, cloudburst, moths], [steady_rain; 3])
    expect peak_rows("07:00:00", "--mm 100 --least-km2 5 a") == [
      "Edge,55.9,under,4.8,51.2,0.0,123.10,19.000,73.142,",
      "Rim,59.1,unknown,2.5,0.0,56.6,123.10,19.000,73.142,",
    ]
  })
}

test "a speck that had hail set aside, or was missed too long, isn't called under" with scenarios {
  (echo, seconds, verdict) =
    each((hailstones, 1, "unknown"), (gap, 361, "unknown"), (gap, 360, "under"))
  with_halves(["Edge"], () => {
    write_halves("a", 0, [clear_air, cloudburst], [clear_air, clear_air])
    write_halves("b", 1800, [clear_air, echo], [clear_air, clear_air])
    write_halves("c", 1800 + seconds, [clear_air, clear_air], [clear_air, clear_air])
    expect peak_rows("07:00:00", "--mm 50 --least-km2 5 a b c")
      == ["Edge,55.9,{verdict},4.8,51.2,0.0,61.55,19.000,73.142,"]
  })
}
