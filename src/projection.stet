// Finds the bearings and distances of many places at once, with vector loops.
import ./geo { Place }
import ./geodesic { Across, Parallel, Sight, across_of, parallel_of, sight_of }

// Returns the bearings and the kilometers, in the lists that it was given. They're exactly those
// that `Place.seen_from` finds.
pub fn project(
  radar: Place,
  take longitudes: List<F64>,
  take latitudes: List<F64>,
) -> (List<F64>, List<F64>) {
  var xs = longitudes, ys = latitudes
  corners = xs.size
  xs.grow_to(corners.round_up(8), 0.0)
  ys.grow_to(corners.round_up(8), 0.0)
  for first in 0..xs.size by 8 * groups_at_once {
    end = min(first + 8 * groups_at_once, xs.size)
    project_groups(radar, edit xs[first..end], edit ys[first..end])
  }

  xs.truncate(corners)
  ys.truncate(corners)
  (xs, ys)
}

const groups_at_once = 32

// Turns longitudes and latitudes into bearings and distances, in groups of eight. As one loop, each
// pass would be too long for the processor to overlap it with the next.
simd fn project_groups(radar: Place, edit xs: [F64], edit ys: [F64]) {
  require xs.size == ys.size, xs.size <= 8 * groups_at_once

  from = parallel_of(radar.latitude)
  var sin = [[0.0; 8]; groups_at_once], cos = [[0.0; 8]; groups_at_once]
  var across_sin = [[0.0; 8]; groups_at_once], across_cos = [[0.0; 8]; groups_at_once]
  var east = [[0.0; 8]; groups_at_once], north = [[0.0; 8]; groups_at_once]
  var up = [[0.0; 8]; groups_at_once], lead = [[0.0; 8]; groups_at_once]
  for group in 0..xs.size / 8 {
    for k in 0..8 {
      to = parallel_of(ys[8 * group + k])
      (sin[group][k], cos[group][k]) = (to.sin, to.cos)
    }

    for k in 0..8 {
      across = across_of(xs[8 * group + k] - radar.longitude)
      (across_sin[group][k], across_cos[group][k]) = (across.sin, across.cos)
    }
  }

  for _ in 0..=geodesic.rounds {
    for group in 0..xs.size / 8 {
      for k in 0..8 {
        to = Parallel { sin: sin[group][k], cos: cos[group][k] }
        across = Across { sin: across_sin[group][k], cos: across_cos[group][k] }
        sight = sight_of(from, to, across, lead[group][k])
        (east[group][k], north[group][k], up[group][k]) = (sight.east, sight.north, sight.up)
      }
    }

    for group in 0..xs.size / 8 {
      for k in 0..8 {
        to = Parallel { sin: sin[group][k], cos: cos[group][k] }
        arc = Sight { east: east[group][k], north: north[group][k], up: up[group][k] }.arc(from, to)
        lead[group][k] = arc.better_lead(lead[group][k], from, to)
        ys[8 * group + k] = arc.km()
      }
    }
  }

  for group in 0..xs.size / 8 {
    for k in 0..8 { xs[8 * group + k] = east[group][k].atan2(north[group][k]) }
  }
}
