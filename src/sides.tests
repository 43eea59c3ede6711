import math { tau }
import random
import ./shapes { Ring, outline_of }

// Counts the edges that are due east of a point.
fn is_inside(rings: [Ring], east: F64, north: F64) -> Bool {
  var crossings = 0
  for ring in rings {
    for index, a in ring {
      b = ring[(index + 1) % ring.size]
      if (a.1 > north) == (b.1 > north) { continue }
      crossings += Int(a.0 + (b.0 - a.0) * (north - a.1) / (b.1 - a.1) > east)
    }
  }

  crossings % 2 == 1
}

// On a small lattice, edges lie on each other, point at the radar and run through it, and many meet
// at one point.
fn expect_true_sides(seed: u32, last_ray: u16) {
  var rng = random.new(seed), polygons = List<List<Ring>>()
  (rays, reach) = (last_ray % 65_535 + 1, [1, 2, 5, 1000][rng.below(4)])
  for _ in 0..[1, 1, 2, 3, 20][rng.below(5)] {
    polygons.push(List.filled_by(1 + rng.below(2), _ => List.filled_by(rng.below(9), _ => {
      east = F64(rng.below(2 * reach + 1) - reach) / F64(reach)
      (east, F64(rng.below(2 * reach + 1) - reach) / F64(reach))
    })))
  }

  sides = sides_of(polygons.map(rings => outline_of(rings)), rays)
  expect sides.map(side => side.line.from.tick).is_sorted()
  tick_radians = edges.tick_radians(rays)
  for _ in 0..200 {
    (bearing, km) = (tau * rng.float(), 1.5 * rng.float())
    tick = (bearing / tick_radians).to_int() else panic("it's under a turn")
    beyond = sides.filter(side => {
      side.line.from.tick <= tick < side.line.to.tick
        and side.line.radius_at(tick, tick_radians) > km
    })

    is_ground = polygons.any(rings => is_inside(rings, km * bearing.sin(), km * bearing.cos()))
    expect beyond.sum(side => if side.enters { 1 } else { -1 }) == Int(is_ground)
  }
}

test "the sides go into just the ground that's in any polygon, once" (seed: u32, last_ray: u16) {
  expect_true_sides(seed, last_ray)
}

test "an edge that's a hair short of half a turn doesn't upset the others" {
  expect_true_sides(3_538_536_541, 48_662)
}
