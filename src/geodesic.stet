// Shortest paths on the WGS 84 ellipsoid, by Vincenty's method.
//
// Each path is matched by an arc on a sphere, which sets out on the same bearing. Short series give
// the path's length, and how much more longitude the arc takes.

const flattening = 1.0 / 298.257_223_563
const pole_km = 6378.137 * (1.0 - flattening)

// This is the square of the second eccentricity.
const bulge = 1.0 / ((1.0 - flattening) * (1.0 - flattening)) - 1.0

// A latitude on the sphere.
pub data Parallel { sin: F64, cos: F64 }

// The longitude from one place to another.
pub data Across { sin: F64, cos: F64 }

pub inline fn across_of(degrees: F64) -> Across {
  Across { sin: degrees.to_radians().sin(), cos: degrees.to_radians().cos() }
}

pub inline fn parallel_of(latitude: F64) -> Parallel {
  (up, out) = ((1.0 - flattening) * latitude.to_radians().sin(), latitude.to_radians().cos())
  scale = 1.0 / (up * up + out * out).sqrt()
  Parallel { sin: up * scale, cos: out * scale }
}

// A point on the sphere, from its middle. The directions are those at the start of the arc.
pub data Sight { east: F64, north: F64, up: F64 }

// The arc takes `lead` more radians of longitude than `across`. That's only about 0.01 at most, so
// short series do for its sine and cosine.
pub inline fn sight_of(from: Parallel, to: Parallel, across: Across, lead: F64) -> Sight {
  square = lead * lead
  lead_sin = lead * (1.0 - square * (1.0 / 6.0 - square * (1.0 / 120.0)))
  lead_cos = 1.0 - square * (1.0 / 2.0 - square * (1.0 / 24.0))
  sin = across.sin * lead_cos + across.cos * lead_sin
  cos = across.cos * lead_cos - across.sin * lead_sin
  Sight {
    east: to.cos * sin,
    north: from.cos * to.sin - from.sin * to.cos * cos,
    up: from.sin * to.sin + from.cos * to.cos * cos,
  }
}

// `eastward` is the sine of the arc's bearing at the equator, and `tilt` is its cosine squared.
// `middle` is `tilt` times the cosine of twice the angle from there to the arc's middle.
pub data Arc { radians: F64, sin: F64, cos: F64, eastward: F64, tilt: F64, middle: F64 }

// `ends` is the product of the sines of the two parallels.
inline fn arc_of(radians: F64, sin: F64, cos: F64, eastward: F64, ends: F64) -> Arc {
  tilt = 1.0 - eastward * eastward
  Arc { radians, sin, cos, eastward, tilt, middle: cos * tilt - 2.0 * ends }
}

pub inline fn Sight.arc(self, from: Parallel, to: Parallel) -> Arc {
  sin = (@east * @east + @north * @north).sqrt()
  eastward = if sin > 0.0 { from.cos * @east / sin } else { 0.0 }
  arc_of(sin.atan2(@up), sin, @up, eastward, from.sin * to.sin)
}

// Both series have this shape.
inline fn Arc.wave(self, height: F64, second_height: F64) -> F64 {
  height * @sin * (@middle + second_height * @cos * (2.0 * @middle * @middle - @tilt * @tilt))
}

pub inline fn Arc.km(self) -> F64 {
  u = bulge * @tilt
  scale = 1.0 + u * (1.0 / 4.0 - u * (3.0 / 64.0 - u * (5.0 / 256.0)))
  height = bulge * (1.0 / 4.0 - u * (1.0 / 8.0 - u * (37.0 / 512.0)))
  pole_km * scale * (@radians - @wave(height, height / 4.0))
}

// How much more longitude the arc takes than the path, in radians.
inline fn Arc.lead(self) -> F64 {
  height = flattening / 16.0 * (4.0 + flattening * (4.0 - 3.0 * @tilt))
  (1.0 - height * @tilt) * flattening * @eastward * (@radians + @wave(height, height))
}

// To find the arc between two places, guess that its lead is 0, and improve on that this often.
// Each round takes the error down several hundred times, except close to the opposite point.
pub const rounds = 2

// A step of Newton's method, with the slope that a short arc has. The arc was found with `lead`.
pub inline fn Arc.better_lead(self, lead: F64, from: Parallel, to: Parallel) -> F64 {
  slope = flattening * from.cos * to.cos
  lead + (@lead() - lead) * (1.0 + slope * (1.0 + slope))
}

// Where a path ends: its latitude, and how far east it has gone, both in degrees.
pub fn end_of(from: Parallel, bearing: F64, km: F64) -> (F64, F64) {
  var radians = km / pole_km, end = (0.0, 0.0)
  for _ in 0..6 {
    (sin, cos) = (radians.sin(), radians.cos())
    (east, north) = (sin * bearing.sin(), sin * bearing.cos())
    (to_pole, to_equator) = (from.sin * cos + from.cos * north, from.cos * cos - from.sin * north)
    arc = arc_of(radians, sin, cos, from.cos * bearing.sin(), from.sin * to_pole)
    end = (
      to_pole.atan2((1.0 - flattening) * east.hypot(to_equator)).to_degrees(),
      (east.atan2(to_equator) - arc.lead()).to_degrees(),
    )

    radians += (km - arc.km()) / pole_km
  }

  end
}
