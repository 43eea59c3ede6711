// Puts a boundary on the flat map round the radar.
import math { pi }
import ./boundary { Boundary, Polygon }
import ./cutting { Cut }
import ./geo { Place, earth_radius_km }
import ./projection

// A polygon on the flat map. The map stretches the point that's opposite the radar into its whole
// rim, and would turn a polygon round that inside out. So one that's on the far side of the earth
// is on a map with that point in the middle.
pub data Outline {
  bearings: List<F64>,
  kms: List<F64>,
  ring_ends: List<Size>,
  is_on_far_side: Bool = false,
}

// Passes on each edge's two corners.
pub inline fn Outline.each_edge(self, visit: fn(Size, Size)) {
  var start: Size = 0
  for end in @ring_ends {
    for from in start..end {
      visit(from, if from + 1 == end { start } else { from + 1 })
    }

    start = end
  }
}

fn starts_on_far_side(polygon: Polygon, radar: Place) -> Bool {
  (some(longitude), some(latitude)) =
    (polygon.longitudes.first(), polygon.latitudes.first()) else return false
  Place { latitude, longitude }.seen_from(radar).km > pi / 2.0 * earth_radius_km
}

pub fn outlines_of(boundary: Boundary, radar: Place, cut: Cut = :usual) -> List<Outline> {
  var outlines = List<Outline>()
  for polygon in take boundary.polygons() {
    is_on_far_side = starts_on_far_side(polygon, radar)
    middle = if is_on_far_side { radar.opposite() } else { radar }
    Polygon { longitudes, latitudes, ring_ends } = take cut.apply(polygon)
    (bearings, kms) = projection.project(middle, longitudes, latitudes)
    outlines.push(Outline { bearings, kms, ring_ends, is_on_far_side })
  }

  outlines
}
