// Rings, outlines and GeoJSON for the tests.
import json
import ./geo { Polar }
import ./outline { Outline }

// Each corner is how far east and north it is, in kilometers from the radar or in degrees.
pub type Ring = List<(F64, F64)>

pub fn box(west: F64, south: F64, east: F64, north: F64) -> Ring {
  [(west, south), (east, south), (east, north), (west, north)]
}

pub fn polar_of(east_km: F64, north_km: F64) -> Polar {
  Polar { bearing: east_km.atan2(north_km), km: east_km.hypot(north_km) }
}

// The rings are in kilometers.
pub fn outline_of(rings: [Ring]) -> Outline {
  var outline = Outline { bearings: [], kms: [], ring_ends: [] }
  for ring in rings {
    corners = ring.map(((east, north)) => polar_of(east, north))
    outline.bearings.append(corners.map(corner => corner.bearing))
    outline.kms.append(corners.map(corner => corner.km))
    outline.ring_ends.push(outline.kms.size)
  }

  outline
}

// A GeoJSON feature. Each polygon is a list of rings, in degrees.
pub fn district(name: Str, polygons: [List<Ring>]) -> Text {
  geometry = if polygons is [only] {
    `{"type": "Polygon", "coordinates": ` + json.encode(only) + "}"
  } else {
    `{"type": "MultiPolygon", "coordinates": ` + json.encode(polygons) + "}"
  }

  `{"properties": {"name": "` + name + `"}, "geometry": ` + geometry + "}"
}
