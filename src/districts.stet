// Districts, and the rain that fell on each.
import json { Json }
import ./accumulation { CellTotals }
import ./geo { Boundary, Place }
import ./timeline { Period }

pub data District { name: Text, boundary: Boundary }

// The part of GeoJSON that's needed. Other members are skipped.
data Collection { features: List<Feature> }
data Feature { properties: Properties, geometry: Geometry }
data Properties { name: Text }
type Geometry = polygon(Polygon) | multi_polygon(MultiPolygon)
data Polygon { coordinates: List<List<Position>> }
data MultiPolygon { coordinates: List<List<List<Position>>> }

type Position = List<F64>
  where it.size >= 2 and -180.0 <= it[0] <= 180.0 and -90.0 <= it[1] <= 90.0,
    "must be a longitude and a latitude, in degrees"

Collection is Json

Geometry is Json {
  tag = :member("type")
  polygon as "Polygon"
  multi_polygon as "MultiPolygon"
}

pub fn parse(bytes: [u8]) -> List<District> {
  json.decode<Collection>(bytes).features.map(feature => {
    rings = match feature.geometry {
      :polygon(polygon) => polygon.coordinates
      :multi_polygon(polygons) => polygons.coordinates.flat_map(polygon => polygon)
    }

    var boundary = Boundary {}
    for ring in rings {
      boundary.add_ring(ring.map(at => Place { longitude: at[0], latitude: at[1] }))
    }

    District { name: feature.properties.name, boundary }
  })
}

// The totals of a district's cells, each multiplied by the district's area in that cell.
pub data Sums { water: F64 = 0.0, observed: F64 = 0.0, set_aside: F64 = 0.0 }

pub inline fn Sums.add_cell(edit self, found: CellTotals, km2: F64) {
  @water += km2 * found.mm
  @observed += km2 * F64(found.observed)
  @set_aside += km2 * F64(found.set_aside)
}

pub fn Sums.add(edit self, other: Sums) {
  @water += other.water
  @observed += other.observed
  @set_aside += other.set_aside
}

// The three shares are of the district's whole area over the whole period, and add up to 1.
pub data Rainfall { km2: F64, mm: F64?, observed: F64, set_aside: F64, unseen: F64 }

// The least share that shows in a report. A sliver below it mustn't make a district look dry.
const least_observed = 0.000_1

// Returns none for a district that has no area.
pub fn rainfall(km2: F64, sums: Sums, period: Period) -> Rainfall? {
  // Nothing is said of a district that wasn't observed.
  claim if result is some(found) { (found.mm is not none) == (found.observed >= 0.000_1) }

  if km2 == 0.0 { return none }
  whole = km2 * F64(period.length)
  (observed, set_aside) = (sums.observed / whole, sums.set_aside / whole)
  Rainfall {
    km2,
    // Dividing by the observed share takes the rest to be like it, and not to be dry.
    mm: if observed >= least_observed { sums.water / km2 / observed } else { none },
    observed,
    set_aside,
    unseen: max(1.0 - observed - set_aside, 0.0),  // Rounding can take this a hair below 0.
  }
}
