// Districts, and the rain that fell on each.
import json { Json }
import ./accumulation { CellTotals }
import ./boundary { Boundary }
import ./coordinates
import ./footprint { Area }
import ./geo { Place }
import ./timeline { Period }

pub data District { name: Text, boundary: Boundary }

// The part of GeoJSON that's needed. Other members are skipped.
data Collection { features: List<Feature> }
data Feature { properties: Properties, geometry: Geometry }
data Properties { name: Text }
type Geometry = polygon(Polygon) | multi_polygon(MultiPolygon)
data Polygon { coordinates: List<List<Position>> }
data MultiPolygon { coordinates: List<List<List<Position>>> }

type Position = List<F64>
  where it.size >= 2 and -180.0 <= it[0] <= 180.0 and -90.0 <= it[1] <= 90.0,
    "must be a longitude and a latitude, in degrees"

Collection is Json
Feature is Json

Geometry is Json {
  tag = :member("type")
  polygon as "Polygon"
  multi_polygon as "MultiPolygon"
}

pub fn parse(bytes: [u8]) -> List<District> {
  json.decode<Collection>(bytes).features.map(feature => feature.district())
}

fn Feature.district(self) -> District {
  var boundary = Boundary {}
  match @geometry {
    :polygon(polygon) => add_polygon(edit boundary, polygon.coordinates)
    :multi_polygon(multi) => for rings in multi.coordinates { add_polygon(edit boundary, rings) }
  }

  District { name: @properties.name, boundary }
}

fn add_polygon(edit boundary: Boundary, rings: [List<Position>]) {
  for ring in rings {
    boundary.add_ring(ring.map(at => Place { longitude: at[0], latitude: at[1] }))
  }

  boundary.end_polygon()
}

// Reads one feature of a collection as `parse` would, or returns none if it isn't one.
pub fn parse_feature(text: [u8]) -> District? {
  parse_feature_quickly(text) else json.try_decode<Feature>(try text.utf8())?.district()
}

// The library still checks all the rest of the feature, with [] in place of its coordinates.
fn parse_feature_quickly(text: [u8]) -> District? {
  claim if result is some(district) {
    find_coordinates(text) is some(start)
      and coordinates.read(text, start) is some(found)
      and identical(district.boundary, found.boundary)
  }

  start = try find_coordinates(text)
  found = try coordinates.read(text, start)
  rest = try concat([text[..start], "[]", text[found.end..]]).into_text()
  feature = try json.try_decode<Feature>(rest)
  if (feature.geometry is :multi_polygon(_)) != found.is_multi { return none }
  District { name: feature.properties.name, boundary: take found.boundary }
}

const braces_and_quotes = ascii_set(`{}"`)
const string_stops = ascii_set(`"\`)

// Returns the place after the colon of the geometry's "coordinates".
fn find_coordinates(feature: [u8]) -> Size? {
  var at: Size = 0, depth = 0, is_in_geometry = false
  loop {
    start = at + try feature[at..].find_in(braces_and_quotes)
    at = start + 1
    if feature[start] != '"' {
      depth += if feature[start] == '{' { 1 } else { -1 }
      continue
    }

    loop {
      at += 1 + try (try feature.slice(at, feature.size)).find_in(string_stops)
      if feature[at - 1] == '"' { break }
      at += 1
    }

    value = coordinates.after(':', feature, at) else continue
    name = feature[start + 1..at - 1]
    if depth == 1 { is_in_geometry = name == "geometry" }
    if depth == 2 and is_in_geometry and name == "coordinates" { return value }
  }
}

// The totals of a district's cells, each multiplied by the district's area in that cell.
pub data Sums { water: F64 = 0.0, observed: F64 = 0.0, set_aside: F64 = 0.0 }

pub inline fn Sums.add_cell(edit self, found: CellTotals, km2: F64) {
  @water += km2 * found.mm
  @observed += km2 * F64(found.observed)
  @set_aside += km2 * F64(found.set_aside)
}

pub spec fn Sums.plus(self, other: Sums) -> Sums {
  Sums {
    water: @water + other.water,
    observed: @observed + other.observed,
    set_aside: @set_aside + other.set_aside,
  }
}

pub fn Sums.add(edit self, other: Sums) {
  claim identical(self, (old self).plus(other))

  @water += other.water
  @observed += other.observed
  @set_aside += other.set_aside
}

// The three shares are of the district's whole area over the whole period, and add up to 1.
pub data Rainfall { km2: F64, mm: F64?, observed: F64, set_aside: F64, unseen: F64 }

pub type Percent = Decimal(2)
pub type LeastObserved = Percent where 0.01 <= it <= 100

// A share as it's printed. Returns none for what can't be a share, such as NaN.
pub fn percent(share: F64) -> Percent? {
  claim if 0.0 <= share <= 2.0 {
    result is some(shown) and (F64(shown.units) - 10_000.0 * share).abs() <= 0.500_001
  }

  unrounded = 100.0 * share
  nearest = (100.0 * unrounded).round()

  // That product can be rounded up to a half, and then up again. `mul_add` is exact enough to tell.
  is_too_high = unrounded.mul_add(100.0, 0.5 - nearest) < 0.0
  hundredths = try nearest.to_int(low: 0)
  prove if 0.0 <= share <= 2.0 { F64(hundredths) == nearest }
  prove if 0.0 <= share <= 2.0 { (nearest - 10_000.0 * share).abs() <= 0.500_000_1 }
  prove if 0.0 <= share <= 2.0 {
    (unrounded.mul_add(100.0, 0.5 - nearest) - (10_000.0 * share + 0.5 - nearest)).abs() <= 1e-8
  }

  prove if 0.0 <= share <= 2.0 and is_too_high { nearest - 10_000.0 * share >= 0.499_999_9 }
  prove if 0.0 <= share <= 2.0 and is_too_high {
    (F64(hundredths - 1) - 10_000.0 * share).abs() <= 0.500_000_2
  }

  Percent.units(if is_too_high { hundredths - 1 } else { hundredths })
}

pub fn rainfall(km2: Area, sums: Sums, period: Period, least: LeastObserved) -> Rainfall {
  // Nothing is said of a district that was observed too little.
  claim (result.mm is not none) == (percent(result.observed) is some(shown) and shown >= least)

  spec whole_km2_seconds = km2 * F64(period.length)
  claim identical(result.km2, km2)
    and identical(result.observed, sums.observed / whole_km2_seconds)
    and identical(result.set_aside, sums.set_aside / whole_km2_seconds)
  claim if result.mm is some(mm) { identical(mm, sums.water / km2 / result.observed) }

  // The rest are for a district from a square millimeter to the whole earth, whose pieces don't
  // add up to more than it.
  spec is_real = 1e-12 <= km2 <= 1e9
    and 0.0 <= sums.water <= 1e30
    and 0.0 <= sums.observed <= 1e20
    and 0.0 <= sums.set_aside <= 1e20
    and sums.observed + sums.set_aside <= whole_km2_seconds * 1.000_001

  // The shares add up to 1.
  claim if is_real {
    result.unseen >= 0.0
      and (result.observed + result.set_aside + result.unseen - 1.0).abs() <= 0.000_002
  }

  // Without any observed ground there's no total, not even 0.
  claim if is_real and sums.observed == 0.0 { result.mm is none }

  // The total, over just the observed share, makes up the water that was found. So the rest isn't
  // taken to be dry.
  claim if is_real and sums.water >= 1e-20 and result.mm is some(mm) {
    (mm * result.observed * km2 - sums.water).abs() <= 1e-12 * sums.water
  }

  whole = km2 * F64(period.length)
  (observed, set_aside) = (sums.observed / whole, sums.set_aside / whole)
  is_enough = percent(observed) is some(shown) and shown >= least
  Rainfall {
    km2,
    // Dividing by the observed share takes the rest to be like it, and not to be dry.
    mm: if is_enough { sums.water / km2 / observed } else { none },
    observed,
    set_aside,
    unseen: max(1.0 - observed - set_aside, 0.0),  // Rounding can take this a hair below 0.
  }
}
