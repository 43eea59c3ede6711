// Holds the map geometry to places and areas that are worked out from the WGS 84 ellipsoid alone.
// The plain version can't do that, since it shares the flat map.
import math
import ./cutting { Cut }
import ./districts
import ./footprint { Footprint, GateAreas }
import ./geo { Place, Polar }
import ./outline { outlines_of }
import ./shapes { Ring, box }
import ./sweep { Grid }

// A longitude and a latitude. The longitude may run on past the date line.
type Corner = (F64, F64)

const grid = Grid { rays: 36, gates: 10, gate_cm: 2_500_000 }

fn wrapped(longitude: F64) -> F64 { longitude - 360.0 * (longitude / 360.0).round() }

fn try_measure(polygons: [List<Ring>], radar: Corner, cut: Cut = :usual) -> Footprint? {
  coordinates = polygons.map(rings => rings.map(ring => ring.map(at => (wrapped(at.0), at.1))))
  district =
    districts.parse_feature(shapes.district("", coordinates)) else panic("it's a valid feature")
  place = Place { longitude: wrapped(radar.0), latitude: radar.1 }
  Footprint.of(outlines_of(district.boundary, place, cut), GateAreas(grid), cut)
}

fn measure(polygons: [List<Ring>], radar: Corner) -> Footprint {
  try_measure(polygons, radar) else panic("the district has an area")
}

const equator_km = 6378.137
const pole_km = 6356.752_314_245

// From the earth's middle, toward 0 E, 90 E and the north pole.
data Vector { x: F64, y: F64, z: F64 }

fn Vector.plus(self, times: F64, other: Vector) -> Vector {
  Vector { x: @x + times * other.x, y: @y + times * other.y, z: @z + times * other.z }
}

fn Vector.dot(self, other: Vector) -> F64 { @x * other.x + @y * other.y + @z * other.z }

const zero = Vector { x: 0.0, y: 0.0, z: 0.0 }

fn position_of(place: Place) -> Vector {
  (north, east) = (place.latitude.to_radians(), place.longitude.to_radians())
  (out, up) = (equator_km * north.cos(), pole_km * north.sin())
  (from_axis, z) = (equator_km * out / out.hypot(up), pole_km * up / out.hypot(up))
  Vector { x: from_axis * east.cos(), y: from_axis * east.sin(), z }
}

// How a path has to turn to stay on the ground, if it never turns left or right.
fn turn_at(at: Vector, heading: Vector) -> Vector {
  (wide, tall) = (equator_km * equator_km, pole_km * pole_km)
  up = Vector { x: at.x / wide, y: at.y / wide, z: at.z / tall }
  bend = (heading.x * heading.x + heading.y * heading.y) / wide + heading.z * heading.z / tall
  zero.plus(-bend / up.dot(up), up)
}

// Walks straight ahead from the radar, in small steps of Runge and Kutta's.
fn walk(radar: Place, polar: Polar) -> Vector {
  (north, east) = (radar.latitude.to_radians(), radar.longitude.to_radians())
  northward = Vector { x: -north.sin() * east.cos(), y: -north.sin() * east.sin(), z: north.cos() }
  eastward = Vector { x: -east.sin(), y: east.cos(), z: 0.0 }
  var at = position_of(radar)
  var heading = zero.plus(polar.bearing.cos(), northward).plus(polar.bearing.sin(), eastward)
  step = polar.km / 400.0
  for _ in 0..400 {
    first = turn_at(at, heading)
    second_heading = heading.plus(step / 2.0, first)
    second = turn_at(at.plus(step / 2.0, heading), second_heading)
    third_heading = heading.plus(step / 2.0, second)
    third = turn_at(at.plus(step / 2.0, second_heading), third_heading)
    fourth = turn_at(at.plus(step, third_heading), heading.plus(step, third))
    at = at.plus(step, heading).plus(step * step / 6.0, first.plus(1.0, second).plus(1.0, third))
    heading = heading.plus(step / 6.0, first.plus(2.0, second).plus(2.0, third).plus(1.0, fourth))
  }

  at
}

fn meters_between(a: Vector, b: Vector) -> F64 {
  gap = a.plus(-1.0, b)
  1000.0 * gap.dot(gap).sqrt()
}

test "a place is where a walk from the radar ends, at any latitude" (
  drawn: Place,
  turn: i16,
  share: u16,
) {
  radar = Place { ..drawn, latitude: each(drawn.latitude, F64(turn % 91), 90.0, -89.0, 0.0) }
  (km, meters) = each((500.0, 0.01), (15_000.0, 10.0))
  polar = Polar { bearing: math.pi * F64(turn) / 32_768.0, km: km * (1.0 - F64(share) / 65_535.0) }
  place = polar.place(radar)
  expect meters_between(walk(radar, polar), position_of(place)) <= meters
  expect meters_between(walk(radar, place.seen_from(radar)), position_of(place)) <= meters
}

// The ground from the equator to a latitude, for each radian of longitude.
fn km2_up_to(latitude: F64) -> F64 {
  (sine, eccentricity) =
    (latitude.to_radians().sin(), (1.0 - (pole_km / equator_km).powi(2)).sqrt())
  lean = eccentricity * sine
  pole_km * pole_km / 2.0 * (sine / (1.0 - lean * lean) + lean.atanh() / eccentricity)
}

// Adds up the ground between each edge and the first corner's parallel, by Simpson's rule.
fn true_km2(ring: [Corner]) -> F64 {
  var km2 = 0.0
  for index, a in ring {
    b = ring[(index + 1) % ring.size]
    for step in 0..=16 {
      weight = if step % 16 == 0 { 1.0 } else if step % 2 == 1 { 4.0 } else { 2.0 }
      height = km2_up_to(a.1 + (b.1 - a.1) * F64(step) / 16.0) - km2_up_to(ring[0].1)
      km2 += (b.0 - a.0).to_radians() * height * weight / 48.0
    }
  }

  km2.abs()
}

expect true_km2(box(72.5, 18.5, 73.5, 19.5)).to_fixed(1) == "11654.8"

fn expect_close(km2: F64, wanted: F64, share: F64 = 0.002) {
  expect (km2 - wanted).abs() <= share * wanted
}

// Four corners round a middle, up to `degrees` from it.
fn diamond(middle: Corner, degrees: F64, turn: u8) -> Ring {
  List.filled_by(4, index => {
    angle = (F64(turn) + 80.0 * F64(index)).to_radians()
    (middle.0 + degrees * angle.cos(), middle.1 + degrees * angle.sin())
  })
}

type Latitude = Int where -60 <= it <= 60
type Offset = Int where -30 <= it <= 30

const sizes = [0.001, 0.04, 1.0, 8.0, 25.0]

test "a district of any size has its true area" (
  longitude: i16,
  latitude: Latitude,
  size: u8,
  turn: u8,
  radar: (Offset, Offset),
) {
  middle = (F64(longitude % 360), F64(latitude))
  ring = diamond(middle, sizes[size % sizes.size], turn)
  found = measure([[ring]], (middle.0 + F64(radar.0), middle.1 + F64(radar.1)))
  expect_close(found.km2, true_km2(ring))
}

// A box on a lattice of squares, perhaps with a hole that leaves a rim one square wide.
type Step = Int where 0 <= it <= 4
data Plot { west: Step, south: Step, inner_width: Step, inner_height: Step, has_hole: Bool }

fn Plot.covers(self, x: Int, y: Int) -> Bool {
  (east, north) = (x - @west, y - @south)
  is_inner = 1 <= east <= @inner_width and 1 <= north <= @inner_height
  0 <= east <= @inner_width + 1 and 0 <= north <= @inner_height + 1 and not (@has_hole and is_inner)
}

// The lattice's squares are a tenth of a degree wide.
fn squares(x: Int, y: Int, width: Int, height: Int) -> Ring {
  box(0.1 * F64(x), 0.1 * F64(y), 0.1 * F64(x + width), 0.1 * F64(y + height))
}

fn Plot.rings(self) -> List<Ring> {
  outer = squares(@west, @south, @inner_width + 2, @inner_height + 2)
  if @has_hole {
    [outer, squares(@west + 1, @south + 1, @inner_width, @inner_height)]
  } else {
    [outer]
  }
}

test "a district has all the ground that's in any of its polygons, once" (
  plots: [Plot; 4],
  left_out: Step,
  radar: (Offset, Offset),
) {
  used = plots[left_out..]
  var wanted = 0.0
  for x in 0..10 {
    for y in 0..10 {
      if used.any(plot => plot.covers(x, y)) { wanted += true_km2(squares(x, y, 1, 1)) }
    }
  }

  found = try_measure(used.map(plot => plot.rings()), (F64(radar.0) / 25.0, F64(radar.1) / 25.0))
  expect_close(found?.km2 else 0.0, wanted)
}

test "wherever the radar is, it sees none of a polygon that's far away" (
  longitude: i16,
  latitude: Latitude,
  size: u8,
  turn: u8,
  offset: (Offset, Offset),
  closeness: Step,
) {
  // This is anywhere from the point that's opposite the radar to 120 degrees east or west of it.
  radar = (F64(longitude % 360), F64(latitude))
  scale = [0.0, 0.001, 0.1, 1.0, 4.0][closeness]
  middle = (radar.0 + 180.0 + scale * F64(offset.0), -radar.1 + min(scale, 0.1) * F64(offset.1))
  (near, far) =
    (diamond(radar, 0.5, turn), diamond(middle, min(sizes[size % sizes.size], 8.0), turn))
  alone = measure([[far]], radar)
  expect alone.runs.is_empty()

  // Areas aren't quite as good about a quarter of the way round the earth.
  share = if closeness == 4 { 0.005 } else { 0.002 }
  expect_close(alone.km2, true_km2(far), share)
  expect_close(measure([[near], [far]], radar).km2, true_km2(near) + true_km2(far), share)
}

test "a thin district has its true area, even if it passes by the radar" (
  turn: u8,
  length: Step,
  width: Step,
  radar: (Offset, Offset),
) {
  set_time_limit(120s)
  (east, north) = ((F64(turn) * 1.41).to_radians().sin(), (F64(turn) * 1.41).to_radians().cos())
  half = [0.04, 0.1, 0.2, 0.4, 0.6][length]
  side = half / [200.0, 100.0, 50.0, 20.0, 5.0][width]
  ring = box(-half, -side, half, side)
    .map(((along, aside)) => (along * east + aside * north, along * north - aside * east))
  (along, aside) = (half * F64(radar.0) / 25.0, side * F64(radar.1) / 10.0)
  found = measure([[ring]], (along * east + aside * north, along * north - aside * east))
  expect_close(found.km2, true_km2(ring))
}

test "so has a small island that's far from a small town round the radar" (turn: u8, far: Step) {
  set_time_limit(120s)
  angle = (F64(turn) * 1.41).to_radians()
  degrees = 0.4 * F64(far + 1)
  town = diamond((0.0, 0.0), 0.01, 0)
  island = diamond((degrees * angle.sin(), degrees * angle.cos()), 0.005, turn)
  expect_close(measure([[town], [island]], (0.0, 0.0)).km2, true_km2(town) + true_km2(island))
}

// A straight strip, from 0.6 to 1.9 degrees out from the radar. Its sides are `half` from its
// middle.
data Strip { radar: Corner, east: F64, north: F64, half: F64 }

fn Strip.at(self, share: F64, aside: F64) -> Corner {
  along = 0.6 + 1.3 * share
  (@radar.0 + along * @east + aside * @north, @radar.1 + along * @north - aside * @east)
}

fn Strip.part(self, from: F64, to: F64) -> Ring {
  [@at(from, -@half), @at(to, -@half), @at(to, @half), @at(from, @half)]
}

// How much of its middle line is within `km` of the radar.
fn Strip.share_within(self, km: F64) -> F64 {
  var share = 0.0
  for halvings in 1..30 {
    (longitude, latitude) = @at(share + 0.5.powi(halvings), 0.0)
    polar =
      Place { longitude, latitude }.seen_from(Place { longitude: @radar.0, latitude: @radar.1 })
    if polar.km < km { share += 0.5.powi(halvings) }
  }

  share
}

type Drawing = end_to_end | overlapping | side_by_side | with_corners_on_one_side

fn Strip.drawn(self, drawing: Drawing, count: Int) -> List<Ring> {
  cuts = List.filled_by(count + 1, cut => F64(cut) / F64(count))
  match drawing {
    :end_to_end => List.filled_by(count, cut => @part(cuts[cut], cuts[cut + 1]))
    :overlapping => List.filled_by(count, cut => @part(cuts[cut], cuts[min(cut + 3, count)]))
    :side_by_side => List.filled_by(min(count, 3), cut => {
      width = 2.0 * @half / F64(min(count, 3))
      (left, right) = (F64(cut) * width - @half, F64(cut + 1) * width - @half)
      [@at(0.0, left), @at(1.0, left), @at(1.0, right), @at(0.0, right)]
    })
    :with_corners_on_one_side => [
      cuts.map(share => @at(share, -@half)) + [@at(1.0, @half), @at(0.0, @half)],
    ]
  }
}

// A storm may be over any of the gates, so each has to be as good as `over_km2` is, less the 0.05
// that printing can add.
test "narrow ground has its true area in every gate, however it's drawn" (
  turn: u8,
  latitude: Latitude,
  width: Step,
  drawing: Drawing,
  parts: u8,
  has_large_town: Bool,
) {
  set_time_limit(120s)
  radar = (73.0, F64(latitude))
  angle = (F64(turn) * 1.41).to_radians()
  half = [0.000_7, 0.000_2, 0.000_5, 0.002, 0.001][width]
  strip = Strip { radar, east: angle.sin(), north: angle.cos(), half }
  town = diamond(radar, if has_large_town { 0.2 } else { 0.01 }, turn)
  rings = strip.drawn(drawing, Int(parts) + 1) + [town]
  found = measure(rings.map(ring => [ring]), radar)
  expect_close(found.km2, true_km2(town) + true_km2(strip.part(0.0, 1.0)))

  var wanted = List.filled(grid.gates, 0.0), got = List.filled(grid.gates, 0.0)
  wanted[0] = true_km2(town)
  for piece in found.pieces(GateAreas(grid)) { got[piece.cell.gate] += piece.km2 }
  for gate in 1..grid.gates {
    (from, to) = (grid.gate_km() * F64(gate), grid.gate_km() * F64(gate + 1))
    wanted[gate] = true_km2(strip.part(strip.share_within(from), strip.share_within(to)))
  }

  for gate, km2 in wanted {
    expect (got[gate] - km2).abs() <= max(0.02 * km2, 0.1) - 0.05
  }
}

test "a ditch is good to 2%, or else too thin for its cut, however many corners one bank has" (
  turn: u8,
  latitude: i8,
  width: u8,
  is_toward_radar: Bool,
) {
  angle = (F64(turn) * 1.41).to_radians()
  start = (73.0, F64(latitude) * 0.65)

  // It's from 4 m wide down to 4 mm, where a degree is 111 km.
  half = 0.000_02 * 0.001.pow(F64(width) / 255.0)
  strip = Strip { radar: start, east: angle.sin(), north: angle.cos(), half }
  bank = List.filled_by(501, corner => strip.at(F64(corner) / 10_000.0, -half))
  ring = bank + [strip.at(0.05, half), strip.at(0.0, half)]
  cut = each(Cut.all)
  found = try_measure([[ring]], if is_toward_radar { start } else { (75.0, start.1 + 1.0) }, cut)
  if found is some(ditch) {
    expect_close(ditch.km2, true_km2(strip.part(0.0, 0.05)), 0.02)
  } else {
    expect cut is :usual or half * start.1.to_radians().cos() < 0.000_000_25
  }
}
