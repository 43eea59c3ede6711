// A district's corners, in longitude and latitude, as its file gives them.
import ./geo { Place }

// Closed lines, with all their corners in one pair of lists. `ring_ends` says where each line's
// corners end, and `polygon_ends` where each polygon's do.
pub data Boundary {
  longitudes: List<F64> = [],
  latitudes: List<F64> = [],
  ring_ends: List<Size> = [],
  polygon_ends: List<Size> = [],
}

pub fn Boundary.reserve(edit self, corners: Size) {
  @longitudes.reserve(corners)
  @latitudes.reserve(corners)
}

pub fn Boundary.add_ring(edit self, corners: [Place]) {
  for corner in corners {
    @longitudes.push(corner.longitude)
    @latitudes.push(corner.latitude)
  }

  @ring_ends.push(@longitudes.size)
}

pub inline fn Boundary.end_polygon(edit self) { @polygon_ends.push(@longitudes.size) }

// One of a boundary's polygons. A ring that's inside another is a hole.
pub data Polygon {
  longitudes: List<F64> = [],
  latitudes: List<F64> = [],
  ring_ends: List<Size> = [],
}

pub fn Boundary.polygons(self) -> List<Polygon> {
  var polygons = List<Polygon>(), start: Size = 0
  for end in @polygon_ends {
    first = @ring_ends.partition_point(at => at <= start)
    rings = @ring_ends[first..@ring_ends.partition_point(at => at <= end)]
    polygons.push(Polygon {
      longitudes: copy @longitudes[start..end],
      latitudes: copy @latitudes[start..end],
      ring_ends: rings.map(at => Size(at - start)),
    })

    start = end
  }

  polygons
}
