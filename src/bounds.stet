// Finds the narrowest box, on the grid that wraps, around pieces or unchecked polygons.
import ./grid { Latitude, Longitude, full_turn }
import ./pieces { Piece }
import ./plane { Fraction, Point }

// The longitudes that one piece or polygon covers. A flat polygon may cover only one.
data Extent { west: Longitude, east: Longitude } where west <= east

// The longitudes from `west` eastward to `east`. It crosses the seam if `west` is the greater.
pub data Arc { west: Longitude, east: Longitude }

pub data Bounds { arc: Arc, south: Latitude, north: Latitude }

pub fn Arc.crosses_seam(self) -> Bool { @west > @east }

pub fn Arc.width(self) -> Int {
  claim result
    == if @west <= @east { @east - @west } else { (180_000_000 - @west) + (@east + 180_000_000) }

  @east - @west + (if @crosses_seam() { full_turn } else { 0 })
}

spec fn holds(arc: Arc, extent: Extent) -> Bool {
  if arc.west <= arc.east {
    arc.west <= extent.west and extent.east <= arc.east
  } else {
    arc.west <= extent.west or extent.east <= arc.east
  }
}

spec fn holds_all(arc: Arc, extents: [Extent]) -> Bool {
  every extent in extents { holds(arc, extent) }
}

// Leaves out the widest gap. Of equal gaps it picks the one at the seam, or else the westernmost.
fn narrowest_arc(extents: [Extent]) -> Arc {
  require not extents.is_empty()
  claim holds_all(result, extents)
  claim every other: Arc {
    if holds_all(other, extents) { result.width() <= other.width() }
  }

  ordered = extents.sorted_by(extent => extent.west)
  var reach = ordered[0].east, wrapped: Arc? = none
  for at, extent in ordered {
    invariant every i in 0..at { ordered[i].east <= reach }
    invariant any i in 0..max(at, 1) { ordered[i].east == reach }
    invariant if wrapped is some(arc) { holds_all(arc, ordered) }
    invariant every other: Arc {
      if other.east < reach
          and other.crosses_seam()
          and ordered[0].east <= other.east
          and holds_all(other, ordered) {
        wrapped is some(arc) and arc.width() <= other.width()
      }
    }

    if extent.west > reach {
      around_gap = Arc { west: extent.west, east: reach }
      if around_gap.width() < (wrapped?.width() else full_turn) { wrapped = around_gap }
    }

    reach = max(reach, extent.east)
  }

  flat = Arc { west: ordered[0].west, east: reach }
  if wrapped is some(arc) and arc.width() < flat.width() { arc } else { flat }
}

// A rectangle that doesn't wrap. It stands for a position that may lie between grid lines, with
// each coordinate rounded down and up, or for all the positions of one piece or polygon.
pub data Patch { lons: (Longitude, Longitude), lats: (Latitude, Latitude) } where lons.0 <= lons.1

// A polygon covers the longitudes from its least to its greatest, so like a piece it doesn't wrap.
spec fn Arc.covers(self, polygon: [Patch]) -> Bool {
  is_past_west = every patch in polygon { @west <= patch.lons.0 }
  is_short_of_east = every patch in polygon { patch.lons.1 <= @east }
  if @west <= @east { is_past_west and is_short_of_east } else { is_past_west or is_short_of_east }
}

spec fn Bounds.covers(self, polygon: [Patch]) -> Bool {
  @arc.covers(polygon)
    and every patch in polygon { @south <= patch.lats.0 and patch.lats.1 <= @north }
}

spec fn Bounds.covers_patch(self, patch: Patch) -> Bool {
  holds(@arc, Extent { west: patch.lons.0, east: patch.lons.1 })
    and @south <= patch.lats.0
    and patch.lats.1 <= @north
}

spec fn is_within(inner: Patch, outer: Patch) -> Bool {
  outer.lons.0 <= inner.lons.0
    and inner.lons.1 <= outer.lons.1
    and outer.lats.0 <= inner.lats.0
    and inner.lats.1 <= outer.lats.1
}

// The least patch that holds those of all the positions.
fn hull_of<T>(positions: [T], patch_of: fn(T) -> Patch) -> Patch {
  claim every position in positions { is_within(patch_of(position), result) }
  claim any position in positions { patch_of(position).lons.0 == result.lons.0 }
  claim any position in positions { patch_of(position).lons.1 == result.lons.1 }
  claim any position in positions { patch_of(position).lats.0 == result.lats.0 }
  claim any position in positions { patch_of(position).lats.1 == result.lats.1 }

  var hull = patch_of(positions[0])
  for position in positions {
    patch = patch_of(position)
    hull = Patch {
      lons: (min(hull.lons.0, patch.lons.0), max(hull.lons.1, patch.lons.1)),
      lats: (min(hull.lats.0, patch.lats.0), max(hull.lats.1, patch.lats.1)),
    }
  }

  hull
}

// It's no wider than the other box, and reaches no further south or north.
pub spec fn Bounds.is_as_tight_as(self, other: Bounds) -> Bool {
  @arc.width() <= other.arc.width() and other.south <= @south and @north <= other.north
}

// The tightest box around the hulls of some pieces or polygons.
fn tightest_box(hulls: [Patch]) -> Bounds {
  claim every hull in hulls { result.covers_patch(hull) }
  claim every other: Bounds {
    if every hull in hulls { other.covers_patch(hull) } { result.is_as_tight_as(other) }
  }

  south = hulls.map(hull => hull.lats.0).min() else panic("there's a piece or a polygon")
  north = hulls.map(hull => hull.lats.1).max() else panic("there's a piece or a polygon")
  arc = narrowest_arc(hulls.map(hull => Extent { west: hull.lons.0, east: hull.lons.1 }))
  Bounds { arc, south, north }
}

fn hull_of_polygon(polygon: [Patch]) -> Patch {
  claim every box: Bounds { box.covers_patch(result) == box.covers(polygon) }

  hull_of(polygon, patch => patch)
}

// Each polygon is given as the positions of all its rings, which may be flat or tangled.
pub fn Bounds.covering(polygons: [List<Patch>]) -> Bounds {
  require not polygons.is_empty(), polygons.all(polygon => not polygon.is_empty())
  claim every polygon in polygons { result.covers(polygon) }
  claim every other: Bounds {
    if every polygon in polygons { other.covers(polygon) } { result.is_as_tight_as(other) }
  }

  tightest_box(polygons.map(polygon => hull_of_polygon(polygon)))
}

// A piece doesn't wrap, so if the arc does, the whole piece has to be in one of its two parts.
pub spec fn Arc.holds(self, piece: Piece) -> Bool {
  is_past_west = every point in piece.outer { @west <= point.lon }
  is_short_of_east = every point in piece.outer { point.lon <= @east }
  if @west <= @east { is_past_west and is_short_of_east } else { is_past_west or is_short_of_east }
}

spec fn is_between(south: Int, north: Int, lat: Fraction) -> Bool {
  south * lat.denominator <= lat.numerator <= north * lat.denominator
}

pub spec fn Bounds.holds(self, piece: Piece) -> Bool {
  @arc.holds(piece) and every point in piece.outer { is_between(@south, @north, point.lat) }
}

// Rounding outward never widens the box: a fractional cut lies between two whole vertices, so it's
// never the furthest north or south.
fn rounded_outward(point: Point) -> Patch {
  claim result.lons == (point.lon, point.lon)
  claim every south: Latitude {
    every north: Latitude {
      is_between(south, north, point.lat) == (south <= result.lats.0 and result.lats.1 <= north)
    }
  }

  (above, below) = (point.lat.numerator, point.lat.denominator)
  Patch { lons: (point.lon, point.lon), lats: (above.floor_div(below), above.ceil_div(below)) }
}

fn hull_of_piece(piece: Piece) -> Patch {
  claim every box: Bounds { box.covers_patch(result) == box.holds(piece) }

  hull_of(piece.outer, rounded_outward)
}

pub fn Bounds.around(all: [Piece]) -> Bounds {
  claim every piece in all { result.holds(piece) }
  claim every other: Bounds {
    if every piece in all { other.holds(piece) } { result.is_as_tight_as(other) }
  }

  tightest_box(all.map(hull_of_piece))
}
