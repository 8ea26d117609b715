// Finds the narrowest box, on the grid that wraps, around a shape's pieces.
import ./grid { Latitude, Longitude, full_turn }
import ./pieces { Piece }

// The longitudes that one piece covers.
data Extent { west: Longitude, east: Longitude } where west < east

// The longitudes from `west` eastward to `east`. It crosses the seam if `west` is the greater.
pub data Arc { west: Longitude, east: Longitude }

pub data Bounds { arc: Arc, south: Latitude, north: Latitude }

pub fn Arc.crosses_seam(self) -> Bool { @west > @east }

pub fn Arc.width(self) -> Int {
  claim result
    == if @west <= @east { @east - @west } else { (180_000_000 - @west) + (@east + 180_000_000) }

  @east - @west + (if @crosses_seam() { full_turn } else { 0 })
}

spec fn holds(arc: Arc, extent: Extent) -> Bool {
  if arc.west <= arc.east {
    arc.west <= extent.west and extent.east <= arc.east
  } else {
    arc.west <= extent.west or extent.east <= arc.east
  }
}

spec fn holds_all(arc: Arc, extents: [Extent]) -> Bool {
  every extent in extents { holds(arc, extent) }
}

// Leaves out the widest gap. Of equal gaps it picks the one at the seam, or else the westernmost.
fn narrowest_arc(extents: [Extent]) -> Arc {
  require not extents.is_empty()
  claim holds_all(result, extents)
  claim every other: Arc {
    if holds_all(other, extents) { result.width() <= other.width() }
  }

  ordered = extents.sorted_by(extent => extent.west)
  var reach = ordered[0].east, wrapped: Arc? = none
  for at, extent in ordered {
    invariant every i in 0..at { ordered[i].east <= reach }
    invariant any i in 0..max(at, 1) { ordered[i].east == reach }
    invariant if wrapped is some(arc) { holds_all(arc, ordered) }
    invariant every other: Arc {
      if other.east < reach
          and other.crosses_seam()
          and ordered[0].east <= other.east
          and holds_all(other, ordered) {
        wrapped is some(arc) and arc.width() <= other.width()
      }
    }

    if extent.west > reach {
      around_gap = Arc { west: extent.west, east: reach }
      if around_gap.width() < (wrapped?.width() else full_turn) { wrapped = around_gap }
    }

    reach = max(reach, extent.east)
  }

  flat = Arc { west: ordered[0].west, east: reach }
  if wrapped is some(arc) and arc.width() < flat.width() { arc } else { flat }
}

fn range_of(numbers: [Int]) -> (Int, Int) {
  (some(least), some(most)) = (numbers.min(), numbers.max()) else panic("a piece has vertices")
  (least, most)
}

pub fn Bounds.around(all: [Piece]) -> Bounds {
  extents = all.map(piece => {
    (west, east) = range_of(piece.outer.map(point => Int(point.lon)))
    Extent { west, east }
  })

  // A fractional cut lies between two whole vertices, so it's never the furthest north or south.
  whole = all.flat_map(piece => piece.outer.filter(point => point.lat.is_whole()))
  (south, north) = range_of(whole.map(point => Int(point.lat.numerator)))
  Bounds { arc: narrowest_arc(extents), south, north }
}
