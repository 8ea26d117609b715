// The drawable pieces of a polygon, which lie on the flat map and never wrap.
import ./loops
import ./plane { Point, Segment }

pub data Piece { outer: List<Point>, holes: List<List<Point>> = [] }

// The outer ring runs counterclockwise, and the holes run clockwise.
pub fn Piece.of_face(face: [Segment]) -> Piece {
  var outers = List<List<Point>>(), holes = List<List<Point>>()
  for ring in loops.trace(face, point => point) {
    points = ring.map(segment => segment.from)
    if loops.is_counterclockwise(ring) { outers.push(points) } else { holes.push(points) }
  }

  [outer] = outers else panic("a face has exactly one outer ring")
  Piece { outer, holes }
}

// A piece for each face, in the order of their first points.
pub fn of_faces(faces: [List<Segment>]) -> List<Piece> {
  var found = faces.map(face => Piece.of_face(face))
  found.sort_with((a, b) => a.outer[0].is_before(b.outer[0]))
  found
}

pub fn Piece.rings(self) -> List<List<Point>> { [@outer] + @holes }

pub fn Piece.boundary(self) -> List<Segment> {
  @rings().flat_map(ring => plane.segments_around(ring))
}

// Twice the exact area to the left of a boundary, or none if its fractions don't pair up. One
// piece's area can be a huge fraction. But each latitude counts by the width of the two segments at
// it, and on the two sides of a cut those add up to the cut edge's width, which its denominator
// divides.
pub fn doubled_area_left_of(boundary: [Segment]) -> i128? {
  var numerators = Map<Int, i128>()
  for segment in boundary {
    for lat in [segment.from.lat, segment.to.lat] {
      numerators.get_or_insert(lat.denominator, 0) -= i128(lat.numerator) * segment.span()
    }
  }

  var total: i128 = 0
  for denominator, numerator in numerators {
    if numerator % denominator != 0 { return none }
    total += numerator / denominator
  }

  total
}

// The same, for pieces whose rings run as `Piece.of_face` leaves them.
pub fn doubled_area(pieces: [Piece]) -> i128? {
  doubled_area_left_of(pieces.flat_map(piece => piece.boundary()))
}
