// Joins pieces across the seam, into the polygons that they were split from.
import graph { UnionFind }
import ./grid { Pole, Polygon, half_turn }
import ./loops { Loop }
import ./pieces { Piece }
import ./plane { Fraction, Point, Segment }
import ./refusals { JoinRefusal, Refusal, RingName }
import ./regions { Region }
import ./rings { Edge, Ring }
import ./seam
import ./sweep

// Checks a piece, whose rings may run either way, and returns its boundary with the area on the
// left.
fn boundary_of(piece: Piece) -> List<Segment> {
  var boundary = List<Segment>()
  for index, points in piece.rings() {
    name = RingName.at(index)
    var ring = plane.segments_around(points)
    if ring.is_empty() { fail Refusal.no_area(name) }
    if not loops.is_counterclockwise(ring) { ring = plane.inside_out(ring) }

    _ = sweep.faces(ring) catch tangle { fail Refusal.tangled_ring(name, tangle) }
    boundary.append(if name is :outer { ring } else { plane.inside_out(ring) })
  }

  if not piece.holes.is_empty() {
    _ = sweep.faces(boundary) catch tangle { fail Refusal.misplaced_hole(tangle) }
  }

  boundary
}

fn lies_on_seam(segment: Segment) -> Bool { segment.from.is_on_seam() and segment.span() == 0 }

// Gives both sides of the seam one name.
fn wrapped(point: Point) -> Point {
  if point.lon == half_turn { Point { lon: -half_turn, lat: point.lat } } else { point }
}

// The latitudes at which a segment along the seam starts or ends, from south to north.
fn seam_marks(faces: [List<Segment>]) -> List<Fraction> {
  var marks = List<Fraction>()
  for face in faces {
    for segment in face.filter(lies_on_seam) { marks.extend([segment.from.lat, segment.to.lat]) }
  }

  marks.sort_with((a, b) => a.is_below(b))
  marks.dedup()
  marks
}

// The faces on each side of the seam, between one mark and the next.
data Stretch { west_face: Size? = none, east_face: Size? = none }

// Merges the faces that share a stretch of the seam, and takes that stretch out of their
// boundaries.
fn glue(faces: [List<Segment>]) -> List<List<Segment>> {
  marks = seam_marks(faces)
  var stretches = List.filled(marks.size, Stretch {})
  for index, face in faces {
    for segment in face.filter(lies_on_seam) {
      from = marks.partition_point(mark => mark.is_below(segment.from.lat))
      to = marks.partition_point(mark => mark.is_below(segment.to.lat))
      for at in from..to { stretches[at].west_face = index }
      for at in to..from { stretches[at].east_face = index }
    }
  }

  var kept = faces.map(face => face.filter(segment => not lies_on_seam(segment)))
  var same_polygon = UnionFind()
  for at in 0..marks.size - 1 {
    northward = Segment {
      from: Point { lon: half_turn, lat: marks[at] },
      to: Point { lon: half_turn, lat: marks[at + 1] },
    }

    match (stretches[at].west_face, stretches[at].east_face) {
      (some(west), some(east)) => _ = same_polygon.union(west, east)
      (some(west), none) => kept[west].push(northward)
      (none, some(east)) =>
        kept[east].push(Segment { from: wrapped(northward.to), to: wrapped(northward.from) })
      (none, none) => {}
    }
  }

  var glued = Map<Size, List<Segment>>()
  for index, face in kept {
    glued.get_or_insert(same_polygon.find(index), []).extend(face)
  }

  glued.values()
}

fn uncut_edge(segment: Segment) -> Edge {
  from = segment.from.position() else fail JoinRefusal.unmatched_cut(segment.from)
  to = segment.to.position() else fail JoinRefusal.unmatched_cut(segment.to)
  Edge { from, to, span: segment.span() }
}

fn rejoined_ring(ring: Loop) -> Ring {
  var edges = List<Edge>()
  for at, segment in ring {
    if seam.rejoin(ring[(at - 1).floor_mod(ring.size)], segment) is not none { continue }
    edges.push(seam.rejoin(segment, ring[(at + 1) % ring.size]) else uncut_edge(segment))
  }

  // The loop may have started at a cut, which is gone now.
  first = edges.find_min_by(edge => (edge.from.lon, edge.from.lat)) else panic("a ring has an edge")
  Ring { edges: edges[first..] + edges[..first] }
}

// The rings of each set of faces that hang together, with their area on the left.
pub fn rings_around(faces: [List<Segment>]) -> List<List<Ring>> {
  glue(faces).map(face => loops.trace(face, wrapped).map(rejoined_ring))
}

fn is_pole_itself(ring: Ring, pole: Pole) -> Bool {
  ring.edges.all(edge => edge.from.lat == pole.lat)
}

// An area that goes round the world lies between two rings that do. If one of those is just the top
// or the bottom of the map, then the area is a cap, and naming its pole replaces that ring.
fn polygon_of(take all: List<Ring>) -> Polygon {
  var pole: Pole? = none
  if all.any(ring => ring.turns() != 0) {
    inside =
      Pole.all.first_where(each => all.any(ring => is_pole_itself(ring, each))) else Pole.north
    all.retain(ring => not is_pole_itself(ring, inside))
    pole = inside
  }

  outer_index =
    all.find_where(ring => ring.has_inside_on_left(pole)) else panic("a face has an outer ring")
  var written = all.map(ring => ring.edges.map(edge => edge.vertex()))
  outer = written.remove(outer_index)
  Polygon { outer, holes: written, pole }
}

// Twice the area of polygons that `join` made, measured as `split` would measure them.
pub fn doubled_area(joined: [Polygon]) -> i128 {
  joined.sum(polygon => {
    region = Region(polygon) catch _ { panic("a joined polygon can be unwrapped") }
    region.doubled_area()
  })
}

// Returns a polygon for each set of pieces that hang together.
pub fn join(all: [Piece]) -> List<Polygon> {
  var boundary = List<Segment>()
  for index, piece in all {
    boundary.append(boundary_of(piece) catch refusal {
      fail JoinRefusal.bad_piece(index + 1, refusal)
    })
  }

  faces = sweep.faces(boundary) catch tangle { fail JoinRefusal.overlapping(tangle) }

  // The pieces can't be measured as they're given if a segment runs from one fractional cut to
  // another. It can only be joined if it's touched, and then the sweep has given it a vertex.
  area = pieces.doubled_area_left_of(boundary)
    else pieces.doubled_area_left_of(faces.flat_map(face => face))
  joined = rings_around(faces).map(rings => polygon_of(rings))
  if area != doubled_area(joined) { panic("joining changed the area") }
  joined
}
