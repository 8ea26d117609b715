// A slow, plain reading of the spec, which calls none of the program's geometry.
import ./grid { Polygon, Vertex }
import ./pieces { Piece }
import ./plane { Point }

const world = 360_000_000

// An edge on the unrolled grid, where the world repeats sideways.
data Line { x1: Int, y1: Int, x2: Int, y2: Int }

fn lines(ring: [Vertex]) -> List<Line> {
  starts = ring.map(
    vertex => (vertex.position.lon.floor_mod(world), vertex.position.lat, vertex.direction)
  )
  size = if ring.size > 1 and starts[0] == starts[ring.size - 1] {
    ring.size - 1
  } else {
    ring.size
  }

  List.filled_by(size, i => {
    (from, to) = (ring[i].position, ring[(i + 1) % size].position)
    ends = List
      .filled_by(5, lap => to.lon + (lap - 2) * world)
      .filter(x => match ring[i].direction {
        some(:east) => x > from.lon
        some(:west) => x < from.lon
        none => true
      })

    nearest = ends.min_by(x => (x - from.lon).abs()) else panic("an edge has an end")
    Line { x1: from.lon, y1: from.lat, x2: nearest, y2: to.lat }
  })
}

fn with_copies(all: [Line]) -> List<Line> {
  all.flat_map(line => List.filled_by(5, lap => {
    Line { ..line, x1: line.x1 + (lap - 2) * world, x2: line.x2 + (lap - 2) * world }
  }))
}

pub fn circles_pole(ring: [Vertex]) -> Bool { lines(ring).sum(line => line.x2 - line.x1) != 0 }

// A place to test, which is never on an edge.
pub data Spot { x: F64, y: F64 }

fn passes_north_of(a: Spot, b: Spot, spot: Spot) -> Bool {
  (a.x < spot.x) != (b.x < spot.x) and a.y + (b.y - a.y) * (spot.x - a.x) / (b.x - a.x) > spot.y
}

fn spot_at(x: Int, y: Int) -> Spot { Spot { x: F64(x), y: F64(y) } }

// Counts the edges on the way to the north pole.
fn ring_holds(polygon: Polygon, ring: [Vertex], spot: Spot) -> Bool {
  crossed = with_copies(lines(ring))
    .count(line => passes_north_of(spot_at(line.x1, line.y1), spot_at(line.x2, line.y2), spot))
  (crossed % 2 == 1) != (circles_pole(ring) and polygon.pole == :north)
}

// 1 inside the polygon and 0 outside. It's negative in a misplaced hole.
pub fn cover(polygon: Polygon, spot: Spot) -> Int {
  outer = if ring_holds(polygon, polygon.outer, spot) { 1 } else { 0 }
  outer - polygon.holes.count(hole => ring_holds(polygon, hole, spot))
}

fn flat_ring_holds(ring: [Point], spot: Spot) -> Bool {
  spots = ring.map(point => Spot {
    x: F64(point.lon),
    y: F64(point.lat.numerator) / F64(point.lat.denominator),
  })

  var is_inside = false
  for i, from in spots {
    if passes_north_of(from, spots[(i + 1) % spots.size], spot) { is_inside = not is_inside }
  }

  is_inside
}

// The same, for a piece as a flat map draws it.
pub fn drawn_cover(piece: Piece, spot: Spot) -> Int {
  outer = if flat_ring_holds(piece.outer, spot) { 1 } else { 0 }
  outer - piece.holes.count(hole => flat_ring_holds(hole, spot))
}

fn Line.separates_ends_of(self, other: Line) -> Bool {
  first = (@x2 - @x1) * (other.y1 - @y1) - (@y2 - @y1) * (other.x1 - @x1)
  second = (@x2 - @x1) * (other.y2 - @y1) - (@y2 - @y1) * (other.x2 - @x1)
  first.sign() * second.sign() < 0
}

// This is only right if no three vertices are in line.
pub fn is_valid(polygon: Polygon) -> Bool {
  rings = [polygon.outer] + polygon.holes
  if rings.any(ring => ring.size < 3 and not circles_pole(ring)) { return false }

  edges = rings.flat_map(ring => lines(ring))
  copies = with_copies(edges)
  if edges.any(a => copies.any(b => a.separates_ends_of(b) and b.separates_ends_of(a))) {
    return false
  }

  polygon.holes.all(hole => {
    others = Polygon { ..polygon, holes: polygon.holes.filter(other => other != hole) }
    cover(others, spot_at(hole[0].position.lon, hole[0].position.lat)) == 1
  })
}
