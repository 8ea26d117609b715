// A slow, plain reading of the spec, which calls none of the program's geometry.
import ./cells { Cell, Line, seam, with_copies, world }
import ./grid { Pole, Polygon, Vertex }
import ./pieces { Piece }
import ./plane { Point }

fn lines(ring: [Vertex]) -> List<Line> {
  starts = ring.map(
    vertex => (vertex.position.lon.floor_mod(world), vertex.position.lat, vertex.direction)
  )
  size = if ring.size > 1 and starts[0] == starts[ring.size - 1] {
    ring.size - 1
  } else {
    ring.size
  }

  List.filled_by(size, i => {
    (from, to) = (ring[i].position, ring[(i + 1) % size].position)
    ends = List
      .filled_by(5, lap => to.lon + (lap - 2) * world)
      .filter(x => match ring[i].direction {
        some(:east) => x > from.lon
        some(:west) => x < from.lon
        none => true
      })

    nearest = ends.min_by(x => (x - from.lon).abs()) else panic("an edge has an end")
    Line { x1: from.lon, y1: from.lat, x2: nearest, y2: to.lat }
  })
}

// A ring as a flat map draws it.
fn flat_lines(ring: [Point]) -> List<Line> {
  List.filled_by(ring.size, i => {
    (from, to) = (ring[i], ring[(i + 1) % ring.size])
    Line {
      x1: from.lon,
      y1: i128(from.lat.numerator) * to.lat.denominator,
      x2: to.lon,
      y2: i128(to.lat.numerator) * from.lat.denominator,
      scale: from.lat.denominator * to.lat.denominator,
    }
  })
}

pub fn rings_of(polygon: Polygon) -> List<List<Vertex>> { [polygon.outer] + polygon.holes }

fn turns(ring: [Line]) -> Int { ring.sum(line => line.x2 - line.x1) / world }

pub fn circles_pole(ring: [Vertex]) -> Bool { turns(lines(ring)) != 0 }

// The meridians at which these polygons, and whatever is made from them, are sliced into cells.
pub fn meridians(polygons: [Polygon]) -> List<Int> {
  vertices = polygons.flat_map(polygon => rings_of(polygon).flat_map(ring => ring))
  Set.of(vertices.map(vertex => Int(vertex.position.lon)) + [-seam, seam]).keys().sorted()
}

// The cells inside the first ring and outside the others, or none if that isn't clear.
fn enclosed(rings: [List<Line>], pole: Pole?, slices: [Int]) -> List<Cell>? {
  var ground = List<Cell>(), has_inside = List.filled(rings.size, false)
  for strip in cells.strips(rings, slices) {
    if strip.has_crossing() { return none }
    for (cell, to_south) in strip.cells() {
      var cover = 0
      for index, ring in rings {
        winding = to_south.sum(pass => if pass.ring == index { pass.way } else { 0 })
        if winding != (if pole == :south { turns(ring) } else { 0 }) {
          has_inside[index] = true
          cover += if index == 0 { 1 } else { -1 }
        }
      }

      if cover < 0 { return none }
      if cover == 1 { ground.push(cell) }
    }
  }

  if has_inside.has(false) { none } else { ground }
}

// The ground that a polygon covers, or none if it has to be refused. That verdict is only right if
// no three vertices are in line.
pub fn ground(polygon: Polygon, slices: [Int]) -> List<Cell>? {
  rings = rings_of(polygon).map(ring => lines(ring))
  if rings.any(ring => turns(ring).abs() > turns(rings[0]).abs() or turns(ring).abs() > 1) {
    return none
  }

  enclosed(rings, polygon.pole, slices)
}

// The same for a piece. It's none if a hole is outside the piece.
pub fn drawn_ground(piece: Piece, slices: [Int]) -> List<Cell>? {
  enclosed(([piece.outer] + piece.holes).map(ring => flat_lines(ring)), none, slices)
}

fn separates(line: Line, other: Line) -> Bool {
  (width, rise) = (line.x2 - line.x1, line.y2 - line.y1)
  first = width * (other.y1 - line.y1) - rise * (other.x1 - line.x1)
  second = width * (other.y2 - line.y1) - rise * (other.x2 - line.x1)
  first.sign() * second.sign() < 0
}

// Whether two edges go through each other.
pub fn has_crossing(polygon: Polygon) -> Bool {
  edges = rings_of(polygon).flat_map(ring => lines(ring))
  copies = with_copies(edges)
  edges.any(a => copies.any(b => separates(a, b) and separates(b, a)))
}

// The west, south, east and north of the narrowest box. It tries each cell as the westernmost.
pub fn box(ground: [Cell]) -> List<Int> {
  arcs = Set.of(ground.map(cell => cell.west)).keys().map(west => {
    reaches = ground.map(cell => (cell.west - west).floor_mod(world) + cell.east - cell.west)
    (reaches.max() else panic("there's ground"), west)
  })

  var lats = ground.flat_map(cell => {
    [cell.floor.west, cell.floor.east, cell.ceiling.west, cell.ceiling.east]
  })

  lats.sort_with((a, b) => a.is_below(b))
  (south, north) = (lats[0], lats[lats.size - 1])
  expect south.below == 1 and north.below == 1

  (width, west) = arcs.sorted()[0]
  east = if west + width > seam { west + width - world } else { west + width }
  [west, Int(south.above), east, Int(north.above)]
}
