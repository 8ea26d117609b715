// A slow, plain reading of the spec, which calls none of the program's geometry.
import ./cells { Cell, Line, Pass, Ratio, Strip, seam, top, with_copies, world_width }
import ./degrees { Place }
import ./grid { Pole, Polygon, Position, Vertex }
import ./pieces { Piece }
import ./plane { Point }
import ./written_rings { WrittenPolygon }

fn is_copy(first: Vertex, last: Vertex) -> Bool {
  // Without a direction, the seam's other name is the start of a bare edge.
  other_name = Vertex { ..last, position: Position { ..last.position, lon: -last.position.lon } }
  first == last
    or (first == other_name and last.position.lon.abs() == seam and last.direction is not none)
}

fn lines(ring: [Vertex]) -> List<Line> {
  size = if ring is [first, .., last] and is_copy(first, last) { ring.size - 1 } else { ring.size }
  List.filled_by(size, i => {
    (from, to) = (ring[i].position, ring[(i + 1) % size].position)
    ends = List
      .filled_by(5, lap => to.lon + (lap - 2) * world_width)
      .filter(x => match ring[i].direction {
        some(:east) => x > from.lon
        some(:west) => x < from.lon
        none => true
      })

    nearest = ends.min_by(x => (x - from.lon).abs()) else panic("an edge has an end")
    Line { x1: from.lon, y1: from.lat, x2: nearest, y2: to.lat }
  })
}

// The same, but with every bare edge going right across the map.
fn lines_across(ring: [Vertex]) -> List<Line> {
  all = lines(ring)
  List.filled_by(all.size, i => {
    end = all[(i + 1) % all.size].x1
    is_bare = ring[i].direction is none and (end - all[i].x1).abs() == world_width
    if is_bare { Line { ..all[i], x2: end } } else { all[i] }
  })
}

// A ring as a flat map draws it.
fn flat_lines(ring: [Point]) -> List<Line> {
  List.filled_by(ring.size, i => {
    (from, to) = (ring[i], ring[(i + 1) % ring.size])
    Line {
      x1: from.lon,
      y1: i128(from.lat.numerator) * to.lat.denominator,
      x2: to.lon,
      y2: i128(to.lat.numerator) * from.lat.denominator,
      scale: from.lat.denominator * to.lat.denominator,
    }
  })
}

pub fn rings_of(polygon: Polygon) -> List<List<Vertex>> { [polygon.outer] + polygon.holes }

fn turns(ring: [Line]) -> Int { ring.sum(line => line.x2 - line.x1) / world_width }

pub fn goes_round(ring: [Vertex]) -> Bool { turns(lines(ring)) != 0 }

// The meridians at which these polygons, and whatever is made from them, are sliced into cells.
pub fn meridians(polygons: [Polygon]) -> List<Int> {
  vertices = polygons.flat_map(polygon => rings_of(polygon).flat_map(ring => ring))
  Set.of(vertices.map(vertex => Int(vertex.position.lon)) + [-seam, seam]).keys().sorted()
}

// The latitudes that a line covers, if it runs due north or south.
fn upright_range(line: Line) -> (Ratio, Ratio)? {
  if line.x1 != line.x2 or line.y1 == line.y2 { return none }
  (Ratio(min(line.y1, line.y2), line.scale), Ratio(max(line.y1, line.y2), line.scale))
}

// Two edges of one ring that run along each other on the seam or a pole. It's allowed only if
// they're a slit: they run opposite ways, and the cells beside them are inside the ring.
data Slit { ring: Int, is_opposed: Bool, beside: List<Cell> }

// Returns none if two edges run along each other anywhere but on the seam.
fn upright_slits(rings: [List<Line>], last_strip: Strip) -> List<Slit>? {
  var uprights = List<(Int, Line, (Ratio, Ratio))>(), slits = List<Slit>()
  for ring, lines in rings {
    for line in lines {
      range = upright_range(line) else continue
      for (other_ring, other, other_range) in uprights {
        if (line.x1 - other.x1) % world_width != 0 or not cells.overlap([range, other_range]) {
          continue
        }

        if line.x1.abs() != seam { return none }
        if ring != other_ring { continue }
        beside = last_strip.cells().map(((cell, _)) => cell).filter(cell => {
          cells.overlap([range, other_range, (cell.floor.east, cell.ceiling.east)])
        })

        slits.push(Slit { ring, is_opposed: (line.y1 < line.y2) != (other.y1 < other.y2), beside })
      }

      uprights.push((ring, line, range))
    }
  }

  slits
}

// Returns none if two edges run along each other anywhere but on a pole.
fn level_slits(strip: Strip) -> List<Slit>? {
  var slits = List<Slit>()
  for i, pass in strip.passes {
    for other in strip.passes[..i] {
      if other.level != pass.level { continue }
      if not [cells.parallel(top), cells.parallel(-top)].has(pass.level) { return none }
      if other.ring != pass.ring { continue }
      beside = strip.cells()
        .map(((cell, _)) => cell)
        .filter(cell => cell.floor == pass.level or cell.ceiling == pass.level)
      slits.push(Slit { ring: pass.ring, is_opposed: other.way != pass.way, beside })
    }
  }

  slits
}

// The cells inside a ring, or none if that isn't clear. On the way from one pole to the other, the
// ring's passes may only add up to two numbers: one for its outside, and one for its inside.
fn inside_of(ring: Int, turns_east: Int, pole: Pole?, all: [(Cell, List<Pass>)]) -> Set<Cell>? {
  outside = if pole == :south { turns_east } else { 0 }
  var inside = Set<Cell>(), windings = Set.of([0, turns_east])
  for (cell, to_south) in all {
    winding = to_south.sum(pass => if pass.ring == ring { pass.way } else { 0 })
    windings.add(winding)
    if winding != outside { inside.add(cell) }
  }

  if windings.size == 2 and not inside.is_empty() { inside } else { none }
}

// The cells inside the first ring and outside the others, or none if that isn't clear. A ring that
// goes round encloses the pole, or its own likely one if there's none.
fn enclosed(rings: [List<Line>], pole: Pole?, slices: [Int]) -> List<Cell>? {
  strips = cells.strips(rings, slices)
  if strips.any(strip => strip.has_crossing()) { return none }

  all = strips.flat_map(strip => strip.cells())
  var insides = List<Set<Cell>>()
  for index, ring in rings {
    side = pole else likely_pole(ring)
    if turns(ring) != 0 and side is none { return none }
    insides.push(try inside_of(index, turns(ring), side, all))
  }

  var slits = try upright_slits(rings, strips[strips.size - 1])
  for strip in strips { slits.append(try level_slits(strip)) }
  if not slits.all(slit => slit.is_opposed and slit.beside.all(c => insides[slit.ring].has(c))) {
    return none
  }

  var left = copy insides[0]
  for hole in insides[1..] {
    if not left.has_all(hole) { return none }
    left = left.difference(hole)
  }

  if left.is_empty() { none } else { cells.merged([left.keys()]) }
}

fn has_ambiguous_edge(ring: [Vertex]) -> Bool {
  for i, line in lines(ring) {
    if (line.x2 - line.x1).abs() == world_width / 2 and ring[i].direction is none { return true }
  }

  false
}

// Whether a ring goes along the seam and straight back, other than at a pole.
fn has_spike(ring: [Line]) -> Bool {
  moving = ring.filter(line => line.x1 != line.x2 or line.y1 != line.y2)
  for i, line in moving {
    next = moving[(i + 1) % moving.size]
    is_on_seam = line.x2.abs() == seam and line.x1 == line.x2 and next.x1 == next.x2
    turns_back = (line.y2 - line.y1) * (next.y2 - next.y1) < 0
    if is_on_seam and turns_back and line.y2.abs() != top { return true }
  }

  false
}

// Twice the area between a ring and a parallel.
fn doubled_area_to(ring: [Line], lat: Int) -> i128 {
  ring.sum(line => (line.x2 - line.x1) * (line.y1 + line.y2 - 2 * lat)).abs()
}

// The only pole that a ring touches, or else the one on its smaller side.
fn likely_pole(ring: [Line]) -> Pole? {
  match (ring.any(line => line.y1 == top), ring.any(line => line.y1 == -top)) {
    (true, false) => :north
    (false, true) => :south
    else => {
      (north, south) = (doubled_area_to(ring, top), doubled_area_to(ring, -top))
      if north < south { :north } else if south < north { :south } else { none }
    }
  }
}

// Whether a ring round this pole could as well be other ground, which doesn't go round.
fn has_second_reading(ring: [Vertex], pole: Pole, slices: [Int]) -> Bool {
  across = lines_across(ring)
  turns(across) == 0
    and not has_spike(across)
    and enclosed([across], none, slices) is some(other)
    and enclosed([lines(ring)], pole, slices) != other
}

// The poles whose whole length the inside of a ring borders, if it doesn't go round the world.
pub fn held_poles(ring: [Vertex], slices: [Int]) -> List<Pole> { held_by(lines(ring), slices) }

fn held_by(ring: [Line], slices: [Int]) -> List<Pole> {
  if turns(ring) != 0 { return [] }
  inside = enclosed([copy ring], none, slices) else return []
  Pole.all.filter(pole => {
    beside = inside.filter(cell => [cell.floor, cell.ceiling].has(cells.parallel(pole.lat)))
    beside.sum(cell => cell.east - cell.west) == world_width
  })
}

// The ground of a polygon that names no pole, or none if it has to be refused. `pole` is as for
// `enclosed`.
fn undoubted_ground(polygon: Polygon, pole: Pole?, slices: [Int]) -> List<Cell>? {
  for ring in rings_of(polygon) {
    if turns(lines(ring)) == 0 { continue }
    side = try (pole else likely_pole(lines(ring)))
    if has_second_reading(ring, side, slices) { return none }
  }

  enclosed(rings_of(polygon).map(ring => lines(ring)), pole, slices)
}

// The ground that a polygon covers, or none if it has to be refused.
pub fn ground(polygon: Polygon, slices: [Int]) -> List<Cell>? {
  rings = rings_of(polygon).map(ring => lines(ring))
  held = held_poles(polygon.outer, slices)
  most_turns = if turns(rings[0]) == 0 and held.is_empty() { 0 } else { 1 }
  if rings.any(ring => turns(ring).abs() > most_turns or has_spike(ring)) { return none }
  if rings_of(polygon).any(ring => has_ambiguous_edge(ring)) { return none }
  if turns(rings[0]) == 0 {
    if polygon.pole is some(pole) {
      return if held.has(pole) { enclosed(rings, pole, slices) } else { none }
    }

    return undoubted_ground(polygon, if held is [only] { only } else { none }, slices)
  }

  if polygon.pole is some(pole) { return enclosed(rings, pole, slices) }

  pole = try if rings[1..].any(hole => turns(hole) != 0) {
    across = lines_across(polygon.outer)
    if not has_spike(across) and held_by(across, slices).size == 2 { return none }

    // A hole that goes round too fits on just one side.
    Pole.all.first_where(side => enclosed(rings, side, slices) is not none)
  } else {
    likely_pole(rings[0])
  }

  undoubted_ground(polygon, pole, slices)
}

fn is_valid_alone(ring: [Line], slices: [Int]) -> Bool {
  turns(ring).abs() <= 1 and not has_spike(ring) and enclosed([copy ring], none, slices) is not none
}

// A ring of GeoJSON's, with the directions that it's taken to mean. It's none if that's in doubt.
fn as_meant(ring: [Vertex], slices: [Int]) -> List<Vertex>? {
  across = lines_across(ring)
  if turns(across) != 0 or not is_valid_alone(across, slices) { return copy ring }

  var meant = copy ring[..across.size]
  for i, line in across {
    if (line.x2 - line.x1).abs() != world_width { continue }
    if (line.y1 + line.y2).abs() != 2 * top and is_valid_alone(lines(ring), slices) { return none }
    meant[i].direction = if line.x1 < line.x2 { :east } else { :west }
  }

  meant
}

fn wrapped_ring(ring: [Place]) -> List<Vertex> {
  ring.map(place => {
    laps = if place.lon > seam { 1 } else if place.lon < -seam { -1 } else { 0 }
    Vertex { position: Position { lon: place.lon - laps * world_width, lat: place.lat } }
  })
}

pub fn wrapped(written: WrittenPolygon) -> Polygon {
  Polygon {
    outer: wrapped_ring(written.outer),
    holes: written.holes.map(hole => wrapped_ring(hole)),
  }
}

// A ring with every 360° edge going right across as it's written.
pub fn lines_as_written(ring: [Place]) -> List<Line> {
  vertices = wrapped_ring(ring)
  List.filled_by(ring.size, i => {
    after = (i + 1) % ring.size
    line = lines([vertices[i], vertices[after]])[0]
    span = ring[after].lon - ring[i].lon
    if span.abs() == world_width { Line { ..line, x2: line.x1 + span } } else { line }
  })
}

fn is_full_turn_off_poles(line: Line) -> Bool {
  (line.x2 - line.x1).abs() == world_width and (line.y1 + line.y2).abs() != 2 * top
}

// Whether a ring has to be refused for a 360° edge that's neither bare nor along a pole.
fn has_doubtful_full_turn(ring: [Place], slices: [Int]) -> Bool {
  across = lines_as_written(ring)
  across.any(line => is_full_turn_off_poles(line) and line.x1.abs() != seam)
    and turns(across) == 0
    and is_valid_alone(across, slices)
}

// A ring with the directions of its 360° edges, if they all lie along poles and go right across.
fn across_along_poles(ring: [Place], slices: [Int]) -> List<Vertex>? {
  across = lines_as_written(ring)
  if across.any(is_full_turn_off_poles) { return none }
  if turns(across) != 0 or not is_valid_alone(across, slices) { return none }

  var meant = wrapped_ring(ring)
  for i, line in across {
    if line.x2 - line.x1 == world_width { meant[i].direction = :east }
    if line.x1 - line.x2 == world_width { meant[i].direction = :west }
  }

  meant
}

fn has_overlong_edge(ring: [Place]) -> Bool {
  for i, from in ring {
    if (ring[(i + 1) % ring.size].lon - from.lon).abs() > world_width { return true }
  }

  false
}

fn ground_as_written(written: WrittenPolygon, slices: [Int]) -> List<Cell>? {
  var rings = List<List<Vertex>>()
  for ring in [written.outer] + written.holes {
    if has_overlong_edge(ring) or has_doubtful_full_turn(ring, slices) { return none }
    rings.push(try (across_along_poles(ring, slices) else as_meant(wrapped_ring(ring), slices)))
  }

  ground(Polygon { outer: rings[0], holes: copy rings[1..] }, slices)
}

pub fn moved(written: WrittenPolygon, east: Int) -> WrittenPolygon {
  all = ([written.outer] + written.holes).map(ring => {
    ring.map(place => Place { lon: place.lon + east, lat: place.lat })
  })

  WrittenPolygon { outer: all[0], holes: copy all[1..] }
}

// The same meridians half a turn away, with the seam.
pub fn opposite_slices(slices: [Int]) -> List<Int> {
  Set.of(slices.map(lon => lon.floor_mod(world_width) - seam) + [seam]).keys().sorted()
}

// The same ground half a turn away. No cell may lie across longitude 0.
pub fn opposite_ground(found: [Cell]) -> List<Cell> {
  cells.merged([
    found.map(cell => {
      back = if cell.west < 0 { seam } else { -seam }
      Cell { ..cell, west: cell.west + back, east: cell.east + back }
    }),
  ])
}

// The same as `ground`, for a polygon of GeoJSON's.
pub fn mended_ground(written: WrittenPolygon, slices: [Int]) -> List<Cell>? {
  if ground_as_written(written, slices) is some(found) { return found }

  lons = ([written.outer] + written.holes).flat_map(ring => ring.map(place => Int(place.lon)))
  if lons.min() != 0 or lons.max() != world_width { return none }
  opposite_ground(try ground_as_written(moved(written, -seam), opposite_slices(slices)))
}

// The same for a piece. It's none if a hole is outside the piece.
pub fn drawn_ground(piece: Piece, slices: [Int]) -> List<Cell>? {
  enclosed(([piece.outer] + piece.holes).map(ring => flat_lines(ring)), none, slices)
}

// Twice the area of a polygon that names its pole, if it circles one.
pub fn doubled_area(polygon: Polygon) -> i128 {
  areas = rings_of(polygon).map(ring => {
    doubled_area_to(lines(ring), if polygon.pole == :south { -top } else { top })
  })

  areas[0] - areas[1..].sum(area => area)
}

fn separates(line: Line, other: Line) -> Bool {
  (width, rise) = (line.x2 - line.x1, line.y2 - line.y1)
  first = width * (other.y1 - line.y1) - rise * (other.x1 - line.x1)
  second = width * (other.y2 - line.y1) - rise * (other.x2 - line.x1)
  first.sign() * second.sign() < 0
}

// Whether two edges go through each other, leaving aside those along the seam.
pub fn has_crossing(polygon: Polygon) -> Bool {
  edges = rings_of(polygon)
    .flat_map(ring => lines(ring))
    .filter(line => line.x1 != line.x2 or line.x1.abs() != seam)
  copies = with_copies(edges)
  edges.any(a => copies.any(b => separates(a, b) and separates(b, a)))
}

// The west, south, east and north of the narrowest box. It tries each cell as the westernmost.
pub fn box(ground: [Cell]) -> List<Int> {
  arcs = Set.of(ground.map(cell => cell.west)).keys().map(west => {
    reaches = ground.map(cell => (cell.west - west).floor_mod(world_width) + cell.east - cell.west)
    (reaches.max() else panic("there's ground"), west)
  })

  var lats = ground.flat_map(cell => {
    [cell.floor.west, cell.floor.east, cell.ceiling.west, cell.ceiling.east]
  })

  lats.sort_with((a, b) => a.is_below(b))
  (south, north) = (lats[0], lats[lats.size - 1])
  expect south.below == 1 and north.below == 1

  (width, west) = arcs.sorted()[0]
  east = if west + width > seam { west + width - world_width } else { west + width }
  [west, Int(south.above), east, Int(north.above)]
}
