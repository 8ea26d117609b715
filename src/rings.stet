// Unwraps a ring, by working out how far east or west each of its edges really goes.
import ./grid { Direction, Longitude, Pole, Position, Vertex, full_turn, half_turn, quarter_turn }

// How far an edge goes to the east. It's negative if the edge goes west.
pub type Span = Int where -full_turn <= it <= full_turn

pub data Edge { from: Position, to: Position, span: Span }
  where (from.lon + span - to.lon) % full_turn == 0

pub data Ring { edges: List<Edge> }

pub data AmbiguousEdge { from: Position, to: Position }

// Returns none if no direction is given and the two ways round are equally long. With a direction,
// an edge that ends on the meridian where it began goes all the way round.
pub fn span_between(from: Longitude, to: Longitude, direction: Direction?) -> Span? {
  claim (result is none) == (direction is none and (to - from).abs() == 180_000_000)
  claim if result is some(span) { (from + span - to) % 360_000_000 == 0 }
  claim if result is some(span) {
    match direction {
      some(:east) => span > 0
      some(:west) => span < 0
      none => span.abs() < 180_000_000  // No edge stretches across the world unasked.
    }
  }

  eastward = (to - from).floor_mod(full_turn)
  westward = eastward - full_turn
  match direction {
    some(:east) => if eastward == 0 { full_turn } else { eastward }
    some(:west) => westward
    none if eastward == half_turn => none
    none => if eastward < half_turn { eastward } else { westward }
  }
}

// The vertex that starts this edge, with a direction only if the edge needs one.
pub fn Edge.vertex(self) -> Vertex {
  claim result.position == @from and span_between(@from.lon, @to.lon, result.direction) == @span

  if @span.abs() < half_turn { return Vertex { position: @from } }
  Vertex { position: @from, direction: if @span > 0 { :east } else { :west } }
}

// It goes from -180 to 180, or back, with no direction, and so has no width.
pub fn Edge.is_bare(self) -> Bool {
  claim every direction: Direction? {
    if span_between(@from.lon, @to.lon, direction) == @span {
      result == (direction is none and @from.lon.abs() == 180_000_000 and @to.lon == -@from.lon)
    }
  }

  @span == 0 and @from.lon != @to.lon
}

pub fn Edge.lies_along(self, pole: Pole) -> Bool { @from.lat == pole.lat and @to.lat == pole.lat }

// A ring may repeat its first vertex at its end. A direction that was copied with that vertex isn't
// a trip round the world, even if the seam goes by its other name there.
pub fn without_closing_vertex(vertices: [Vertex]) -> [Vertex] {
  // No corner of the ring is lost: only a last vertex that's in the first one's place can go.
  claim result == vertices
    or (vertices is [start, .., end]
      and result == vertices[..vertices.size - 1]
      and end.position.lat == start.position.lat
      and (end.position.lon - start.position.lon) % 360_000_000 == 0
      and end.direction == start.direction)

  [first, .., last] = vertices else return vertices
  repeats_direction = first.direction is not none and first.direction == last.direction
  is_closed = first == last or (repeats_direction and first.position.is_same_place(last.position))
  if is_closed { vertices[..vertices.size - 1] } else { vertices }
}

spec fn is_ambiguous(from: Vertex, to: Vertex) -> Bool {
  from.direction is none and (to.position.lon - from.position.lon).abs() == 180_000_000
}

pub spec fn has_ambiguous_edge(vertices: [Vertex]) -> Bool {
  any i in 0..vertices.size { is_ambiguous(vertices[i], vertices[(i + 1) % vertices.size]) }
}

// How far the ring goes to the east, all told.
pub spec fn Ring.travel(self) -> Int { @edges.sum(edge => Int(edge.span)) }

// Makes an edge from each vertex to the next, and from the last to the first.
pub fn unwrap(vertices: [Vertex]) -> Ring {
  claim succeeds == every i in 0..vertices.size {
    not is_ambiguous(vertices[i], vertices[(i + 1) % vertices.size])
  }

  claim if succeeds { result.edges.size == vertices.size }
  claim if succeeds {
    every i, edge in result.edges {
      edge.from == vertices[i].position
        and edge.to == vertices[(i + 1) % vertices.size].position
        and span_between(edge.from.lon, edge.to.lon, vertices[i].direction) == edge.span
    }
  }

  claim if succeeds { result.travel() % 360_000_000 == 0 }

  var edges = List<Edge>()
  for i, vertex in vertices {
    invariant if i > 0 {
      (
        vertices[0].position.lon + edges.sum(edge => Int(edge.span))
          - vertices[i % vertices.size].position.lon
      ) % 360_000_000 == 0
    }

    from = vertex.position
    to = vertices[(i + 1) % vertices.size].position
    span = span_between(from.lon, to.lon, vertex.direction) else fail AmbiguousEdge { from, to }
    edges.push(Edge { from, to, span })
  }

  Ring { edges }
}

pub fn Ring.reversed(self) -> Ring {
  Ring {
    edges: @edges.reversed().map(edge => Edge { from: edge.to, to: edge.from, span: -edge.span }),
  }
}

// The ring's other reading, in which every bare edge goes right across the map.
pub fn Ring.with_bare_edges_across(self) -> Ring {
  Ring {
    edges: @edges.map(edge => {
      if edge.is_bare() { Edge { ..edge, span: edge.to.lon - edge.from.lon } } else { edge }
    }),
  }
}

// How many times the ring goes round the world to the east. It circles a pole unless this is 0.
pub fn Ring.turns(self) -> Int {
  claim if @travel() % 360_000_000 == 0 { result * 360_000_000 == @travel() }

  @edges.sum(edge => Int(edge.span)) / full_turn
}

pub fn Ring.touches(self, pole: Pole) -> Bool {
  claim result == any edge in @edges {
    edge.from.lat == (if pole is :north { 90_000_000 } else { -90_000_000 })
  }

  @edges.any(edge => edge.from.lat == pole.lat)
}

// Whether the ring doesn't go round the world, and its inside borders the pole's whole length. Such
// a ring has its inside beside a pole just where it runs along it, and doesn't come straight back.
pub fn Ring.holds(self, pole: Pole) -> Bool {
  along = @edges.sum(edge => if edge.lies_along(pole) { Int(edge.span) } else { 0 })
  along.abs() == full_turn and @turns() == 0
}

pub fn Ring.held_poles(self) -> List<Pole> { Pole.all.filter(pole => @holds(pole)) }

// A place away from the poles where the ring goes along the seam and straight back.
pub fn Ring.spike_on_seam(self) -> Position? {
  moving = @edges.filter(edge => edge.span != 0 or edge.from.lat != edge.to.lat)
  for i, edge in moving {
    (tip, next) = (edge.to, moving[(i + 1) % moving.size])
    turns_back =
      edge.span == 0 and next.span == 0 and (edge.from.lat < tip.lat) == (next.to.lat < tip.lat)
    if turns_back and tip.lon.abs() == half_turn and tip.lat.abs() != quarter_turn { return tip }
  }

  none
}

// Twice the area inside a ring that circles no pole, which is negative if the ring runs clockwise.
// Areas are in square millionths of a degree, and doubling keeps them whole.
pub fn Ring.doubled_area(self) -> i128 {
  @edges.sum(edge => -i128(edge.span) * (edge.from.lat + edge.to.lat))
}

// `pole` is the one that the ring encloses, if any.
pub fn Ring.has_inside_on_left(self, pole: Pole?) -> Bool {
  match pole {
    some(:north) => @turns() > 0
    some(:south) => @turns() < 0
    none => @doubled_area() > 0
  }
}

// Twice the area between a pole and a ring that goes round the world once, added up edge by edge.
pub spec fn Ring.doubled_area_to(self, pole: Pole) -> Int {
  eastward = match pole {
    :north => @edges.sum(edge => edge.span * (180_000_000 - edge.from.lat - edge.to.lat))
    :south => @edges.sum(edge => edge.span * (180_000_000 + edge.from.lat + edge.to.lat))
  }

  if @travel() > 0 { eastward } else { -eastward }
}

pub proof fn sides_make_up_the_world(ring: Ring) {
  require ring.travel().abs() == 360_000_000
  claim ring.doubled_area_to(:north) + ring.doubled_area_to(:south) == 2 * 360_000_000 * 180_000_000
}

pub fn Ring.doubled_cap_area(self, pole: Pole) -> i128 {
  claim if @travel().abs() == 360_000_000 { result == @doubled_area_to(pole) }

  hemisphere = i128(full_turn) * half_turn
  south_of_equator = @doubled_area() * @turns()
  match pole {
    :north => hemisphere + south_of_equator
    :south => hemisphere - south_of_equator
  }
}
