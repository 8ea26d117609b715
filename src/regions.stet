// A polygon once it's unwrapped, and it's known which side of each ring is the inside.
import ./grid { Polygon, Vertex }
import ./refusals { Refusal, RingName }
import ./rings { Ring }

// The first ring is the outer one. Each runs the way that it was written.
pub data Region { rings: List<Ring> }

fn unwrap(vertices: [Vertex], name: RingName) -> Ring {
  rings.unwrap(rings.without_closing_vertex(vertices)) catch edge {
    fail Refusal.half_world(name, edge)
  }
}

pub fn Region.new(polygon: Polygon) -> Region {
  var unwrapped: List<Ring> = [unwrap(polygon.outer, :outer)]
  for index, hole in polygon.holes { unwrapped.push(unwrap(hole, :hole(index + 1))) }
  for index, ring in unwrapped {
    turns = ring.turns().abs()
    if turns > 0 { fail Refusal.too_many_turns(RingName.at(index), turns) }
  }

  Region { rings: unwrapped }
}

pub fn Region.has_inside_on_left(self, ring: Ring) -> Bool { ring.doubled_area() > 0 }

pub fn Region.doubled_area_inside(self, ring: Ring) -> i128 { ring.doubled_area().abs() }

pub fn Region.doubled_area(self) -> i128 {
  @doubled_area_inside(@rings[0]) - @rings[1..].sum(hole => @doubled_area_inside(hole))
}
