// Refuses GeoJSON's edges of more than 360°, since wrapping would take a whole turn out of them.
import ./degrees { Place }
import ./grid { full_turn }
import ./refusals { Refusal, RingName }
import ./written_rings { WrittenPolygon, edge_at, next }

spec fn has_overlong_edge(ring: [Place]) -> Bool {
  any i, from in ring { (next(ring, i).lon - from.lon).abs() > 360_000_000 }
}

pub spec fn has_overlong_ring(polygon: WrittenPolygon) -> Bool {
  has_overlong_edge(polygon.outer) or any hole in polygon.holes { has_overlong_edge(hole) }
}

fn refuse_in_ring(places: [Place], name: RingName) {
  claim fails == has_overlong_edge(places)

  for i in 0..places.size {
    edge = edge_at(places, i)
    if edge.span().abs() > full_turn { fail Refusal.overlong_edge(name, edge) }
  }
}

pub fn refuse(polygon: WrittenPolygon) {
  claim fails == has_overlong_ring(polygon)

  refuse_in_ring(polygon.outer, :outer)
  for index, hole in polygon.holes { refuse_in_ring(hole, :hole(index + 1)) }
}
