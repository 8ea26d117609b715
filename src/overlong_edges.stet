// Refuses GeoJSON's edges of more than 360°, since wrapping would take a whole turn out of them.
import ./degrees { Place }
import ./grid { full_turn }
import ./refusals { Refusal, RingName }
import ./written_rings { WrittenEdge, WrittenPolygon, next }

spec fn has_overlong_edge(ring: [Place]) -> Bool {
  any i, from in ring { (next(ring, i).lon - from.lon).abs() > 360_000_000 }
}

pub spec fn has_overlong_ring(polygon: WrittenPolygon) -> Bool {
  has_overlong_edge(polygon.outer) or any hole in polygon.holes { has_overlong_edge(hole) }
}

fn refuse_in_ring(places: [Place], name: RingName) {
  claim fails == has_overlong_edge(places)

  for i, from in places {
    to = places[(i + 1) % places.size]
    if (to.lon - from.lon).abs() > full_turn {
      fail Refusal.overlong_edge(name, WrittenEdge { from, to })
    }
  }
}

pub fn refuse(polygon: WrittenPolygon) {
  claim fails == has_overlong_ring(polygon)

  refuse_in_ring(polygon.outer, :outer)
  for index, hole in polygon.holes { refuse_in_ring(hole, :hole(index + 1)) }
}
