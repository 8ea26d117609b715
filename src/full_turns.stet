// Reads GeoJSON's 360° edges, which have no directions to say whether they go right across the map
// or have no width. There's a rule for those along poles, one for bare ones, and one for the rest.
import ./degrees { Place }
import ./grid { Direction, Polygon, Vertex }
import ./refusals { Refusal, RingName }
import ./regions
import ./rings { Ring }
import ./splitting
import ./written_rings { WrittenPolygon, edge_at, full_turns_in, next }

// The claims' own words for the kinds of edge. They don't use WrittenEdge's, which they check.
spec fn is_full_turn(from: Place, to: Place) -> Bool { (to.lon - from.lon).abs() == 360_000_000 }

spec fn is_bare(from: Place, to: Place) -> Bool {
  from.lon.abs() == 180_000_000 and to.lon == -from.lon
}

spec fn is_polar(from: Place, to: Place) -> Bool {
  from.lat == to.lat and to.lat.abs() == 90_000_000
}

// The ring's vertices if all its 360° edges, bare or not, go right across as they're written.
fn with_full_turns_across(places: [Place]) -> List<Vertex> {
  claim result.size == places.size
  claim every i, from in places {
    result[i].position == from.wrapped()
      and (result[i].direction == :east) == (next(places, i).lon == from.lon + 360_000_000)
      and (result[i].direction == :west) == (next(places, i).lon == from.lon - 360_000_000)
  }

  List.filled_by(places.size, i => {
    edge = edge_at(places, i)
    way: Direction = if edge.span() > 0 { :east } else { :west }
    Vertex {
      position: edge.from.wrapped(),
      direction: if edge.is_full_turn() { way } else { none },
    }
  })
}

fn encloses_ground_as_written(places: [Place]) -> Bool {
  // The last vertex stays, even if it wraps onto the first, since it may start a 360° edge.
  ring = rings.unwrap(with_full_turns_across(places)) catch _ { return false }
  splitting.encloses_ground_without_circling(ring)
}

// Whether the ring's 360° edges all lie along poles, and go right across the map. If they're all
// bare, that's left to the next rule.
fn polar_edges_go_across(places: [Place]) -> Bool {
  claim result
    == ((any i, from in places {
      is_full_turn(from, next(places, i)) and not is_bare(from, next(places, i))
    })
      and (every i, from in places {
        if is_full_turn(from, next(places, i)) { is_polar(from, next(places, i)) }
      })
      and encloses_ground_as_written(places))

  edges = full_turns_in(places)
  edges.any(edge => not edge.is_bare())
    and edges.all(edge => edge.lies_along_a_pole())
    and encloses_ground_as_written(places)
}

spec fn may_go_across(places: [Place], narrow: Ring) -> Bool {
  (any i, from in places { is_bare(from, next(places, i)) })
    and splitting.encloses_ground_without_circling(narrow.with_bare_edges_across())
}

// Whether the ring's bare edges go right across the map. It's refused if it's valid both ways,
// unless they all lie along poles. `narrow` is the same ring, with no width in any 360° edge.
fn bare_edges_go_across(places: [Place], narrow: Ring, name: RingName) -> Bool {
  claim if succeeds { result == may_go_across(places, narrow) }
  claim fails
    == (may_go_across(places, narrow)
      and splitting.is_valid_alone(narrow)
      and any i, from in places {
        is_bare(from, next(places, i)) and not is_polar(from, next(places, i))
      })

  edges = full_turns_in(places).filter(edge => edge.is_bare())
  if edges.is_empty() { return false }
  if not splitting.encloses_ground_without_circling(narrow.with_bare_edges_across()) {
    return false
  }

  off_poles = edges.first_where(edge => not edge.lies_along_a_pole())
  if off_poles is some(edge) and splitting.is_valid_alone(narrow) {
    fail Refusal.two_readings(name, edge)
  }

  true
}

spec fn is_doubtful(from: Place, to: Place) -> Bool {
  is_full_turn(from, to) and not is_bare(from, to) and not is_polar(from, to)
}

// Any other 360° edge, such as one from 0 to 360, has no width. This refuses a ring in which one
// that's away from the poles could as well go right across.
fn refuse_doubtful_edge(places: [Place], name: RingName) {
  claim fails
    == ((any i, from in places { is_doubtful(from, next(places, i)) })
      and encloses_ground_as_written(places))

  doubtful =
    full_turns_in(places).first_where(edge => not edge.is_bare() and not edge.lies_along_a_pole())
  if doubtful is some(edge) and encloses_ground_as_written(places) {
    fail Refusal.two_readings(name, edge)
  }
}

fn with_directions(places: [Place], name: RingName) -> List<Vertex> {
  // This rule is first because it settles all the ring's 360° edges together. The next judges the
  // bare ones alone, with no width in the others.
  if polar_edges_go_across(places) { return with_full_turns_across(places) }

  vertices = places.map(place => Vertex { position: place.wrapped() })
  narrow = regions.unwrap(vertices, name)
  is_across = bare_edges_go_across(places, narrow, name)

  // Taking the bare edges across doesn't clear the others, so this rule is asked either way. It's
  // last so that a ring which breaks both rules is refused for its bare edge.
  refuse_doubtful_edge(places, name)

  if not is_across { return vertices }
  narrow.with_bare_edges_across().edges.map(edge => edge.vertex())
}

// The polygon as `split` would have to be given it.
pub fn directed(polygon: WrittenPolygon) -> Polygon {
  outer = with_directions(polygon.outer, :outer)
  var holes = List<List<Vertex>>()
  for index, hole in polygon.holes { holes.push(with_directions(hole, :hole(index + 1))) }
  Polygon { outer, holes }
}
