// Reads GeoJSON's 360° edges, which have no directions to say whether they go right across the map
// or have no width.
import ./degrees { Place }
import ./grid { Direction, Pole, Polygon, Vertex, full_turn, half_turn }
import ./refusals { Refusal, RingName }
import ./regions
import ./rings { Ring }
import ./splitting
import ./written_rings { WrittenEdge, WrittenPolygon, next }

spec fn may_go_across(ring: Ring) -> Bool {
  (any edge in ring.edges { edge.is_bare() })
    and splitting.encloses_ground_without_circling(ring.with_bare_edges_across())
}

// Whether the ring's bare edges go right across the map. If not, they have no width.
fn goes_across(ring: Ring, name: RingName) -> Bool {
  claim if succeeds { result == may_go_across(ring) }
  claim fails
    == (may_go_across(ring) and splitting.is_valid_alone(ring) and any edge in ring.edges {
      edge.is_bare() and not (edge.from.lat == edge.to.lat and edge.to.lat.abs() == 90_000_000)
    })

  if not ring.edges.any(edge => edge.is_bare()) { return false }
  if not splitting.encloses_ground_without_circling(ring.with_bare_edges_across()) { return false }

  off_poles = ring.edges.first_where(edge => {
    edge.is_bare() and not Pole.all.any(pole => edge.lies_along(pole))
  })

  if off_poles is some(edge) and splitting.is_valid_alone(ring) {
    fail Refusal.two_readings(name, WrittenEdge.of(edge))
  }

  true
}

// The ring's vertices if all its 360° edges, bare or not, go right across as they're written.
pub fn with_full_turns_across(places: [Place]) -> List<Vertex> {
  claim result.size == places.size
  claim every i, from in places {
    result[i].position == from.wrapped()
      and (result[i].direction == :east) == (next(places, i).lon == from.lon + 360_000_000)
      and (result[i].direction == :west) == (next(places, i).lon == from.lon - 360_000_000)
  }

  List.filled_by(places.size, i => {
    span = places[(i + 1) % places.size].lon - places[i].lon
    way: Direction = if span > 0 { :east } else { :west }
    Vertex {
      position: places[i].wrapped(),
      direction: if span.abs() == full_turn { way } else { none },
    }
  })
}

fn encloses_ground_as_written(places: [Place]) -> Bool {
  // The last vertex stays, even if it wraps onto the first, since it may start a 360° edge.
  ring = rings.unwrap(with_full_turns_across(places)) catch _ { return false }
  splitting.encloses_ground_without_circling(ring)
}

spec fn is_full_turn(from: Place, to: Place) -> Bool { (to.lon - from.lon).abs() == 360_000_000 }

spec fn is_polar(from: Place, to: Place) -> Bool {
  from.lat == to.lat and to.lat.abs() == 90_000_000
}

fn lies_along_a_pole(from: Place, to: Place) -> Bool {
  Pole.all.any(pole => from.lat == pole.lat and to.lat == pole.lat)
}

// Whether the ring's 360° edges all lie along poles, and go right across the map. If they're all
// bare, that's left to `goes_across`.
fn goes_across_poles(places: [Place]) -> Bool {
  claim result
    == ((any i, from in places {
      is_full_turn(from, next(places, i)) and from.lon.abs() != 180_000_000
    })
      and (every i, from in places {
        if is_full_turn(from, next(places, i)) { is_polar(from, next(places, i)) }
      })
      and encloses_ground_as_written(places))

  var are_all_bare = true
  for i, from in places {
    to = places[(i + 1) % places.size]
    if (to.lon - from.lon).abs() != full_turn { continue }
    if not lies_along_a_pole(from, to) { return false }
    if from.lon.abs() != half_turn { are_all_bare = false }
  }

  not are_all_bare and encloses_ground_as_written(places)
}

spec fn is_doubtful(from: Place, to: Place) -> Bool {
  is_full_turn(from, to) and to.lon != -from.lon and not is_polar(from, to)
}

// Away from the poles, a 360° edge that isn't bare, such as one from 0 to 360, has no width. This
// refuses a ring in which it could as well go right across.
fn refuse_full_turn(places: [Place], name: RingName) {
  claim fails
    == ((any i, from in places { is_doubtful(from, next(places, i)) })
      and encloses_ground_as_written(places))

  for i, from in places {
    to = places[(i + 1) % places.size]
    if (to.lon - from.lon).abs() != full_turn or from.lon.abs() == half_turn { continue }
    if lies_along_a_pole(from, to) { continue }
    if encloses_ground_as_written(places) {
      fail Refusal.two_readings(name, WrittenEdge { from, to })
    }

    return
  }
}

fn with_directions(places: [Place], name: RingName) -> List<Vertex> {
  if goes_across_poles(places) { return with_full_turns_across(places) }

  vertices = places.map(place => Vertex { position: place.wrapped() })
  ring = regions.unwrap(vertices, name)
  is_across = goes_across(ring, name)
  refuse_full_turn(places, name)
  if not is_across { return vertices }
  ring.with_bare_edges_across().edges.map(edge => edge.vertex())
}

// The polygon as `split` would have to be given it.
pub fn directed(polygon: WrittenPolygon) -> Polygon {
  outer = with_directions(polygon.outer, :outer)
  var holes = List<List<Vertex>>()
  for index, hole in polygon.holes { holes.push(with_directions(hole, :hole(index + 1))) }
  Polygon { outer, holes }
}
