// Splits GeoJSON's polygons, which have no directions to say what their 360° edges mean.
import ./bounds { Bounds }
import ./degrees { Place }
import ./grid { Direction, Pole, Polygon, Vertex, full_turn, half_turn }
import ./moving
import ./pieces { Piece }
import ./refusals { Refusal, RingName }
import ./regions
import ./rings { Ring }
import ./shapes { Refused }
import ./splitting
import ./written_rings { WrittenEdge, WrittenPolygon }

spec fn may_go_across(ring: Ring) -> Bool {
  (any edge in ring.edges { edge.is_bare() })
    and splitting.encloses_ground_without_circling(ring.with_bare_edges_across())
}

// Whether the ring's bare edges go right across the map. If not, they have no width.
fn goes_across(ring: Ring, name: RingName) -> Bool {
  claim if succeeds { result == may_go_across(ring) }
  claim fails
    == (may_go_across(ring) and splitting.is_valid_alone(ring) and any edge in ring.edges {
      edge.is_bare() and not (edge.from.lat == edge.to.lat and edge.to.lat.abs() == 90_000_000)
    })

  if not ring.edges.any(edge => edge.is_bare()) { return false }
  if not splitting.encloses_ground_without_circling(ring.with_bare_edges_across()) { return false }

  off_poles = ring.edges.first_where(edge => {
    edge.is_bare() and not Pole.all.any(pole => edge.lies_along(pole))
  })

  if off_poles is some(edge) and splitting.is_valid_alone(ring) {
    fail Refusal.two_readings(name, WrittenEdge.of(edge))
  }

  true
}

// The ring's vertices if all its 360° edges, bare or not, go right across as they're written.
fn with_full_turns_across(places: [Place]) -> List<Vertex> {
  claim result.size == places.size
  claim every i, from in places {
    result[i].position == from.wrapped()
      and (result[i].direction == :east) == (next(places, i).lon == from.lon + 360_000_000)
      and (result[i].direction == :west) == (next(places, i).lon == from.lon - 360_000_000)
  }

  List.filled_by(places.size, i => {
    span = places[(i + 1) % places.size].lon - places[i].lon
    way: Direction = if span > 0 { :east } else { :west }
    Vertex {
      position: places[i].wrapped(),
      direction: if span.abs() == full_turn { way } else { none },
    }
  })
}

spec fn next(places: [Place], i: Int) -> Place {
  require 0 <= i < places.size

  if i + 1 < places.size { places[i + 1] } else { places[0] }
}

fn encloses_ground_as_written(places: [Place]) -> Bool {
  // The last vertex stays, even if it wraps onto the first, since it may start a 360° edge.
  ring = rings.unwrap(with_full_turns_across(places)) catch _ { return false }
  splitting.encloses_ground_without_circling(ring)
}

spec fn is_full_turn(from: Place, to: Place) -> Bool { (to.lon - from.lon).abs() == 360_000_000 }

spec fn is_polar(from: Place, to: Place) -> Bool {
  from.lat == to.lat and to.lat.abs() == 90_000_000
}

fn lies_along_a_pole(from: Place, to: Place) -> Bool {
  Pole.all.any(pole => from.lat == pole.lat and to.lat == pole.lat)
}

// Whether the ring's 360° edges all lie along poles, and go right across the map. If they're all
// bare, that's left to `goes_across`.
fn goes_across_poles(places: [Place]) -> Bool {
  claim result
    == ((any i, from in places {
      is_full_turn(from, next(places, i)) and from.lon.abs() != 180_000_000
    })
      and (every i, from in places {
        if is_full_turn(from, next(places, i)) { is_polar(from, next(places, i)) }
      })
      and encloses_ground_as_written(places))

  var are_all_bare = true
  for i, from in places {
    to = places[(i + 1) % places.size]
    if (to.lon - from.lon).abs() != full_turn { continue }
    if not lies_along_a_pole(from, to) { return false }
    if from.lon.abs() != half_turn { are_all_bare = false }
  }

  not are_all_bare and encloses_ground_as_written(places)
}

spec fn is_doubtful(from: Place, to: Place) -> Bool {
  is_full_turn(from, to) and to.lon != -from.lon and not is_polar(from, to)
}

// Away from the poles, a 360° edge that isn't bare, such as one from 0 to 360, has no width. This
// refuses a ring in which it could as well go right across.
fn refuse_full_turn(places: [Place], name: RingName) {
  claim fails
    == ((any i, from in places { is_doubtful(from, next(places, i)) })
      and encloses_ground_as_written(places))

  for i, from in places {
    to = places[(i + 1) % places.size]
    if (to.lon - from.lon).abs() != full_turn or from.lon.abs() == half_turn { continue }
    if lies_along_a_pole(from, to) { continue }
    if encloses_ground_as_written(places) {
      fail Refusal.two_readings(name, WrittenEdge { from, to })
    }

    return
  }
}

fn with_directions(places: [Place], name: RingName) -> List<Vertex> {
  if goes_across_poles(places) { return with_full_turns_across(places) }

  vertices = places.map(place => Vertex { position: place.wrapped() })
  ring = regions.unwrap(vertices, name)
  is_across = goes_across(ring, name)
  refuse_full_turn(places, name)
  if not is_across { return vertices }
  ring.with_bare_edges_across().edges.map(edge => edge.vertex())
}

// The polygon as `split` would have to be given it.
fn directed(polygon: WrittenPolygon) -> Polygon {
  outer = with_directions(polygon.outer, :outer)
  var holes = List<List<Vertex>>()
  for index, hole in polygon.holes { holes.push(with_directions(hole, :hole(index + 1))) }
  Polygon { outer, holes }
}

spec fn has_overlong_edge(ring: [Place]) -> Bool {
  any i, from in ring { (next(ring, i).lon - from.lon).abs() > 360_000_000 }
}

spec fn has_overlong_ring(polygon: WrittenPolygon) -> Bool {
  has_overlong_edge(polygon.outer) or any hole in polygon.holes { has_overlong_edge(hole) }
}

fn refuse_overlong_edge(places: [Place], name: RingName) {
  claim fails == has_overlong_edge(places)

  for i, from in places {
    to = places[(i + 1) % places.size]
    if (to.lon - from.lon).abs() > full_turn {
      fail Refusal.overlong_edge(name, WrittenEdge { from, to })
    }
  }
}

fn refuse_overlong_rings(polygon: WrittenPolygon) {
  claim fails == has_overlong_ring(polygon)

  refuse_overlong_edge(polygon.outer, :outer)
  for index, hole in polygon.holes { refuse_overlong_edge(hole, :hole(index + 1)) }
}

// The polygon half a turn further west, if its longitudes run from 0 to 360. Its slit, if it has
// one, is then on the seam.
fn further_west(polygon: WrittenPolygon) -> WrittenPolygon? {
  lons = ([polygon.outer] + polygon.holes).flat_map(ring => ring.map(place => Int(place.lon)))
  if lons.min() != 0 or lons.max() != full_turn { return none }
  WrittenPolygon {
    outer: moved_west(polygon.outer),
    holes: polygon.holes.map(hole => moved_west(hole)),
  }
}

fn moved_west(ring: [Place]) -> List<Place> {
  ring.map(place => Place { ..place, lon: place.lon - half_turn })
}

fn ring_called(name: RingName, polygon: WrittenPolygon) -> [Place] {
  if name is :hole(number) { polygon.holes[number - 1] } else { polygon.outer }
}

// Blames rounding, if a refusal is for a ring with no area that rounding has changed.
fn with_blame(refusal: Refusal, polygon: WrittenPolygon) -> Refusal {
  :no_area(name) = refusal else return refusal
  was_moved = ring_called(name, polygon).any(place => place.was_moved_by_rounding)
  if was_moved { :no_area_once_rounded(name) } else { refusal }
}

// Whether rounding is blamed for a ring that has no area further west either. A ring with a 360°
// edge may only lack area because that edge was given no width.
fn is_about_speck(refusal: Refusal, polygon: WrittenPolygon) -> Bool {
  :no_area_once_rounded(name) = refusal else return false
  with_full_turns_across(ring_called(name, polygon)).all(vertex => vertex.direction is none)
}

// The pieces of a polygon that was refused where it's written, unless it's refused for good.
fn retried(polygon: WrittenPolygon, index: Int, refusal: Refusal) -> List<Piece> {
  first = with_blame(refusal, polygon)
  west = further_west(polygon) else fail Refused.of_polygon(index, first.message(:geojson))
  found = splitting.split(directed(west)) catch again {
    // The second try may not get as far as a speck, or may take one on its seam for a spike.
    if is_about_speck(first, polygon) { fail Refused.of_polygon(index, first.message(:geojson)) }
    fail Refused.of_polygon(index, with_blame(again, west).message(:geojson, moved_west: half_turn))
  }

  moving.by_half_turn(found.pieces)
}

// A polygon once its edges have been read.
type Reading = to_split(Polygon) | already_split(List<Piece>)

pub data Mended { pieces: List<Piece>, bounds: Bounds }

pub fn mend(polygons: [WrittenPolygon]) -> Mended {
  require not polygons.is_empty()

  // Wrapping would take a whole turn out of such an edge.
  claim if any polygon in polygons { has_overlong_ring(polygon) } { fails }

  // The box is the tightest one around all the pieces.
  claim if succeeds {
    every piece in result.pieces { result.bounds.holds(piece) }
  }

  claim if succeeds {
    every other: Bounds {
      if every piece in result.pieces { other.holds(piece) } { result.bounds.is_as_tight_as(other) }
    }
  }

  // This comes first, because any other fault may only be the result of that wrapping.
  for index, polygon in polygons {
    refuse_overlong_rings(polygon) catch refusal {
      fail Refused.of_polygon(index, refusal.message(:geojson))
    }
  }

  var readings = List<Reading>()
  for index, polygon in polygons {
    readings.push(Reading.to_split(directed(polygon)) catch refusal {
      Reading.already_split(retried(polygon, index, refusal))
    })
  }

  var all = List<Piece>()
  for index, reading in take readings {
    all.append(match take reading {
      :already_split(found) => found
      :to_split(polygon) => (splitting.split(polygon).pieces) catch refusal {
        retried(polygons[index], index, refusal)
      }
    })
  }

  bounds = Bounds.around(all)
  Mended { pieces: all, bounds }
}
