// Splits GeoJSON's polygons, which have no directions to say what their bare edges mean.
import ./degrees { Place }
import ./geometries { WrittenPolygon }
import ./grid { Pole, Polygon, Vertex }
import ./refusals { Refusal, RingName }
import ./regions
import ./rings { Ring }
import ./shapes { Refused, Shape, SplitShape }
import ./splitting

spec fn may_go_across(ring: Ring) -> Bool {
  (any edge in ring.edges { edge.is_bare() })
    and splitting.encloses_ground_without_circling(ring.with_bare_edges_across())
}

// Whether the ring's bare edges go right across the map. If not, they have no width.
fn goes_across(ring: Ring, name: RingName) -> Bool {
  claim if succeeds { result == may_go_across(ring) }
  claim fails
    == (may_go_across(ring) and splitting.is_valid_alone(ring) and any edge in ring.edges {
      edge.is_bare() and not (edge.from.lat == edge.to.lat and edge.to.lat.abs() == 90_000_000)
    })

  if not ring.edges.any(edge => edge.is_bare()) { return false }
  if not splitting.encloses_ground_without_circling(ring.with_bare_edges_across()) { return false }

  off_poles = ring.edges.first_where(edge => {
    edge.is_bare() and not Pole.all.any(pole => edge.lies_along(pole))
  })

  if off_poles is some(edge) and splitting.is_valid_alone(ring) {
    fail Refusal.bare_edge(name, edge)
  }

  true
}

fn with_directions(places: [Place], name: RingName) -> List<Vertex> {
  vertices = places.map(place => Vertex { position: place.wrapped() })
  ring = regions.unwrap(vertices, name)
  if not goes_across(ring, name) { return vertices }
  ring.with_bare_edges_across().edges.map(edge => edge.vertex())
}

// The polygon as `split` would have to be given it.
fn directed(polygon: WrittenPolygon) -> Polygon {
  outer = with_directions(polygon.outer, :outer)
  var holes = List<List<Vertex>>()
  for index, hole in polygon.holes { holes.push(with_directions(hole, :hole(index + 1))) }
  Polygon { outer, holes }
}

pub fn split(take polygons: List<WrittenPolygon>) -> SplitShape {
  require not polygons.is_empty()

  var all = List<Polygon>()
  for index, polygon in take polygons {
    all.push(directed(polygon) catch refusal { fail Refused.of_polygon(index, refusal, :geojson) })
  }

  Shape { name: none, polygons: all }.split(:geojson)
}
