// Rings as the user wrote them. GeoJSON's are rounded to the grid, but aren't yet wrapped.
import ./degrees { Place }
import ./grid { Pole, full_turn, half_turn }
import ./rings { Edge }

pub data WrittenPolygon { outer: List<Place>, holes: List<List<Place>> = [] }

pub data WrittenEdge { from: Place, to: Place }

pub fn WrittenEdge.of(edge: Edge) -> WrittenEdge {
  WrittenEdge {
    from: Place { lon: edge.from.lon, lat: edge.from.lat },
    to: Place { lon: edge.to.lon, lat: edge.to.lat },
  }
}

// How far the edge goes to the east, if it's taken just as it's written.
pub fn WrittenEdge.span(self) -> Int { @to.lon - @from.lon }

pub fn WrittenEdge.is_full_turn(self) -> Bool { @span().abs() == full_turn }

// It goes from -180 to 180, or back. Of all 360° edges, only these still show once they're wrapped.
pub fn WrittenEdge.is_bare(self) -> Bool { @is_full_turn() and @from.lon.abs() == half_turn }

pub fn WrittenEdge.lies_along_a_pole(self) -> Bool {
  Pole.all.any(pole => @from.lat == pole.lat and @to.lat == pole.lat)
}

pub spec fn next(places: [Place], i: Int) -> Place {
  require 0 <= i < places.size

  if i + 1 < places.size { places[i + 1] } else { places[0] }
}

// The edge that leaves a ring's place. The last one closes the ring.
pub fn edge_at(places: [Place], i: Int) -> WrittenEdge {
  require 0 <= i < places.size
  claim result.from == places[i] and result.to == next(places, i)

  WrittenEdge { from: places[i], to: places[(i + 1) % places.size] }
}

// A ring's 360° edges, in order.
pub fn full_turns_in(places: [Place]) -> List<WrittenEdge> {
  claim every edge in result {
    edge.is_full_turn()
      and any i, from in places { edge.from == from and edge.to == next(places, i) }
  }

  claim every i, from in places {
    if (next(places, i).lon - from.lon).abs() == 360_000_000 {
      any edge in result { edge.from == from and edge.to == next(places, i) }
    }
  }

  var found = List<WrittenEdge>()
  for i in 0..places.size {
    edge = edge_at(places, i)
    if edge.is_full_turn() { found.push(edge) }
  }

  found
}
