// Rings as the user wrote them. GeoJSON's are rounded to the grid, but aren't yet wrapped.
import ./degrees { Place }
import ./rings { Edge }

pub data WrittenPolygon { outer: List<Place>, holes: List<List<Place>> = [] }

pub data WrittenEdge { from: Place, to: Place }

pub fn WrittenEdge.of(edge: Edge) -> WrittenEdge {
  WrittenEdge {
    from: Place { lon: edge.from.lon, lat: edge.from.lat },
    to: Place { lon: edge.to.lon, lat: edge.to.lat },
  }
}

pub spec fn next(places: [Place], i: Int) -> Place {
  require 0 <= i < places.size

  if i + 1 < places.size { places[i + 1] } else { places[0] }
}
