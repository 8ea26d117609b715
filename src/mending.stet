// Splits the polygons of a GeoJSON geometry that needs mending, and finds their box.
import ./bounds { Bounds }
import ./full_turns
import ./grid { Polygon }
import ./overlong_edges { has_overlong_ring }
import ./pieces { Piece }
import ./second_try { retried }
import ./shapes { Refused }
import ./splitting
import ./written_rings { WrittenPolygon }

// A polygon once its edges have been read.
type Reading = to_split(Polygon) | already_split(List<Piece>)

pub data Mended { pieces: List<Piece>, bounds: Bounds }

pub fn mend(polygons: [WrittenPolygon]) -> Mended {
  require not polygons.is_empty()

  // Wrapping would take a whole turn out of such an edge.
  claim if any polygon in polygons { has_overlong_ring(polygon) } { fails }

  // The box is the tightest one around all the pieces.
  claim if succeeds {
    every piece in result.pieces { result.bounds.holds(piece) }
  }

  claim if succeeds {
    every other: Bounds {
      if every piece in result.pieces { other.holds(piece) } { result.bounds.is_as_tight_as(other) }
    }
  }

  // This comes first, because any other fault may only be the result of that wrapping.
  for index, polygon in polygons {
    overlong_edges.refuse(polygon) catch refusal {
      fail Refused.of_polygon(index, refusal.message(:geojson))
    }
  }

  var readings = List<Reading>()
  for index, polygon in polygons {
    readings.push(Reading.to_split(full_turns.directed(polygon)) catch refusal {
      Reading.already_split(retried(polygon, index, refusal))
    })
  }

  var all = List<Piece>()
  for index, reading in take readings {
    all.append(match take reading {
      :already_split(found) => found
      :to_split(polygon) => (splitting.split(polygon).pieces) catch refusal {
        retried(polygons[index], index, refusal)
      }
    })
  }

  bounds = Bounds.around(all)
  Mended { pieces: all, bounds }
}
