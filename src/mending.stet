// Splits the polygons of a GeoJSON geometry that needs mending, and finds their box.
import ./bounds { Bounds }
import ./full_turns
import ./grid { Polygon }
import ./overlong_edges { has_overlong_ring }
import ./pieces { Piece }
import ./second_try
import ./shapes { Refused }
import ./splitting
import ./written_rings { WrittenPolygon }

// A polygon whose edges can't be read where it's written gets its second try at once, since only
// that can tell whether the fault stands. So it may be split a round ahead of the others.
type Progress = directed(Polygon) | split_further_west(List<Piece>)

fn read_edges(polygon: WrittenPolygon, index: Int) -> Progress {
  Progress.directed(full_turns.directed(polygon)) catch refusal {
    Progress.split_further_west(second_try.pieces_of(polygon, index, refusal))
  }
}

fn finish(take progress: Progress, polygon: WrittenPolygon, index: Int) -> List<Piece> {
  match take progress {
    :split_further_west(found) => found
    :directed(given) => (splitting.split(given).pieces) catch refusal {
      second_try.pieces_of(polygon, index, refusal)
    }
  }
}

pub data Mended { pieces: List<Piece>, bounds: Bounds }

// Only one fault is reported, and the three rounds decide which. Each covers every polygon, so an
// edge that's too long comes first, then one that can't be read, and only then a fault in the
// ground, such as a crossing. Merging the loops would change the messages.
pub fn mend(polygons: [WrittenPolygon]) -> Mended {
  require not polygons.is_empty()

  // Wrapping would take a whole turn out of such an edge.
  claim if any polygon in polygons { has_overlong_ring(polygon) } { fails }

  // The box is the tightest one around all the pieces.
  claim if succeeds {
    every piece in result.pieces { result.bounds.holds(piece) }
  }

  claim if succeeds {
    every other: Bounds {
      if every piece in result.pieces { other.holds(piece) } { result.bounds.is_as_tight_as(other) }
    }
  }

  // This comes first, because any other fault may only be the result of that wrapping.
  for index, polygon in polygons {
    overlong_edges.refuse(polygon) catch refusal {
      fail Refused.of_polygon(index, refusal.message(:geojson))
    }
  }

  var started = List<Progress>()
  for index, polygon in polygons { started.push(read_edges(polygon, index)) }

  var all = List<Piece>()
  for index, progress in take started { all.append(finish(progress, polygons[index], index)) }

  bounds = Bounds.around(all)
  Mended { pieces: all, bounds }
}
