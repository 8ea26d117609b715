// Moves pieces half way round the world. That closes them up where they met at the seam, and cuts
// them where they meet it now.
import ./border
import ./grid { Position, full_turn, half_turn }
import ./joining
import ./pieces { Piece }
import ./rings { Edge }
import ./seam
import ./sweep

fn opposite(position: Position) -> Position {
  claim (result.lon - position.lon).abs() == 180_000_000 and result.lat == position.lat

  Position { ..position, lon: position.lon + if position.lon > 0 { -half_turn } else { half_turn } }
}

fn moved_edge(edge: Edge) -> Edge {
  // A whole parallel lands on itself, and moving its ends off the seam would only add a vertex.
  is_parallel = edge.span.abs() == full_turn and edge.from.lat == edge.to.lat
  if is_parallel and edge.from.lon.abs() == half_turn { return edge }
  Edge { ..edge, from: opposite(edge.from), to: opposite(edge.to) }
}

// The pieces have to be those of one polygon, as it was split.
pub fn by_half_turn(all: [Piece]) -> List<Piece> {
  // This holds because it's checked on every call.
  claim pieces.doubled_area(result) == pieces.doubled_area(all)

  joined = joining.rings_around(all.map(piece => piece.boundary())) catch _ {
    panic("a polygon's pieces can be joined")
  }

  edges = joined.flat_map(rings => rings.flat_map(ring => ring.edges.map(moved_edge)))
  faces = sweep.faces(border.close(edges.flat_map(seam.cut), [])) catch _ {
    panic("moving a boundary doesn't tangle it")
  }

  moved = pieces.of_faces(faces)
  if pieces.doubled_area(moved) != pieces.doubled_area(all) { panic("moving changed the area") }
  moved
}
