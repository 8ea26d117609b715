// Compares a polygon's split, box and join with the model's exact ground.
import ./bounds { Bounds }
import ./cells { Cell }
import ./grid { Polygon }
import ./joining { join }
import ./model
import ./pieces { Piece }
import ./splitting { split }

pub fn try_split(polygon: Polygon) -> List<Piece>? {
  result = split(polygon) catch _ { return none }
  result.pieces
}

// Reverses every other ring.
fn rewound(all: [Piece]) -> List<Piece> {
  var turned = copy all, count = 0
  for edit piece in turned {
    for edit hole in piece.holes {
      if count % 2 == 0 { hole.reverse() }
      count += 1
    }

    if count % 2 == 0 { piece.outer.reverse() }
    count += 1
  }

  turned
}

fn check_pieces(found: [Piece], ground: [Cell], slices: [Int]) {
  drawn = found.filter_map(piece => model.drawn_ground(piece, slices))
  expect drawn.size == found.size  // No hole is outside its piece.
  expect cells.merged(drawn) == ground
  expect found.size == cells.count_parts(ground, wraps: false)

  box = Bounds.around(found)
  expect model.box(ground) == [box.arc.west, box.south, box.arc.east, box.north]

  joined = join(found)
  expect join(rewound(found)) == joined
  expect joined.size == cells.count_parts(ground, wraps: true)
  expect cells.merged(joined.filter_map(each => model.ground(each, slices))) == ground

  again = joined.flat_map(each => split(each).pieces)
  expect again.size == found.size
  expect pieces.doubled_area(again) == pieces.doubled_area(found)
}

// Compares a polygon's split with the model, and returns its pieces unless it's refused.
pub fn checked_split(polygon: Polygon) -> List<Piece>? {
  slices = model.meridians([polygon])
  (outcome, verdict) = (try_split(polygon), model.ground(polygon, slices))
  match (outcome, verdict) {
    (some(found), some(ground)) => check_pieces(found, ground, slices)
    (some(_), none) => panic("this has no clear inside, but was drawn: {polygon}")
    // Three edges can cross at one point and leave the inside clear, which may still be refused.
    (none, some(_)) => if not model.has_crossing(polygon) { panic("this was refused: {polygon}") }
    (none, none) => {}
  }

  outcome
}
