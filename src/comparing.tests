// Compares a polygon's split, box and join with the model's exact ground, and its explanation with
// its pieces.
import ./bounds { Bounds }
import ./cells { Cell }
import ./explaining { explain }
import ./grid { Pole, Polygon }
import ./joining { join }
import ./model
import ./pieces { Piece }
import ./shapes { Shape }
import ./splitting { split }

pub fn try_split(polygon: Polygon) -> List<Piece>? {
  result = split(polygon) catch _ { return none }
  result.pieces
}

// Reverses every other ring.
fn rewound(all: [Piece]) -> List<Piece> {
  var turned = copy all, count = 0
  for edit piece in turned {
    for edit hole in piece.holes {
      if count % 2 == 0 { hole.reverse() }
      count += 1
    }

    if count % 2 == 0 { piece.outer.reverse() }
    count += 1
  }

  turned
}

fn check_pieces(found: [Piece], ground: [Cell], slices: [Int]) {
  drawn = found.filter_map(piece => model.drawn_ground(piece, slices))
  expect drawn.size == found.size  // No hole is outside its piece.
  expect cells.merged(drawn) == ground
  expect found.size == cells.count_parts(ground, wraps: false)

  box = Bounds.around(found)
  expect model.box(ground) == [box.arc.west, box.south, box.arc.east, box.north]

  joined = join(found)
  expect join(rewound(found)) == joined
  expect joined.size == cells.count_parts(ground, wraps: true)
  expect cells.merged(joined.filter_map(each => model.ground(each, slices))) == ground

  again = joined.flat_map(each => split(each).pieces)
  expect again.size == found.size
  expect pieces.doubled_area(again) == pieces.doubled_area(found)
}

// Each cut that's explained is in the pieces, on both sides of the seam. And each point that the
// pieces have on the seam is explained, unless it's at a pole or was a vertex already.
fn check_explained_cuts(polygon: Polygon, found: [Piece], sentences: [Text]) {
  told = sentences.filter_map(sentence => (try sentence.cut_text("at latitude ").1).cut(' ').0)
  on_seam = found.flat_map(piece => piece.outer).filter(point => point.is_on_seam())
  for lat in told {
    for lon in [-cells.seam, cells.seam] {
      if not on_seam.any(point => point.lon == lon and "{point.lat}" == lat) {
        panic("no piece has the explained cut at [{lon},{lat}]: {polygon}")
      }
    }
  }

  written = model.rings_of(polygon).flat_map(ring => ring)
  for point in on_seam {
    needs_no_cut = point.position() is some(place)
      and (place.lat.abs() == cells.top or written.any(each => each.position.is_same_place(place)))
    expect needs_no_cut or told.any(lat => lat == "{point.lat}")
  }
}

// The poles that a sentence names after this phrase.
fn poles_told(sentences: [Text], phrase: Str) -> List<Pole> {
  Pole.all.filter(pole => sentences.any(sentence => {
    sentence.contains("{phrase} the {pole.name} pole") or sentence.contains("{phrase} both poles")
  }))
}

// Compares a polygon's split with the model, and returns its pieces unless it's refused.
pub fn checked_split(polygon: Polygon) -> List<Piece>? {
  slices = model.meridians([polygon])
  (outcome, verdict) = (try_split(polygon), model.ground(polygon, slices))
  match (outcome, verdict) {
    (some(found), some(ground)) => {
      check_pieces(found, ground, slices)
      sentences = explain(Shape { name: none, polygons: [polygon] }.split())
      check_explained_cuts(polygon, found, sentences)
      expect poles_told(sentences, "runs all along") == model.held_poles(polygon.outer, slices)
    }
    (some(_), none) => panic("this has no clear inside, but was drawn: {polygon}")
    // Three edges can cross at one point and leave the inside clear, which may still be refused.
    (none, some(_)) => if not model.has_crossing(polygon) { panic("this was refused: {polygon}") }
    (none, none) => {}
  }

  outcome
}
