import random
import ./sketch { boundary, doubled, outline }

test "rings that touch come apart, in whatever order their segments are" (seed: u64) {
  var face = boundary("9 0, 9 9, 0 9, 0 0; 0 0, 4 4, 4 2; 4 4, 6 8, 8 6; 4 4, 2 4, 2 6")
  var rng = random.new(seed)
  rng.shuffle(edit face)
  expect Piece.of_face(face) == Piece {
    outer: outline("0 0, 9 0, 9 9, 0 9"),
    holes: [outline("0 0, 4 4, 4 2"), outline("2 4, 2 6, 4 4"), outline("4 4, 6 8, 8 6")],
  }
}

test "a hole takes its area from its piece" {
  piece = Piece.of_face(boundary("0 0, 9 0, 9 9, 0 9; 1 1, 1 3, 3 1"))
  expect doubled_area([piece]) == doubled(81 - 2)
}

test "half of a cut has no whole area" {
  cut = Point { lon: 180_000_000, lat: plane.Fraction(1, 3) }
  expect doubled_area([Piece { outer: outline("179 0, 180 0") + [cut] }]) is none
}
