import ./sketch { piece, polygon }
import ./splitting { split }

test "a polygon comes back as it was written" {
  original = polygon(
    each(
      "-160 10, 170 20, 170 0",
      "-160 -20, -160 20, 160 20, 160 -20; -170 -5, 171 -4, -170 5; 165 10, 165 15, 170 10",
      "-90 0 east, 90 0, 0 10",
      "-170 0 east, 170 0, 170 10 west, -170 10",
      "0 0 east, 0 20 east, 0 40, 0 44 west, 0 24 west, 0 4",
      "-180 0, -170 5, 180 10, 180 20, 170 5",
    )
  )
  expect join(split(original).pieces) == [original]
}

test "a cap, a band and the whole world come back with their poles" {
  cases: List<(Str, Pole)> = [
    ("-110 65, 0 60, 120 70", :north),
    ("-110 65, 120 70, 0 60", :south),
    ("0 10 east; 5 20 west", :north),
    ("-180 -90 east", :north),
  ]
  for (text, pole) in cases {
    original = Polygon { ..polygon(text), pole }
    expect join(split(original).pieces) == [original]
  }
}

test "pieces may be wound either way, and may share only part of the seam" {
  expect join([piece("170 0, 180 20, 180 0"), piece("-180 10, -170 10, -180 30")])
    == [polygon("-180 10, -170 10, -180 30, 180 20, 170 0, 180 0")]
}

test "pieces that meet at one point stay apart" {
  expect join([piece("170 0, 180 10, 180 0"), piece("-180 10, -170 10, -180 30")]).size == 2
}

test "a fractional cut needs its other half" {
  halves = split(polygon("-160 10, 170 20, 170 0")).pieces
  expect join(halves[..1]) fails :unmatched_cut(_)

  var bent = copy halves
  bent[0].outer[1] = Point.at(sketch.at(-161, 10))
  expect join(bent) fails :unmatched_cut(_)
}

test "pieces with no clear inside are refused" {
  triangle = piece("0 0, 9 0, 0 9")
  expect join([triangle, piece("5 5")]) fails :bad_piece(2, :no_area(:outer))
  expect join([piece("0 0, 9 9, 9 0, 0 9")]) fails :bad_piece(1, :tangled_ring(:outer, _))
  expect join([triangle, piece("20 0, 29 0, 20 9; 1 1, 1 2, 2 1")]) fails :bad_piece(
    2,
    :misplaced_hole(_),
  )
  expect join([triangle, triangle]) fails :overlapping(_)
}

test "one piece's faulty hole can't be hidden by other rings" {
  square = "0 0, 9 0, 9 9, 0 9"
  stray = piece("20 0, 29 0, 20 9; 21 1, 21 2, 22 1; 1 1, 1 2, 2 1")
  expect join([piece(square), stray]) fails :bad_piece(2, :misplaced_hole(_))
  expect join([piece("{square}; 9 5, 3 8, 3 2, 9 5, 11 6, 11 4")]) fails :bad_piece(
    1,
    :tangled_ring(:hole(1), _),
  )
}

test "a hole that starts on the seam, outside its piece, is refused" {
  expect join([piece("0 0, 9 0, 0 9; -180 0, -170 5, -180 10")]) fails :bad_piece(
    1,
    :misplaced_hole(_),
  )
}

test "a piece inside another is refused, even if all its vertices are on the seam" {
  wide = piece("-180 0, 180 0, 180 30, -180 30")
  expect join([wide, piece("1 1, 2 1, 1 2")]) fails :overlapping(_)
  expect join([wide, piece("-180 10, 180 10, 180 20, -180 20")]) fails :overlapping(_)
}
