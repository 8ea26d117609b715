import ./sketch { doubled, piece, polygon, slit_antarctica, world_mask }

const pacific: Str = "160 -20, -160 -20, -160 20, 160 20"
const left_half: Str = "-180 -20, -160 -20, -160 20, -180 20"
const right_half: Str = "160 -20, 180 -20, 180 20, 160 20"

fn pieces_of(text: Str) -> List<Piece> { split(polygon(text)).pieces }

test "a box across the seam is cut in two, whichever way it's wound" {
  text: Str = each(pacific, "160 20, -160 20, -160 -20, 160 -20")
  expect pieces_of(text) == [piece(left_half), piece(right_half)]
  expect split(polygon(text)).region.doubled_area() == doubled(1600)
}

test "a box that only reaches the seam is one piece, on its own side" {
  expect pieces_of("160 -20, -180 -20, -180 20, 160 20") == [piece(right_half)]
  expect pieces_of("180 -20, -160 -20, -160 20, 180 20") == [piece(left_half)]
}

test "each prong of a fork is a piece, and keeps its own hole" {
  fork = "160 0, -160 0, -160 10, 170 10, 170 20, -160 20, -160 30, 160 30"
  low = "-175 2, -170 8, -165 2"
  high = "-175 22, -170 28, -165 22"
  handle = "162 12, 165 18, 168 12"
  expect pieces_of("{fork}; {handle}; {high}; {low}") == [
    piece("-180 0, -160 0, -160 10, -180 10; {low}"),
    piece("-180 20, -160 20, -160 30, -180 30; {high}"),
    piece("160 0, 180 0, 180 10, 170 10, 170 20, 180 20, 180 30, 160 30; {handle}"),
  ]
}

test "a hole across the seam becomes a notch in each piece" {
  expect pieces_of("{pacific}; 170 -5, -170 -5, -170 5, 170 5") == [
    piece("{left_half}, -180 5, -170 5, -170 -5, -180 -5"),
    piece("160 -20, 180 -20, 180 -5, 170 -5, 170 5, 180 5, 180 20, 160 20"),
  ]
}

test "a hole that touches the seam once stays a hole, and twice cuts off a piece" {
  expect pieces_of("{pacific}; 170 -5, 170 5, 180 0")[1]
    == piece("160 -20, 180 -20, 180 0, 180 20, 160 20; 170 -5, 170 5, 180 0")
  expect pieces_of("{pacific}; 170 0, 180 5, 175 0, 180 -5")[2] == piece("175 0, 180 -5, 180 5")
}

test "a spiral that's wider than the world has a piece for each lap" {
  spiral = "0 0 east, 0 20 east, 0 40, 0 44 west, 0 24 west, 0 4"
  hole = "-1 22, 0 23, 1 22"
  expect pieces_of("{spiral}; {hole}") == [
    piece("-180 10, 0 20, 180 30, 180 34, 0 24, -180 14; {hole}"),
    piece("-180 30, 0 40, 0 44, -180 34"),
    piece("0 0, 180 10, 180 14, 0 4"),
  ]
}

test "a mask of the whole world may have a hole across the seam" {
  expect pieces.doubled_area(pieces_of("{world_mask}; {pacific}")) == doubled(360 * 180 - 1600)
  expect pieces_of("{world_mask}; {world_mask}") fails :only_holes
}

test "a ring with no clear inside is refused" {
  expect pieces_of("170 0, -170 0") fails :no_area(:outer)
  expect split(Polygon { outer: [] }) fails :no_area(:outer)
  expect pieces_of("-180 -90, 180 -90, 180 90, -180 90") fails :no_area(:outer)
  expect pieces_of("170 0, -160 20, -160 0, 170 10") fails :tangled_ring(:outer, _)
  expect pieces_of("0 0, 170 0, -20 0, 20 0, 20 9, -20 9, 170 9, 0 9") fails :tangled_ring(
    :outer, _,
  )
  expect pieces_of("170 0, 180 0, 180 50, 180 9") fails :spike_on_seam(:outer, _)
  expect pieces_of("0 5 east; -180 20, 180 20, 180 10, 60 8, -60 8, -180 10") fails :spike_on_seam(
    :hole(1),
    _,
  )
  expect pieces_of("170 0, 180 0, 180 90, 180 9") fails :tangled_ring(:outer, _)
  expect pieces_of("{world_mask}; 0 0, 180 0, 90 9") fails :half_world(:hole(1), _)
}

test "three edges through one fractional cut are refused" {
  expect pieces_of(
    "179 0, -178 1, -178 11, 179 -5, 179 -10, -178 21, -178 60, 170 60, 170 0"
  ) fails :tangled_ring(:outer, :crossing_on_seam(_))
}

test "three edges through one whole cut leave a clear inside, and each lobe is drawn" {
  expect pieces_of("-176 0, 176 0, 178 -3, -178 3, 178 3, -178 -3").size == 4
}

test "a hole can't twist out through the outer ring at a vertex" {
  expect pieces_of("0 0, 9 0, 9 9, 0 9; 9 5, 3 8, 3 2, 9 5, 11 6, 11 4") fails :tangled_ring(
    :hole(1),
    _,
  )
}

test "a hole that isn't simply inside is refused" {
  holes: Str = each(
    "0 0, 9 0, 9 9",
    "170 30, -170 30, 180 40",
    "170 0, -170 0, 175 40",
    "165 -9, -165 -9, 180 15; 179 0, -179 0, 180 1",
    pacific,
  )
  expect pieces_of("{pacific}; {holes}") fails :misplaced_hole(_)
}

fn around(pole: grid.Pole, text: Str) -> List<Piece> {
  split(Polygon { ..polygon(text), pole }).pieces
}

test "a ring round the world encloses its smaller side, whichever way it's wound" {
  way = each("east", "west")
  expect pieces_of("0 60 {way}") == [piece("-180 60, 0 60, 180 60, 180 90, -180 90")]
  expect pieces_of("180 -60 {way}") == [piece("-180 -90, 180 -90, 180 -60, -180 -60")]
}

test "a given pole decides, and the equator needs one" {
  expect around(:south, "180 60 east") == [piece("-180 -90, 180 -90, 180 60, -180 60")]
  expect around(:north, "180 0 west") == [piece("-180 0, 180 0, 180 90, -180 90")]
  expect pieces_of("180 0 west") fails :even_halves(:outer)
}

test "a cap that's already slit to its pole keeps that pole, even if it's the larger side" {
  expect pieces_of("-180 10 east, 180 10, 180 -90, -180 -90")
    == [piece("-180 -90, 180 -90, 180 10, -180 10")]
}

test "a hole round the world leaves a band, whichever ring is the outer one" {
  band = piece("-180 10, 180 10, 180 20, -180 20")
  expect pieces_of("180 10 east; 180 20 east") == [band]
  expect pieces_of("180 20 east; 180 10 west") == [band]
}

test "the hole that goes round decides the pole, wherever it's listed" {
  small = "0 12, 5 15, 9 12"
  holes = each("{small}; 180 20 east", "180 20 east; {small}")
  expect pieces_of("180 10 east; {holes}") == [piece("-180 10, 180 10, 180 20, -180 20; {small}")]
}

test "a ring may run along the pole that it circles" {
  expect pieces_of("180 60, -10 90, 10 90")
    == [piece("-180 60, -10 90, -180 90"), piece("10 90, 180 60, 180 90")]
  expect pieces_of("0 -60, 170 -90, -170 -90") == [piece("-170 -90, 170 -90, 0 -60")]
}

test "rings that disagree about the poles are refused" {
  expect pieces_of("0 60 east, 0 70 east") fails :too_many_turns(:outer, 2)
  expect around(:north, pacific) fails :pole_not_circled
  expect pieces_of("{pacific}; 0 0 east") fails :only_hole_circles(:hole(1))
  expect around(:north, "0 20 east; 0 10 east") fails :misplaced_hole(_)
  expect pieces_of("0 20 east; 0 30 east; 0 10 east") fails :misplaced_hole(_)
  expect pieces_of("0 90 east") fails :no_area(:outer)
}

test "a band whose straight side has no direction isn't taken for a cap" {
  expect pieces_of("-180 20, 180 20, 180 10, 60 5, -60 5, -180 10") fails :spike_on_seam(:outer, _)
  expect pieces_of("-180 20 east, 180 20, 180 10, 60 5, -60 5, -180 10")
    == [piece("-180 10, -60 5, 60 5, 180 10, 180 20, -180 20")]
}

const tapered_band: Str = "-180 20, 180 20, 180 10, 60 5, -60 5"

test "a band that tapers isn't taken for a cap" {
  expect pieces_of(tapered_band) fails :two_readings(:outer, _)
}

test "a direction makes it a band, and a pole makes it a cap" {
  expect pieces.doubled_area(pieces_of("-180 20 east, 180 20, 180 10, 60 5, -60 5"))
    == doubled(4200)
  expect pieces.doubled_area(around(:north, tapered_band)) == doubled(29_400)
}

test "a cap from -180 to 180 that has no second reading is drawn" {
  cases: List<(Str, Int)> = [
    ("-180 66, -60 66, 60 66, 180 66", 8640),
    ("-180 70, -60 65, 60 76, 180 70", 7080),
    ("-180 -70, -60 -65, 60 -75, 180 -70, 180 -90, -180 -90", 7200),
  ]
  for (text, area) in cases { expect pieces.doubled_area(pieces_of(text)) == doubled(area) }
}

test "a bare edge is blamed before whatever is wrong with the cap that it would make" {
  text: Str = each(
    "-180 10, 180 10, 60 -5, -60 -5",                // The cap would be half the world.
    "-180 -90 east, 180 -90, 180 90, -180 90",       // It would have no area.
    "-180 5, 180 5, 60 20, -60 20; 0 9, 5 15, 9 9",  // The hole would be outside it.
  )
  expect pieces_of(text) fails :two_readings(:outer, _)
}

test "a pole may be named just if the ring holds it, and changes nothing" {
  expect around(:south, slit_antarctica) == pieces_of(slit_antarctica)
  for pole in Pole.all { expect around(pole, world_mask) == pieces_of(world_mask) }
  expect around(:north, slit_antarctica) fails :pole_not_circled
  expect around(:south, "-180 -70 east, 179 -70, 179 -90 west, -180 -90") fails :pole_not_circled
}

test "a hole that goes round cuts out the one pole that's held, even on its larger side" {
  expect pieces_of("-180 60 east, 180 60, 180 -90 west, -180 -90; 180 50 {each("east", "west")}")
    == [piece("-180 50, 180 50, 180 60, -180 60")]
}

test "in a mask, a hole cuts out the pole given, or the one it touches, or its smaller side" {
  peak = "-180 -60, -10 -60, 0 90, 10 -60"
  expect around(:south, "{world_mask}; {peak}")
    == [piece("-180 -60, -10 -60, 0 90, -180 90"), piece("0 90, 10 -60, 180 -60, 180 90")]
  expect pieces_of("{world_mask}; {peak}")
    == [piece("-180 -90, 180 -90, 180 -60, 10 -60, 0 90, -10 -60, -180 -60")]
  expect pieces_of("{world_mask}; 180 80 east; 180 -60 east")
    == [piece("-180 -60, 180 -60, 180 80, -180 80")]
}

test "holes that go round still have to lie inside the outer ring, and outside each other" {
  expect pieces_of("{slit_antarctica}; 0 {each(-72, -60)} east") fails :misplaced_hole(_)
  expect pieces_of("{world_mask}; 0 -60 east; 0 -70 east") fails :misplaced_hole(_)
  expect pieces_of("{world_mask}; 0 -60 east; 0 -80, 9 -80, 0 -70") fails :misplaced_hole(_)
  expect around(:north, "{world_mask}; 0 80 east; 0 -60 east") fails :misplaced_hole(_)
}

test "a hole that tapers isn't taken for a cap, whatever the outer ring" {
  outer: Str = each(world_mask, "0 -30 east", "-180 -30 east, 180 -30, 180 30 west, -180 30")
  hole: Str = each(tapered_band, "-180 10, 180 10, 60 -5, -60 -5")  // This is half the world.
  expect pieces_of("{outer}; 0 -20, 9 -20, 0 -15; {hole}") fails :two_readings(:hole(2), _)
}

test "a direction makes that hole a band, and a pole makes it a cap" {
  expect pieces.doubled_area(pieces_of("{world_mask}; -180 20 east, 180 20, 180 10, 60 5, -60 5"))
    == doubled(360 * 180 - 4200)
  expect pieces.doubled_area(around(:north, "{world_mask}; {tapered_band}"))
    == doubled(360 * 180 - 29_400)
}

test "a hole's bare edge isn't blamed if it lies along the hole's own pole" {
  antarctica = "-180 -70, -60 -65, 60 -75, 180 -70, 180 -90, -180 -90"
  expect pieces.doubled_area(pieces_of("{world_mask}; {antarctica}")) == doubled(360 * 180 - 7200)
  expect pieces_of("{pacific}; {antarctica}") fails :only_hole_circles(:hole(1))
}

test "a mask with one bare edge isn't taken for a cap, if a hole goes round" {
  mask = "-180 -90 east, 180 -90, 180 90, -180 90"
  expect pieces_of("{mask}; 180 -70 east") fails :two_readings(:outer, _)
  expect around(:north, "{mask}; 180 -70 east") == [piece("-180 -90, 180 -90, 180 -70, -180 -70")]
}

test "a cap with a bare edge along its pole may still have a hole that goes round" {
  expect pieces_of("-180 60 east, 180 60, 180 90, -180 90; 180 70 east")
    == [piece("-180 60, 180 60, 180 70, -180 70")]
}
