import random
import ./cells
import ./grid { degree }
import ./growing { Canvas, Grower, undirected }
import ./model
import ./pieces { Piece }
import ./sketch { doubled, piece, polygon }
import ./small_worlds

const world_box: Str = "-180 -90, 180 -90, 180 90, -180 90"

fn mended(written: Polygon) -> List<Piece> {
  split([sketch.as_written(written)]).polygons[0].pieces
}

fn pieces_of(text: Str) -> List<Piece> { mended(polygon(text)) }

fn area_of(text: Str) -> i128? { pieces.doubled_area(pieces_of(text)) }

test "longitudes past the seam wrap" {
  expect directed(sketch.written("190 90, -360 0; 180 1; 350 1"))
    == polygon("-170 90, 0 0; 180 1; -10 1")
}

test "the bare edges of a world box, a band or Antarctica go right across the map" {
  text: Str = each(
    world_box,
    "-180 -20, 180 -20, 180 21, -180 20",
    "-180 -90, 180 -90, 180 -70, 60 -75, -60 -65, -180 -70",
  )
  expect pieces_of(text) == [piece(text)]
}

test "bare edges have no width if going across would tangle the ring, or take it round" {
  expect area_of("-180 66, -60 66, 60 66, 180 66") == doubled(360 * 24)
  expect area_of("170 0, 180 0, -180 0, -170 0, -170 9, -180 9, 180 9, 170 9") == doubled(20 * 9)
  expect area_of("-180 10, 180 10, 170 20, -170 20") == doubled(100)
}

test "each ring's bare edges are read by themselves" {
  expect area_of("{world_box}; -180 66, -60 66, 60 66, 180 66; -180 0, 180 0, 180 6, -180 6")
    == doubled(360 * (180 - 24 - 6))
}

test "a ring with two readings is refused, unless its bare edges lie along poles" {
  band = "-180 20, 180 20, 180 10, 60 5, -60 5"
  expect directed(sketch.written(band)) fails :bare_edge(:outer, _)
  expect directed(sketch.written("{world_box}; {band}")) fails :bare_edge(:hole(1), _)

  // With no width, this would enclose its smaller side, which is the south.
  north = "-180 -60, -60 -90, 60 -60, 180 -60, 180 90, -180 90"
  expect pieces_of(north) == [piece(north)]
}

test "a reading that divides the world into equal halves isn't valid" {
  expect area_of("-180 10, 180 10, 60 -5, -60 -5") == doubled(3600)
}

test "the remedies that the messages offer work" {
  expect area_of("-180 20, -60 20, 60 20, 180 20, 180 10, 60 5, -60 5") == doubled(4200)
  expect area_of("180 20, 180 20, 180 10, 60 5, -60 5") == doubled(29_400)
  expect pieces_of("-60 0, 60 0, 180 0, 180 90, 180 0")
    == [piece("-180 0, -60 0, 60 0, 180 0, 180 90, -180 90")]
}

// Compares a polygon's pieces with the model, and returns false if it's refused.
fn is_mended(written: Polygon) -> Bool {
  slices = model.meridians([written])
  ground = model.mended_ground(written, slices)
  found = mended(written) catch _ {
    // As for `split`, three edges may cross at one point and leave the inside clear.
    if ground is not none and not model.has_crossing(written) {
      panic("this was refused: {written}")
    }

    return false
  }

  drawn = found.map(each => model.drawn_ground(each, slices) else panic("a piece is tangled"))
  if cells.merged(drawn) != ground { panic("this was given other ground: {written}") }
  true
}

test "every quadrilateral with a bare edge is mended as the model says, alone or as a hole" {
  is_hole = each(false, true)
  all = small_worlds.quadrilaterals_with_a_bare_edge(each(-180, 180) * degree).map(ring => {
    if is_hole { Polygon { ..polygon(world_box), holes: [ring] } } else { Polygon { outer: ring } }
  })

  expect 0 < all.count(is_mended) < all.size
}

test "the rings that flat maps write are mended as the model says, with any holes" (seed: u64) {
  var grower = Grower { rng: random.new(seed), canvas: Canvas { step: each(1, 15 * degree) } }
  for _ in 0..8 {
    var grown = undirected(Polygon { outer: grower.flat_map_ring() })
    if not is_mended(grown) { continue }
    for _ in 0..8 {
      candidate = undirected(grower.pierced(grown))
      if is_mended(candidate) { grown = candidate }
    }
  }
}
