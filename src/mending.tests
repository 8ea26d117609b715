import ./cells { Cell }
import ./grid { degree }
import ./growing { Grower }
import ./model
import ./sketch { as_written, doubled, piece, polygon, world_box, written }
import ./small_worlds

fn mended(given: WrittenPolygon) -> List<Piece> { mend([given]).pieces }

fn pieces_of(text: Str) -> List<Piece> { mended(written(text)) }

fn area_of(text: Str) -> i128? { pieces.doubled_area(pieces_of(text)) }

fn refusal_of(text: Str) -> Refusal? {
  _ = directed(written(text)) catch refusal { return refusal }
  none
}

// A ring has to be refused for this edge, both alone and as a hole.
fn expect_two_readings(ring: Str, edge: Str) {
  [from, to] = written(edge).outer else panic("an edge has two ends")
  for (text, name) in [("{ring}", RingName.outer), ("{world_box}; {ring}", RingName.hole(1))] {
    expect refusal_of(text) == Refusal.two_readings(name, WrittenEdge { from, to })
  }
}

test "longitudes past the seam wrap" {
  expect directed(written("190 90, -360 0; 180 1; 350 1")) == polygon("-170 90, 0 0; 180 1; -10 1")
}

test "the bare edges of a world box, a band or Antarctica go right across the map" {
  text: Str = each(
    world_box,
    "-180 -20, 180 -20, 180 21, -180 20",
    "-180 -90, 180 -90, 180 -70, 60 -75, -60 -65, -180 -70",
  )
  expect pieces_of(text) == [piece(text)]
}

test "bare edges have no width if going across would tangle the ring, or take it round" {
  expect area_of("-180 66, -60 66, 60 66, 180 66") == doubled(360 * 24)
  expect area_of("170 0, 180 0, -180 0, -170 0, -170 9, -180 9, 180 9, 170 9") == doubled(20 * 9)
  expect area_of("-180 10, 180 10, 170 20, -170 20") == doubled(100)
}

test "each ring's bare edges are read by themselves" {
  expect area_of("{world_box}; -180 66, -60 66, 60 66, 180 66; -180 0, 180 0, 180 6, -180 6")
    == doubled(360 * (180 - 24 - 6))
}

test "a ring with two readings is refused, unless its bare edges lie along poles" {
  expect_two_readings("-180 20, 180 20, 180 10, 60 5, -60 5", edge: "-180 20, 180 20")

  // With no width, this would enclose its smaller side, which is the south.
  north = "-180 -60, -60 -90, 60 -60, 180 -60, 180 90, -180 90"
  expect pieces_of(north) == [piece(north)]
}

test "a ring is refused if a 360° edge that isn't bare could go right across" {
  cases: List<(Str, Str)> = [
    ("0 20, 360 20, 360 10, 240 5, 120 5, 0 20", "0 20, 360 20"),
    ("360 20, 360 10, 240 5, 120 5, 0 20", "0 20, 360 20"),  // Its closing edge isn't written.
    ("190 20, -170 25, -50 5, 70 5", "190 20, -170 25"),
    ("0 10, 360 10, 240 -5, 120 -5", "0 10, 360 10"),  // With no width, it isn't valid.
    ("0 90, 360 90, 360 60", "360 60, 0 90"),  // The edge along the pole goes across too.
    ("-180 0, 180 10, 190 15, -170 5", "190 15, -170 5"),  // So does the bare one.
  ]
  for (ring, edge) in cases { expect_two_readings(ring, edge) }
}

test "360° edges that all lie along poles go right across at any longitudes, and in holes" {
  (east, text) = (each(-180, 0, 150, 180) * degree, "-180 90, -60 -90, 60 -60, 180 90")

  // With no width along the pole, this would enclose its smaller side, which is the south.
  expect pieces.doubled_area(mended(model.moved(written(text), east))) == doubled(39_600)
  hole = model.moved(written(text), east).outer
  expect pieces.doubled_area(mended(WrittenPolygon { ..written(world_box), holes: [hole] }))
    == doubled(25_200)
  expect area_of("0 -90, 120 -70, 240 -60, 360 -90, 0 -90") == doubled(6000)
}

test "a bare edge along one pole goes across together with another 360° edge along the other" {
  expect area_of("-180 -90, 180 -90, 150 0, 190 90, -170 90") == doubled(360 * 180 - 35 * 90)
}

test "any other 360° edge that isn't bare has no width" {
  expect area_of("0 66, 120 66, 240 66, 360 66, 0 66") == doubled(360 * 24)
  expect area_of("350 80, 10 80, 0 90, 360 90") == doubled(100)  // Across, it would go round.
  expect area_of("350 0, 360 0, 0 0, 10 0, 10 9, 0 9, 360 9, 350 9") == doubled(20 * 9)
}

test "an edge of more than 360° is refused, even if its ends are only spelled differently" {
  expect mend([written("170 0, 190 0, 190 10, 170 10; -175 2, -175 4, 187 4")]) fails Refused {
    message: "polygon 1: the edge [-175,4] to [187,4] of hole 1 spans more than 360°",
  }
}

test "an edge of more than 360° is reported ahead of any other fault in the geometry" {
  // Wrapped, the overlong edge would span half the world, as one in the first polygon does.
  expect mend([
    written("0 0, 180 0, 5 5"),
    written("0 0, 180 0, 5 5; -270 0, 270 0, 0 9"),
  ]) fails Refused {
    message: "polygon 2: the edge [-270,0] to [270,0] of hole 1 spans more than 360°",
  }
}

test "a reading that divides the world into equal halves isn't valid" {
  expect area_of("-180 10, 180 10, 60 -5, -60 -5") == doubled(3600)
}

test "a polygon is read further west only if its own longitudes run just from 0 to 360" {
  band = written("0 10, 120 10, 240 10, 360 10, 360 20, 240 20, 120 20, 0 20")
  expect mend([written("-10 0, 10 0, 0 5"), band]).pieces == [
    piece("-10 0, 10 0, 0 5"),
    piece("-180 10, -120 10, 120 10, 180 10, 180 20, 120 20, -120 20, -180 20"),
  ]
  expect mended(model.moved(band, each(-1, -full_turn))) fails Refused { .. }
  expect mended(WrittenPolygon {
    ..band,
    holes: [written("-5 12, -9 12, -5 15").outer],
  }) fails Refused { .. }
}

test "a polygon from 0 to 360 that can be mended where it's written isn't read further west" {
  // Further west, its slit isn't on the seam.
  cap = written("0 -10, 90 -10, 180 -10, 180 90, 180 -10, 270 -10, 360 -10")
  expect pieces.doubled_area(mended(cap)) == doubled(360 * 100)
  expect mended(model.moved(cap, -half_turn)) fails Refused { .. }
}

test "the remedies that the messages offer work" {
  expect area_of("-180 20, -60 20, 60 20, 180 20, 180 10, 60 5, -60 5") == doubled(4200)
  expect area_of("180 20, 180 20, 180 10, 60 5, -60 5") == doubled(29_400)
  expect area_of("0 20, 120 20, 240 20, 360 20, 360 10, 240 5, 120 5") == doubled(4200)
  expect area_of("360 20, 360 20, 360 10, 240 5, 120 5") == doubled(29_400)
  expect pieces_of("-60 0, 60 0, 180 0, 180 90, 180 0")
    == [piece("-180 0, -60 0, 60 0, 180 0, 180 90, -180 90")]
}

fn quadrilaterals_alone_or_as_holes() -> List<WrittenPolygon> {
  small_worlds.bare_quadrilaterals(around: each(none, world_box)).map(as_written)
}

fn ground_of(found: [Piece], slices: [Int]) -> List<Cell> {
  cells.merged(found.map(each => model.drawn_ground(each, slices) else panic("a piece is tangled")))
}

// Compares a polygon's pieces with the model, and returns false if it's refused.
fn is_mended(given: WrittenPolygon) -> Bool {
  slices = model.meridians([model.wrapped(given)])
  ground = model.mended_ground(given, slices)
  found = mended(given) catch _ {
    // As for `split`, three edges may cross at one point and leave the inside clear.
    if ground is not none and not model.has_crossing(model.wrapped(given)) {
      panic("this was refused: {given}")
    }

    return false
  }

  drawn = ground_of(found, slices)
  if drawn != ground { panic("this was given other ground: {given}") }
  if found.size != cells.count_parts(drawn, wraps: false) {
    panic("this has a border between its pieces, away from the seam: {given}")
  }

  true
}

test "every quadrilateral with a bare edge is mended as the model says, alone or as a hole" {
  all = quadrilaterals_alone_or_as_holes()
  expect 0 < all.count(is_mended) < all.size
}

test "every quadrilateral with a 360° edge that isn't bare is mended as the model says" {
  edge = written(each("-60 10, 300 10", "300 30, -60 10", "-60 90, 300 90", "300 90, -60 10")).outer
  places = [-300, -180, -60, 60, 180, 300].flat_map(lon => {
    [-90, 10, 30, 90].map(lat => Place { lon: lon * degree, lat: lat * degree })
  })

  all = small_worlds.all_rings(places, 2)
    .map(rest => WrittenPolygon { outer: [edge[1]] + rest + [edge[0]] })
  expect 0 < all.count(is_mended) < all.size
}

test "every quadrilateral from 0 to 360 is mended as the model says, alone or as a hole" {
  all = quadrilaterals_alone_or_as_holes()
  expect 0 < all.count(each => is_mended(model.moved(each, half_turn))) < all.size
}

test "what's mended from -180 to 180 is mended from 0 to 360 too, as the model says" (seed: u64) {
  var grower = Grower.on_each_grid(seed)
  grower.grow_flat_maps(rings: 8, edits: 7, candidate => {
    is_mended_from_zero = is_mended(model.moved(as_written(candidate), half_turn))
    if not is_mended(as_written(candidate)) { return false }
    lons = candidate.outer.map(vertex => vertex.position.lon)
    expect is_mended_from_zero or not (lons.has(-half_turn) and lons.has(half_turn))
    true
  })
}

test "the rings of a map with another middle are mended as the model says" (seed: u64) {
  var grower = Grower.on_each_grid(seed)
  for _ in 0..10 {
    ring = as_written(Polygon { outer: grower.flat_map_ring() }).outer
    for middle in [-180 * degree, 1, 150 * degree, 180 * degree] {
      _ = is_mended(WrittenPolygon {
        outer: ring.map(place => Place { ..place, lon: place.lon + middle }),
      })
    }
  }
}

test "the rings that flat maps write are mended as the model says, with any holes" (seed: u64) {
  var grower = Grower.on_each_grid(seed)
  for _ in 0..8 {
    start = Polygon { outer: grower.flat_map_ring() }
    if not is_mended(as_written(start)) { continue }
    _ = grower.grow(start, 8, :piercing, candidate => is_mended(as_written(candidate)))
  }
}

// Returns false unless a polygon is mended both where it's written and half a turn further east.
// This asks the model only what pieces cover, and not how a ring should be read.
fn is_mended_alike(west: WrittenPolygon) -> Bool {
  east = model.moved(west, half_turn)
  (west_pieces, east_pieces) = ((mended(west), mended(east))) catch _ { return false }
  west_slices = model.opposite_slices(model.meridians([model.wrapped(east)]) + [0])
  moved_back = model.opposite_ground(ground_of(west_pieces, west_slices))
  if ground_of(east_pieces, model.opposite_slices(west_slices)) != moved_back {
    panic("this has other ground further west: {east}")
  }

  true
}

test "every quadrilateral has the same ground from 0 to 360 as from -180 to 180, alone or as a hole" {
  all = quadrilaterals_alone_or_as_holes()
  expect all.count(is_mended_alike) > 0
}

test "a polygon that's grown has the same ground from 0 to 360 as from -180 to 180" (seed: u64) {
  var grower = Grower.on_each_grid(seed, coarse_degrees: 30)
  grower.grow_flat_maps(rings: 8, edits: 7, candidate => is_mended_alike(as_written(candidate)))
}
