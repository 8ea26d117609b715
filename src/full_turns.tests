import ./grid { degree }
import ./mending { area_of, mended, pieces_of }
import ./model
import ./pieces
import ./sketch { doubled, piece, polygon, world_box, written }
import ./written_rings { WrittenEdge }

fn refusal_of(text: Str) -> Refusal? {
  _ = directed(written(text)) catch refusal { return refusal }
  none
}

// A ring has to be refused for this edge, both alone and as a hole.
fn expect_two_readings(ring: Str, edge: Str) {
  [from, to] = written(edge).outer else panic("an edge has two ends")
  for (text, name) in [("{ring}", RingName.outer), ("{world_box}; {ring}", RingName.hole(1))] {
    expect refusal_of(text) == Refusal.two_readings(name, WrittenEdge { from, to })
  }
}

test "longitudes past the seam wrap" {
  expect directed(written("190 90, -360 0; 180 1; 350 1")) == polygon("-170 90, 0 0; 180 1; -10 1")
}

test "the bare edges of a world box, a band or Antarctica go right across the map" {
  text: Str = each(
    world_box,
    "-180 -20, 180 -20, 180 21, -180 20",
    "-180 -90, 180 -90, 180 -70, 60 -75, -60 -65, -180 -70",
  )
  expect pieces_of(text) == [piece(text)]
}

test "bare edges have no width if going across would tangle the ring, or take it round" {
  expect area_of("-180 66, -60 66, 60 66, 180 66") == doubled(360 * 24)
  expect area_of("170 0, 180 0, -180 0, -170 0, -170 9, -180 9, 180 9, 170 9") == doubled(20 * 9)
  expect area_of("-180 10, 180 10, 170 20, -170 20") == doubled(100)
}

test "each ring's bare edges are read by themselves" {
  expect area_of("{world_box}; -180 66, -60 66, 60 66, 180 66; -180 0, 180 0, 180 6, -180 6")
    == doubled(360 * (180 - 24 - 6))
}

test "a ring with two readings is refused, unless its bare edges lie along poles" {
  expect_two_readings("-180 20, 180 20, 180 10, 60 5, -60 5", edge: "-180 20, 180 20")

  // With no width, this would enclose its smaller side, which is the south.
  north = "-180 -60, -60 -90, 60 -60, 180 -60, 180 90, -180 90"
  expect pieces_of(north) == [piece(north)]
}

test "a ring is refused if a 360° edge that isn't bare could go right across" {
  cases: List<(Str, Str)> = [
    ("0 20, 360 20, 360 10, 240 5, 120 5, 0 20", "0 20, 360 20"),
    ("360 20, 360 10, 240 5, 120 5, 0 20", "0 20, 360 20"),  // Its closing edge isn't written.
    ("190 20, -170 25, -50 5, 70 5", "190 20, -170 25"),
    ("0 10, 360 10, 240 -5, 120 -5", "0 10, 360 10"),  // With no width, it isn't valid.
    ("0 90, 360 90, 360 60", "360 60, 0 90"),  // The edge along the pole goes across too.
    ("-180 0, 180 10, 190 15, -170 5", "190 15, -170 5"),  // So does the bare one.
  ]
  for (ring, edge) in cases { expect_two_readings(ring, edge) }
}

test "a ring whose bare edge and another 360° edge are both in doubt is refused for the bare one" {
  expect_two_readings(
    "-270 -20, 90 20, -60 40, 190 0, -170 -20, -180 -40, 180 -20, -170 -10",
    edge: "-180 -40, 180 -20",
  )
}

test "360° edges that all lie along poles go right across at any longitudes, and in holes" {
  (east, text) = (each(-180, 0, 150, 180) * degree, "-180 90, -60 -90, 60 -60, 180 90")

  // With no width along the pole, this would enclose its smaller side, which is the south.
  expect pieces.doubled_area(mended(model.moved(written(text), east))) == doubled(39_600)
  hole = model.moved(written(text), east).outer
  expect pieces.doubled_area(mended(WrittenPolygon { ..written(world_box), holes: [hole] }))
    == doubled(25_200)
  expect area_of("0 -90, 120 -70, 240 -60, 360 -90, 0 -90") == doubled(6000)
}

test "a bare edge along one pole goes across together with another 360° edge along the other" {
  expect area_of("-180 -90, 180 -90, 150 0, 190 90, -170 90") == doubled(360 * 180 - 35 * 90)
}

test "any other 360° edge that isn't bare has no width" {
  expect area_of("0 66, 120 66, 240 66, 360 66, 0 66") == doubled(360 * 24)
  expect area_of("350 80, 10 80, 0 90, 360 90") == doubled(100)  // Across, it would go round.
  expect area_of("350 0, 360 0, 0 0, 10 0, 10 9, 0 9, 360 9, 350 9") == doubled(20 * 9)
}

test "a reading that divides the world into equal halves isn't valid" {
  expect area_of("-180 10, 180 10, 60 -5, -60 -5") == doubled(3600)
}

test "the remedies that the messages offer work" {
  expect area_of("-180 20, -60 20, 60 20, 180 20, 180 10, 60 5, -60 5") == doubled(4200)
  expect area_of("180 20, 180 20, 180 10, 60 5, -60 5") == doubled(29_400)
  expect area_of("0 20, 120 20, 240 20, 360 20, 360 10, 240 5, 120 5") == doubled(4200)
  expect area_of("360 20, 360 20, 360 10, 240 5, 120 5") == doubled(29_400)
  expect pieces_of("-60 0, 60 0, 180 0, 180 90, 180 0")
    == [piece("-180 0, -60 0, 60 0, 180 0, 180 90, -180 90")]
}
