import ./mending { mend, mended }
import ./model
import ./sketch { doubled, piece, written }

test "a polygon is read further west only if its own longitudes run just from 0 to 360" {
  band = written("0 10, 120 10, 240 10, 360 10, 360 20, 240 20, 120 20, 0 20")
  expect mend([written("-10 0, 10 0, 0 5"), band]).pieces == [
    piece("-10 0, 10 0, 0 5"),
    piece("-180 10, -120 10, 120 10, 180 10, 180 20, 120 20, -120 20, -180 20"),
  ]
  expect mended(model.moved(band, each(-1, -full_turn))) fails Refused { .. }
  expect mended(WrittenPolygon {
    ..band,
    holes: [written("-5 12, -9 12, -5 15").outer],
  }) fails Refused { .. }
}

test "a polygon from 0 to 360 that can be mended where it's written isn't read further west" {
  // Further west, its slit isn't on the seam.
  cap = written("0 -10, 90 -10, 180 -10, 180 90, 180 -10, 270 -10, 360 -10")
  expect pieces.doubled_area(mended(cap)) == doubled(360 * 100)
  expect mended(model.moved(cap, -half_turn)) fails Refused { .. }
}
