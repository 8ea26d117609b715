import ./sketch { piece }

test "pieces close up where they met at the seam, and are cut where they meet it now" {
  halves = [piece("-180 0, -170 0, -170 9, -180 5"), piece("170 0, 180 0, 180 5, 170 9")]
  whole = [piece("-10 0, 10 0, 10 9, 0 5, -10 9")]
  expect by_half_turn(halves) == whole
  expect by_half_turn(whole) == halves
}

test "a pole keeps its own vertices, and a whole parallel gains none" {
  expect by_half_turn([piece("-180 -90, -60 -90, 60 -90, 180 -90, 180 -70, -180 -70")])
    == [piece("-180 -90, -120 -90, 120 -90, 180 -90, 180 -70, -180 -70")]
}

test "notches on the two sides of the seam become a hole" {
  expect by_half_turn([
    piece("-180 0, 180 0, 180 2, 175 3, 180 4, 180 9, -180 9, -180 4, -175 3, -180 2"),
  ]) == [piece("-180 0, 180 0, 180 9, -180 9; -5 3, 0 4, 5 3, 0 2")]
}
