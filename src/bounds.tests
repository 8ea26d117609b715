import ./sketch { polygon }
import ./splitting

// The box's west, south, east and north, in degrees.
fn box(polygons: [Str]) -> List<Int> {
  found = Bounds.around(polygons.flat_map(text => splitting.split(polygon(text)).pieces))
  sides: List<Int> = [found.arc.west, found.south, found.arc.east, found.north]
  sides.map(side => side / grid.degree)
}

test "a box crosses the seam only if its polygon does" {
  expect box(["170 0, -160 10, 170 20"]) == [170, 0, -160, 20]
  expect box(["170 0, -180 10, 170 20"]) == [170, 0, 180, 20]
  expect box(["170 0 west, -160 10 east, 170 20"]) == [-160, 0, 170, 20]
}

test "a cap's box goes right round and reaches its pole, and a band's doesn't reach it" {
  expect box(["0 60, 120 70, -110 65"]) == [-180, 60, 180, 90]
  expect box(["0 -60 east; 0 -70 east"]) == [-180, -70, 180, -60]
}

test "a box around islands leaves out the widest gap" {
  expect box(["170 0, 175 0, 175 5", "-175 0, -170 0, -170 9"]) == [170, 0, -170, 9]
  expect box(["100 0, 175 0, 175 5", "-175 0, -20 0, -20 9", "-170 20, -160 20, -160 30"])
    == [100, 0, -20, 30]
}

test "of two boxes that are as narrow, the one that doesn't cross the seam wins" {
  expect box(["-100 0, -80 0, -80 5", "80 0, 100 0, 100 5"]) == [-100, 0, 100, 5]
}

test "of two gaps that are as wide, away from the seam, the western one is left out" {
  expect box(["-175 0, -165 0, -165 5", "-5 0, 5 0, 5 5", "165 -9, 175 0, 175 7"])
    == [-5, -9, -165, 7]
}
