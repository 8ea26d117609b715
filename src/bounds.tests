import ./sketch { polygon }
import ./splitting

// The box's west, south, east and north, in degrees.
fn in_degrees(found: Bounds) -> List<Int> {
  sides: List<Int> = [found.arc.west, found.south, found.arc.east, found.north]
  sides.map(side => side / grid.degree)
}

fn box(polygons: [Str]) -> List<Int> {
  in_degrees(Bounds.around(polygons.flat_map(text => splitting.split(polygon(text)).pieces)))
}

fn unchecked_box(polygons: [Str]) -> List<Int> {
  in_degrees(Bounds.covering(polygons.map(text => sketch.ring(text).map(vertex => {
    at = vertex.position
    Patch { lons: (at.lon, at.lon), lats: (at.lat, at.lat) }
  }))))
}

test "a box crosses the seam only if its polygon does" {
  expect box(["170 0, -160 10, 170 20"]) == [170, 0, -160, 20]
  expect box(["170 0, -180 10, 170 20"]) == [170, 0, 180, 20]
  expect box(["170 0 west, -160 10 east, 170 20"]) == [-160, 0, 170, 20]
}

test "a cap's box goes right round and reaches its pole, and a band's doesn't reach it" {
  expect box(["0 60, 120 70, -110 65"]) == [-180, 60, 180, 90]
  expect box(["0 -60 east; 0 -70 east"]) == [-180, -70, 180, -60]
}

test "a box around islands leaves out the widest gap" {
  expect box(["170 0, 175 0, 175 5", "-175 0, -170 0, -170 9"]) == [170, 0, -170, 9]
  expect box(["100 0, 175 0, 175 5", "-175 0, -20 0, -20 9", "-170 20, -160 20, -160 30"])
    == [100, 0, -20, 30]
}

test "of two boxes that are as narrow, the one that doesn't cross the seam wins" {
  expect box(["-100 0, -80 0, -80 5", "80 0, 100 0, 100 5"]) == [-100, 0, 100, 5]
}

test "of two gaps that are as wide, away from the seam, the western one is left out" {
  expect box(["-175 0, -165 0, -165 5", "-5 0, 5 0, 5 5", "165 -9, 175 0, 175 7"])
    == [-5, -9, -165, 7]
}

test "an unchecked polygon covers all the longitudes from its least to its greatest" {
  expect unchecked_box(["-170 0, 0 -5, 170 0, 0 5"]) == [-170, -5, 170, 5]
  expect unchecked_box(["-170 0", "0 -5", "170 0", "10 5"]) == [0, -5, -170, 5]
}

test "a flat polygon has a box, and on the seam it stays on its own side" {
  expect unchecked_box(["5 1, 5 3, 5 2"]) == [5, 1, 5, 3]
  expect unchecked_box(["180 1"]) == [180, 1, 180, 1]
  expect unchecked_box(["170 0, 180 0, 180 5", "-180 0, -180 5"]) == [170, 0, -180, 5]
}
