import ./sketch { boundary }

// An outline without its closing segment.
fn path(text: Str) -> List<Segment> {
  var segments = boundary(text)
  segments.pop()
  segments
}

fn added(fixed: [Segment], loose: [Segment] = []) -> List<Segment> {
  copy close(fixed, loose)[fixed.size..]
}

test "a cut is closed along the seam" {
  expect added(path("180 10, 170 5, 180 0")) == path("180 0, 180 10")
  expect added(path("-180 0, -170 5, -180 10")) == path("-180 10, -180 0")
}

test "a line across the map is closed over a pole" {
  expect added(path("-180 60, 180 60")) == path("180 60, 180 90, -180 90, -180 60")
  expect added(path("180 60, -180 60"), path("-180 -90, 180 -90"))
    == path("-180 -90, 180 -90, 180 60") + path("-180 60, -180 -90")
}

test "loose segments that run opposite ways cancel" {
  expect added([], boundary("-180 -90, 0 -90")) == []
}

test "a path that has its area on the wrong side is refused" {
  expect added(path("180 0, 170 5, 180 10")) fails :inside_out(_)
}

test "a stretch of the border that would be passed twice is refused" {
  expect added(path("180 30, 160 15, 180 0") + path("180 20, 170 15, 180 10")) fails :inside_out(_)
}
