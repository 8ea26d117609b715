import ./grid { degree }
import ./sketch { at, doubled, ring }

fn spans(text: Str) -> List<Int> {
  unwrap(without_closing_vertex(ring(text))).edges.map(edge => edge.span / degree)
}

test "an edge goes the short way, unless its direction is given" {
  expect spans("170 0, -170 0, 180 10") == [20, -10, -10]
  expect spans("170 0 west, -170 0, 0 10") == [-340, 170, 170]
}

test "half the world needs a direction, even on the closing edge" {
  expect spans("-90 0, 0 10, 90 0") fails AmbiguousEdge { .. }
  expect spans("-90 0, 0 10, 90 0 west") == [90, 90, -180]
  expect spans("-90 0, 0 10, 90 0 east") == [90, 90, 180]
  expect span_between(1, half_turn, none) == half_turn - 1
  expect span_between(-1, half_turn, none) == 1 - half_turn
}

test "an edge between the seam's two names has no width, unless its direction is given" {
  expect spans("-180 0, 180 0") == [0, 0]
  expect spans("-180 0 east, 180 0 west") == [360, -360]
}

test "a closing vertex adds no edge" {
  expect spans("0 0 east, 180 0, 90 10, 0 0 east") == [180, -90, -90]
  expect spans("-180 0 east, 0 0, -90 10, 180 0 east") == [180, -90, -90]
}

test "a ring across the seam has its small area, and circles no pole" {
  box = unwrap(ring("170 0, -170 0, -170 10, 170 10"))
  expect box.turns() == 0
  expect box.doubled_area() == doubled(200)
  expect box.reversed().doubled_area() == doubled(-200)
}

test "a ring round the world divides it between the poles" {
  eastward = unwrap(ring("0 60, 120 60, -120 60"))
  expect eastward.turns() == 1 and eastward.reversed().turns() == -1
  for circle in [eastward, eastward.reversed()] {
    expect circle.doubled_cap_area(:north) == doubled(360 * 30)
    expect circle.doubled_cap_area(:south) == doubled(360 * 150)
  }
}
