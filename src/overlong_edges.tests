import ./mending { mend }
import ./shapes { Refused }
import ./sketch { written }

test "an edge of more than 360° is refused, even if its ends are only spelled differently" {
  expect mend([written("170 0, 190 0, 190 10, 170 10; -175 2, -175 4, 187 4")]) fails Refused {
    message: "polygon 1: the edge [-175,4] to [187,4] of hole 1 spans more than 360°",
  }
}

test "an edge of more than 360° is reported ahead of any other fault in the geometry" {
  // Wrapped, the overlong edge would span half the world, as one in the first polygon does.
  expect mend([
    written("0 0, 180 0, 5 5"),
    written("0 0, 180 0, 5 5; -270 0, 270 0, 0 9"),
  ]) fails Refused {
    message: "polygon 2: the edge [-270,0] to [270,0] of hole 1 spans more than 360°",
  }
}
