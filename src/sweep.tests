import ./sketch { at, boundary }

const square: Str = "0 0, 9 0, 9 9, 0 9"

fn face_sizes(text: Str) -> List<Int> { faces(boundary(text)).map(face => Int(face.size)).sorted() }

test "a hole is in the face that surrounds it, and an island in the hole isn't" {
  expect face_sizes("{square}; 1 1, 4 8, 8 1; 3 2, 5 2, 4 3") == [3, 7]
}

test "faces that touch at a point stay apart" {
  expect face_sizes("0 0, 5 5, 0 9; 5 5, 9 0, 9 9") == [3, 3]
}

test "a touch in the middle of a segment divides it" {
  expect face_sizes("{square}; 0 4, 4 6, 4 2") == [8]
  expect face_sizes("{square}; 0 4, 4 6, 9 4") == [4, 5]
}

test "a boundary with no clear inside is refused" {
  expect face_sizes("0 0, 9 9, 9 0, 0 9") fails :crossing(_, _)
  expect face_sizes("0 9, 9 0, 9 9, 0 0") fails :crossing(_, _)
  expect face_sizes("{square}; 2 0, 3 3, 4 0") fails :overlap(_)
  expect face_sizes("{square}; 1 1, 8 1, 4 8") fails :inside_out(_)
  expect face_sizes("{square}; 11 1, 14 8, 18 1") fails :inside_out(_)
}
