import ./rings
import ./sketch { ring }

fn first_edge(text: Str) -> Edge { rings.unwrap(ring(text)).edges[0] }

fn drawn(text: Str) -> Text {
  cut(first_edge(text)).map(segment => "{segment.from}{segment.to}").join(" ")
}

test "an edge is cut at the same fraction from either end" {
  expect drawn("170 0, -160 10")
    == `[170000000,0][180000000,"10000000/3"] [-180000000,"10000000/3"][-160000000,10000000]`
  expect drawn("-160 10, 170 0")
    == `[-160000000,10000000][-180000000,"10000000/3"] [180000000,"10000000/3"][170000000,0]`
}

test "an edge that only touches the seam isn't cut, however the seam is written" {
  seam = each("180", "-180")
  expect drawn("170 0, {seam} 0") == "[170000000,0][180000000,0]"
  expect drawn("{seam} 0, -170 0") == "[-180000000,0][-170000000,0]"
  expect drawn("{seam} 0 east") == "[-180000000,0][180000000,0]"
  expect drawn("{seam} 0, 180 0") == ""
}

test "an edge along the seam goes on the side that has the area" {
  seam = each("180", "-180")
  expect drawn("{seam} 0, 180 1") == "[180000000,0][180000000,1000000]"
  expect drawn("{seam} 1, 180 0") == "[-180000000,1000000][-180000000,0]"
}
