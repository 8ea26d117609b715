import ./sketch { piece }

test "an edge of 180 degrees or more gains a vertex wherever it passes -60 or 60" {
  cases: List<(Str, Str)> = [
    ("-90 0, 89 0, 0 9", "[[-90,0],[89,0],[0,9],[-90,0]]"),
    ("-90 0, 90 0, 0 9", "[[-90,0],[-60,0],[60,0],[90,0],[0,9],[-90,0]]"),
    ("-60 90, 0 80, 120 90", "[[-60,90],[0,80],[120,90],[60,90],[-60,90]]"),
    (
      "-180 20, 180 20, 180 21",
      "[[-180,20],[-60,20],[60,20],[180,20],[180,21],[60,20.666666666667],[-60,20.333333333333],[-180,20]]",
    ),
  ]
  for (text, ring) in cases { expect mended_polygon(piece(text)) == "[{ring}]" }
}
