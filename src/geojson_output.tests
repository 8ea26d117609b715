import ./sketch { piece }
import ./splitting

test "an edge of 180 degrees or more gains a vertex wherever it passes -60 or 60" {
  cases: List<(Str, Str)> = [
    ("-90 0, 89 0, 0 9", "[[-90,0],[89,0],[0,9],[-90,0]]"),
    ("-90 0, 90 0, 0 9", "[[-90,0],[-60,0],[60,0],[90,0],[0,9],[-90,0]]"),
    ("-60 90, 0 80, 120 90", "[[-60,90],[0,80],[120,90],[60,90],[-60,90]]"),
    (
      "-180 20, 180 20, 180 21",
      "[[-180,20],[-60,20],[60,20],[180,20],[180,21],[60,20.666666666667],[-60,20.333333333333],[-180,20]]",
    ),
  ]
  for (text, ring) in cases { expect polygon(piece(text)) == "[{ring}]" }
}

test "a long edge that ends at a fractional cut gains its vertices on the edge that was drawn" {
  found = splitting.split(sketch.polygon("-100 0 east, -170 29, -170 40 west, -100 10")).pieces
  expect polygon(found[1])
    == "[[[-100,0],[-60,4],[60,16],[180,28],[180,38.965517241379],[60,26.551724137931],"
      + "[-60,14.137931034483],[-100,10],[-100,0]]]"
}
