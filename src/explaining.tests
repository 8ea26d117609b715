import ./sketch { polygon, slit_antarctica, world_mask }

fn explained(text: Str) -> List<Text> {
  explain(shapes.Shape { name: none, polygons: [polygon(text)] }.split())
}

test "angles are shown exactly" {
  expect [longitude(-179_500_000), longitude(0), latitude(1), latitude(-10_000_000)]
    == ["179.5°W", "0°", "0.000001°N", "10°S"]
}

test "a shape that's clear of the seam has no edge to explain" {
  expect explained("0 0, 10 0, 0 10; 1 1, 2 1, 1 2") == [
    "Polygon 1: the outer ring circles no pole.",
    "Polygon 1: it is drawn as 1 piece, with 1 hole.",
    "The narrowest box is 10° wide, from 0° east to 10°E, and from 0° to 10°N.",
    "The grid area is exactly 49500000000000 square millionths of a degree, before and after splitting.",
  ]
}

test "the seam's wrong name is explained, though nothing is cut" {
  expect explained("170 0, -180 0, 170 10")[0].ends_with(
    "goes 10° east, but a flat map would draw it going 350° west. It only touches the seam, so it needs no cut."
  )
}

test "the choice of a pole is explained" {
  cap = explained("0 -60 east")
  expect cap.has(
    "Polygon 1: the outer ring circles the south pole, which is inside because that side is the smaller."
  )
  expect cap.has("The narrowest box goes right round the world, from 90°S to 60°S.")
  expect explained("0 10 east; 0 20 east")
    .has("Polygon 1: hole 1 goes round the world, which leaves a band.")
}

test "each reason for a pole is told apart" {
  cases: List<(Str, grid.Pole?, Str)> = [
    ("0 60 east", :south, "south pole, which is inside because that is the pole given."),
    (
      "0 60 east; 0 50 east",
      none,
      "south pole, which is inside because a hole on that side goes round too.",
    ),
    (
      "0 -60, 90 -60, 91 90, 92 -60, -170 -60",
      none,
      "north pole, which is inside because the ring touches only that pole.",
    ),
  ]
  for (text, pole, ending) in cases {
    shape = shapes.Shape { name: none, polygons: [grid.Polygon { ..polygon(text), pole }] }
    expect explain(shape.split()).has("Polygon 1: the outer ring circles the {ending}")
  }
}

test "an edge between the seam's two names is explained as dropped" {
  expect explained("170 0, 180 0, -180 0, 170 10")[0]
    .ends_with("Its ends are the same place, so it is dropped.")
}

test "a wide sector's edge along the pole isn't said to be cut, since no piece is near the seam" {
  sector = explained("-100 60, 0 60, 100 60, 100 90, -100 90")
  expect not sector[0].contains("It is cut")
  expect sector[0].ends_with("along the pole, and is dropped where it has no area beside it.")
}

test "an edge along the pole is said to be cut if it has area on both sides of the seam" {
  expect explained("160 -90, -160 -90, 170 -60")[0]
    .ends_with("It is cut at the seam, at latitude -90000000 (in millionths) on both sides.")
}

test "each polygon is explained under its own number, and they share one box" {
  polygons = [
    polygon("0 0, 10 0, 0 10"),
    polygon("170 0, -170 0, -170 30, 170 30; 172 1, 174 1, 172 3"),
  ]
  expect explain(shapes.Shape { name: none, polygons }.split()).last_items(4) == [
    "Polygon 2: the outer ring circles no pole.",
    "Polygon 2: it is drawn as 2 pieces, with 1 hole.",
    "The narrowest box is 190° wide, from 0° east across the seam to 170°W, and from 0° to 30°N.",
    "The grid area is exactly 648000000000000 square millionths of a degree, before and after splitting.",
  ]
}

test "a slit cap and a mask are said to have their poles inside" {
  expect explained(slit_antarctica) == [
    "Polygon 1: the outer ring runs all along the south pole, which is inside.",
    "Polygon 1: it is drawn as 1 piece, with 0 holes.",
    "The narrowest box goes right round the world, from 90°S to 65°S.",
    "The grid area is exactly 7200000000000000 square millionths of a degree, before and after splitting.",
  ]
  expect explained("-180 60 east, 180 60, 180 90 west, -180 90")[0]
    == "Polygon 1: the outer ring runs all along the north pole, which is inside."
  expect explained(world_mask)[0]
    == "Polygon 1: the outer ring runs all along both poles, which are inside."
}

test "each hole that goes round in a slit cap or a mask is said to cut out its pole" {
  cases: List<(Text, grid.Pole?, List<Str>, Str, Int)> = [
    ("{slit_antarctica}; 0 -80 east", none, ["south"], "80°S to 65°S", 3600),
    ("{world_mask}; 0 80 east; 0 -60 east", none, ["north", "south"], "60°S to 80°N", 50_400),
    ("{world_mask}; 0 -60 east", :north, ["north"], "90°S to 60°S", 10_800),
  ]
  for (text, pole, cut_out, height, area) in cases {
    shape = shapes.Shape { name: none, polygons: [grid.Polygon { ..polygon(text), pole }] }.split()
    sentences = explain(shape)
    expect sentences.filter(sentence => sentence.starts_with("Polygon 1: hole"))
      == List.filled_by(cut_out.size, i => {
        "Polygon 1: hole {i + 1} goes round the world, and cuts out the {cut_out[i]} pole."
      })

    expect sentences.has("The narrowest box goes right round the world, from {height}.")
    expect shape.area() == "{area}000000000000"
  }
}
