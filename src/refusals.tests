import ./sketch { polygon }
import ./splitting { split }

fn geojson_message(text: Str, moved_west: Longitude = 0) -> Text {
  _ = split(polygon(text)) catch refusal { return refusal.message(:geojson, moved_west) }
  panic("this wasn't refused: {text}")
}

test "a message about GeoJSON gives places in degrees, and offers no direction or pole" {
  cases: List<(Str, Text)> = [
    (
      "0 0, 180 0, 5 5",
      "the edge [0,0] to [180,0] of the outer ring spans exactly half the world; "
        + "add a vertex along it, to show which way it goes",
    ),
    (
      "170 0, 180 0, 180 50, 180 9",
      "the outer ring doubles back along the seam at [180,50]; if the edge from there is meant to "
        + "go right round the world, add a vertex every 120° along it",
    ),
    (
      "-180 20, 180 20, 60 5, -60 5",
      "the edge [-180,20] to [180,20] of the outer ring can be read two ways; if it goes right "
        + "across the map, add a vertex every 120° along it, and if it has no width, give both its "
        + "ends the same longitude",
    ),
    (
      "-120 0, 0 0, 120 0",
      "the outer ring divides the world into equal halves; to say which it encloses, add vertices "
        + "that take it along the seam to latitude 90 or -90, and back",
    ),
    (
      "170 0, -170 0",
      "the outer ring has no area, so it's flat or crosses itself; if an edge is meant to go the "
        + "long way, or right round the world, add a vertex every 120° along it",
    ),
    (
      "170 0, -160 20, -160 5, 170 20",
      "the outer ring crosses or overlaps itself: the edge [-180,6.666666666667] to [-160,20] "
        + "crosses the edge [-160,5] to [-180,15]",
    ),
    (
      "0 0, 9 0, 0 9; 11 1, 12 1, 11 2",
      "each hole has to lie inside the outer ring and outside the other holes, but there's no "
        + "clear inside near [11,1]",
    ),
  ]
  for (text, message) in cases { expect geojson_message(text) == message }
}

test "a message from further west has its places moved back, and only a 360° edge isn't wrapped" {
  band = "-180 10 east, 180 10, 180 20 west, -180 20"
  cases: List<(Text, Str)> = [
    ("0 0, 180 0, 5 5", "the edge [180,0] to [0,0] of the outer ring spans exactly half"),
    ("170 0, 180 0, 180 50, 180 9", "doubles back along longitude 0 at [0,50];"),
    ("-180 20, 180 20, 60 5, -60 5", "the edge [0,20] to [360,20] of the outer ring can be read"),
    ("-120 0, 0 0, 120 0", "take it along longitude 0 to latitude 90 or -90"),
    ("170 0, -160 20, -160 5, 170 20", "the edge [0,6.666666666667] to [20,20] crosses"),
    ("{band}; 20 15, 30 15, 20 40", "[-160,40] crosses the edge [360,20] to [0,20]"),
    ("{band}; 20 15, 30 15, 20 40; -80 20, -90 15, -85 15", "the edge [360,20] to [100,20]"),
  ]
  for (text, part) in cases {
    expect geojson_message(text, moved_west: half_turn).contains(part)
  }
}
