import ./sketch { geometry }

fn is_needy(text: Str) -> Bool { needs_mending(parse(text).root()) }

fn polygons_in(text: Str) -> List<WrittenPolygon> { polygons(parse(text).root()) }

fn collection(members: Str) -> Text {
  `{"type":"GeometryCollection","geometries":[` + members + "]}"
}

test "a geometry needs mending if a longitude is off the map, or an edge is 180 degrees or more" {
  cases: List<(Str, Str, Bool)> = [
    ("Point", "[180.0000005,99,7]", false),
    ("Point", "[-180.000001,0]", true),
    ("Point", "[1e400,0]", true),
    ("MultiPoint", "[[170,1],[-170,1]]", false),
    ("MultiPoint", "[[170,1],[190,1]]", true),
    ("LineString", "[[-90,0],[89.999999,0]]", false),
    ("LineString", "[[-90,0],[89.9999995,0]]", true),
    ("LineString", "[[-100,0],[0,9],[100,0]]", false),
    ("MultiLineString", "[[[160,0],[170,0]],[[-100,0],[0,9],[100,0]]]", false),
    ("MultiLineString", "[[],[[170,0],[-170,0]]]", true),
    ("Polygon", "[[[-100,0],[0,9],[100,0]]]", true),  // Its closing edge isn't written.
    ("Polygon", "[[[0,0],[9,0],[0,9]],[[170,0],[-170,0]]]", true),
    ("MultiPolygon", "[[[[170,0],[180,0],[180,9]]],[[[-180,0],[-170,0],[-180,9]]],[[]],[]]", false),
    ("MultiPolygon", "[[],[[[190,0],[191,0],[190,9]]]]", true),
  ]
  for (kind, coordinates, expected) in cases {
    expect is_needy(geometry(kind, coordinates)) == expected
    expect is_needy(collection(collection(geometry(kind, coordinates)))) == expected
    expect not is_needy(geometry(kind, "[]"))
  }
}

test "what isn't a geometry fails with its place, even after a part that needs mending" {
  cases: List<(Text, Str)> = [
    (geometry("Point", "[1]"), "coordinates: must be [longitude,latitude]"),
    (geometry("Point", "[1,2,3,null]"), "coordinates[3]: must be a number"),
    (geometry("MultiPoint", `[[190,0],[1,"2"]]`), "coordinates[1][1]: must be a number"),
    (geometry("LineString", "[[[1,2],[3,4]]]"), "coordinates[0][0]: must be a number"),
    (geometry("Polygon", "[[1,2]]"), "coordinates[0][0]: must be a list"),
    (geometry("Polygon", "null"), "coordinates: is needed"),
    (geometry("Polygon", `[],"coordinates":[]`), "coordinates: is repeated"),
    (geometry("polygon", "[]"), "type: must be one of GeoJSON's types"),
    (collection(geometry("Feature", "[]")), "geometries[0]: must be a geometry"),
    (collection(geometry("Point", "[190,0]") + ",null"), "geometries[1]: must be an object"),
  ]
  for (text, message) in cases {
    expect ("{is_needy(text)}" catch e { "{e.path}: {e.reason}" }) == message
  }
}

test "polygons are rounded, and lose their heights of 0" {
  var rounded = sketch.written("190 90, -360 0; 180 1")
  rounded.outer[0].was_moved_by_rounding = true
  expect polygons_in(geometry("Polygon", "[[[190,90.0000005,0],[-360,0,-0.0e5,0]],[[180,1]]]"))
    == [rounded]
  expect polygons_in(geometry("MultiPolygon", "[[],[[[350,1]]]]"))
    == [WrittenPolygon { outer: [] }, sketch.written("350 1")]
}

test "a position that's out of range or has a height is refused, and so is any other type" {
  cases: List<(Str, Str)> = [
    ("[360.000001,0]", "a longitude is beyond ±360°"),
    ("[0,-90.000001]", "a latitude is beyond ±90°"),
    ("[0,1e9]", "a latitude is beyond ±90°"),
    ("[0,0,1e-9]", "a height isn't 0"),
    ("[0,0,0,5]", "a height isn't 0"),
  ]
  for (position, reason) in cases {
    message = {
      _ = polygons_in(geometry("Polygon", "[[{position}]]"))
      ""
    } catch Refused(refused) {
      refused.message
    }

    expect message == "{reason}, at {position}"
  }

  expect polygons_in(geometry("LineString", "[[170,0],[-170,5]]")) fails Refused { .. }
  expect polygons_in(collection(geometry("Polygon", "[[[190,0],[191,0],[190,9]]]"))) fails Refused {
    ..,
  }
}
