// Runs the real `dateline fix`.
import server/scenarios { CommandResult, run_command }
import ./main { refusal, wedge, with_tool }
import ./sketch

const geojson_samples = embed "../test/fix/"

const has_two_readings: Str = "can be read two ways; if it goes right across the map, add a vertex every 120° along it, and if it has no width, give both its ends the same longitude"

fn geojson_sample(name: Str) -> Text {
  (_, bytes) = geojson_samples.first_where(((file, _)) => file == "{name}.geojson")
    else panic("there's no sample called {name}")
  bytes.utf8_lossy()
}

fn on_one_line(text: Str) -> Text { text.replace("\n", "") + "\n" }

fn polygon(rings: Str) -> Text { sketch.geometry("Polygon", "[{rings}]") }

fn multi_polygon(polygons: Str) -> Text { sketch.geometry("MultiPolygon", "[{polygons}]") }

fn fix_ring(ring: Str) -> CommandResult { run_command("fix", input: polygon(ring)) }

// A lone geometry that's refused is kept as it's written, gets one message, and exits with 4.
fn expect_refused(geometry: Str, reason: Str) {
  (input, stderr) = ("{geometry}\n", "dateline: feature 1: {reason}\n")
  with_tool(() => {
    expect run_command("fix", input: input) == CommandResult { exit_code: 4, stdout: input, stderr }
  })
}

// ---- What's mended, kept or refused

test "fix mends what needs it and keeps the rest, and then has nothing to change" with scenarios {
  name: Str = each("zones", "rounding", "flat_maps", "short_ways", "full_turns", "along_poles")
  fixed = geojson_sample("{name}.fixed")
  with_tool(() => {
    scenarios.write_file("map.geojson", geojson_sample(name))
    expect run_command("fix map.geojson") == CommandResult { stdout: fixed }
    expect run_command("fix", input: fixed) == CommandResult { stdout: fixed }
  })
}

test "fix keeps each geometry that it refuses, says why, and exits with 4" with scenarios {
  fixed = geojson_sample("refusals.fixed")
  input = each(geojson_sample("refusals"), fixed)
  reasons: List<Str> = [
    "polygon 1: the edge [0,0] to [180,0] of the outer ring spans exactly half the world; add a",
    "polygon 1: the edge [-180,20] to [180,20] of the outer ring can be read two ways",
    "the LineString has a longitude beyond ±180° or an edge of 180° or more",
    "a height isn't 0, at [170,0,5]",
    "a longitude is beyond ±360°, at [500000,0]",
    "polygon 1: the outer ring crosses or overlaps itself",
  ]
  with_tool(() => {
    result = run_command("fix", input: input)
    expect result.exit_code == 4 and result.stdout == fixed
    expect result.stderr.lines().size == reasons.size and not result.stderr.contains("direction")
    for i, line in result.stderr.lines() {
      expect line.starts_with("dateline: feature {i + 1}: {reasons[i]}")
    }
  })
}

test "fix reports an edge that it can't read ahead of an earlier polygon that crosses itself"
    with scenarios {
  twisted = "[[[170,0],[190,10],[190,0],[170,20],[170,0]]]"
  expect_refused(
    multi_polygon("{twisted},[[[0,0],[180,0],[5,5],[0,0]]]"),
    "polygon 2: the edge [0,0] to [180,0] of the outer ring spans exactly half the world; "
      + "add a vertex along it, to show which way it goes",
  )
}

test "fix prints only one message if the input isn't GeoJSON" with scenarios {
  start = `{"type":"FeatureCollection","features":[{"type":"Feature","geometry":`
    + sketch.geometry(each("Polygon", "MultiLineString"), "[[[170,0],[-170,0],[170,10],[170,0]]]")
    + "},"
  in_quotes = sketch.geometry("Polygon", `[[["1","2"],[3,4],[5,2],["1","2"]]]`)
  cases: List<(Text, Str)> = [
    (
      start + `{"type":"Feature","geometry":` + in_quotes + "}]}",
      `"features[1].geometry.coordinates[0][0][0]": must be a number`,
    ),
    (start + `{"type":"Feature"}]}`, `"features[1].geometry": must be an object`),
    (start + sketch.geometry("Point", "[]") + "]}", `"features[1]": must be a Feature`),
    (`{"type":"FeatureCollection"}`, `"features": is needed`),
    (wedge, `"type": is needed`),
    ("null", "the input must be an object"),
    ("", "the input must be JSON, but is empty"),
  ]
  with_tool(() => {
    for (input, message) in cases { expect refusal("fix", input) == message }
  })
}

// ---- Edges of 360°

test "fix refuses a band from 0 to 360, and doesn't draw it as a cap" with scenarios {
  expect_refused(
    polygon("[[0,20],[360,20],[360,10],[240,5],[120,5],[0,20]]"),
    "polygon 1: the edge [0,20] to [360,20] of the outer ring {has_two_readings}",
  )
}

test "fix doesn't wrap the ends of a 360° edge that it refuses" with scenarios {
  expect_refused(
    polygon("[[190,20],[-170,25],[-50,5],[70,5],[190,20]]"),
    "polygon 1: the edge [190,20] to [-170,25] of the outer ring {has_two_readings}",
  )
}

test "fix refuses a hole in the wedge that a ring from 0 to 360 leaves out" with scenarios {
  expect_refused(
    polygon(
      "[[0,-90],[360,-90],[300,0],[360,90],[0,90],[0,-90]],[[330,0],[340,0],[340,10],[330,0]]"
    ),
    "polygon 1: each hole has to lie inside the outer ring and outside the other holes, "
      + "but there's no clear inside near [-30,0]",
  )
}

// ---- Edges of more than 360°

test "fix refuses a raster's outline that overshoots the seam, and doesn't draw it as a sliver"
    with scenarios {
  expect_refused(
    polygon("[[-180.125,-60],[180.125,-60],[180.125,60],[-180.125,60],[-180.125,-60]]"),
    "polygon 1: the edge [-180.125,-60] to [180.125,-60] of the outer ring spans more than 360°",
  )
}

test "fix refuses an edge of more than 360° in any ring, once it's rounded" with scenarios {
  stderr =
    "dateline: feature 1: polygon 1: the edge [180.000001,25] to [-180,20] of the outer ring "
      + "spans more than 360°\n"
      + "dateline: feature 2: polygon 1: the edge [-182,2] to [182,2] of hole 1 "
      + "spans more than 360°\n"
  with_tool(() => {
    expect run_command("fix", input: geojson_sample("overlong"))
      == CommandResult { exit_code: 4, stdout: geojson_sample("overlong.fixed"), stderr }
  })
}

test "fix refuses a hole's edge of 362°, though its ends are only 2° apart" with scenarios {
  expect_refused(
    `{"coordinates":[[[1.7e2,-0.0000005,0],[190.0000025,0,0],[190.0000015,10.0000035,0],`
      + `[170,10.00000350000000000001,0.0]],[[-175,2],[-175,4],[187,4],[-175,2]]],"type":"Polygon"}`,
    "polygon 1: the edge [-175,4] to [187,4] of hole 1 spans more than 360°",
  )
}

// ---- The second try, for a polygon from 0 to 360

test "fix mends an Antarctica, a band and the world box that are written from 0 to 360"
    with scenarios {
  antarctica = `{"type":"MultiPolygon","coordinates":[[[[-180,-90],[-60,-90],[60,-90],[180,-90],`
    + "[180,-68.5],[120,-65],[0,-70],[-120,-72],[-180,-68.5],[-180,-90]]]],"
    + `"bbox":[-180,-90,180,-65]}`
  cases: List<(Str, Str)> = [
    (
      "[[0,-70],[120,-65],[240,-72],[360,-70],[360,-90],[0,-90],[0,-70]]",
      "[[0,-70],[120,-65],[240,-72],[0,-70]]",
    ),
    ("[[0,10],[360,10],[360,20],[0,20],[0,10]]", "[[-180,10],[180,10],[180,20],[-180,20]]"),
    ("[[0,-90],[360,-90],[360,90],[0,90],[0,-90]]", "[[-180,-90],[180,-90],[180,90],[-180,90]]"),
  ]
  with_tool(() => {
    expect fix_ring(cases[0].0) == CommandResult { stdout: antarctica + "\n" }
    for (ring, same_ground) in cases {
      expect fix_ring(ring) == CommandResult { stdout: fix_ring(same_ground).stdout }
    }
  })
}

test "fix mends a band from 0 to 360 that slopes or has a hole, but not one that's twisted"
    with scenarios {
  fixed = geojson_sample("from_zero.fixed")
  input = each(geojson_sample("from_zero"), fixed)
  with_tool(() => {
    result = run_command("fix", input: input)
    expect result.exit_code == 4 and result.stdout == fixed
    expect result.stderr.lines() is [line] and line.starts_with("dateline: feature 3: polygon 1: ")
  })
}

test "fix gives each polygon of a MultiPolygon its own second try, and keeps their order"
    with scenarios {
  input =
    multi_polygon("[[[170,0],[190,0],[170,10],[170,0]]],[[[0,20],[360,20],[360,30],[0,30],[0,20]]]")
  stdout = `{"type":"MultiPolygon","coordinates":[[[[-180,0],[-170,0],[-180,5],[-180,0]]],`
    + "[[[170,0],[180,0],[180,5],[170,10],[170,0]]],"
    + "[[[-180,20],[-60,20],[60,20],[180,20],[180,30],[60,30],[-60,30],[-180,30],[-180,20]]]],"
    + `"bbox":[-180,0,180,30]}`
    + "\n"
  with_tool(() => {
    expect run_command("fix", input: input) == CommandResult { stdout }
  })
}

test "fix points to the real fault in a mask, an Antarctica or a band from 0 to 360"
    with scenarios {
  cases: List<(Str, Text)> = [
    (
      "[[0,-90],[360,-90],[360,90],[0,90],[0,-90]],[[200,10],[230,20],[230,10],[200,30],[200,10]]",
      "hole 1 crosses or overlaps itself: "
        + "the edge [-160,10] to [-130,20] crosses the edge [-130,10] to [-160,30]",
    ),
    (
      "[[0,-70],[100,-60],[120,-70],[100,-70],[120,-60],[240,-72],[360,-70],[360,-90],[0,-90],[0,-70]]",
      "the outer ring crosses or overlaps itself: "
        + "the edge [120,-60] to [100,-70] crosses the edge [120,-70] to [100,-60]",
    ),
    (
      "[[0,10],[360,10],[360,20],[0,20],[0,10]],[[10,30],[20,30],[20,40],[10,30]]",
      "each hole has to lie inside the outer ring and outside the other holes, "
        + "but there's no clear inside near [10,30]",
    ),
  ]
  (rings, reason) = each(cases)
  expect_refused(polygon(rings), "polygon 1: {reason}")
}

// ---- Rounding

test "fix says that rounding may be why a speck has no area" with scenarios {
  expect_refused(
    multi_polygon(
      "[[[170,0],[190,0],[170,10],[170,0]]],[[[1,1],[1.0000004,1],[1,1.0000004],[1,1]]]"
    ),
    "polygon 2: the outer ring has no area, and rounding to millionths of a degree may be why",
  )
}

// ---- --boxes

test "fix --boxes gives each polygon that it can a box, and then has nothing to change"
    with scenarios {
  name: Str = each("places", "islands", "unchecked")
  (input, boxed) = (geojson_sample(name), geojson_sample("{name}.boxed"))
  with_tool(() => {
    scenarios.write_file("map.geojson", input)
    expect run_command("fix --boxes map.geojson") == CommandResult { stdout: boxed }
    expect run_command("fix --boxes", input: boxed) == CommandResult { stdout: boxed }
    expect run_command("fix map.geojson") == CommandResult { stdout: on_one_line(input) }
  })
}

test "fix --boxes leaves other types alone, and polygons that are empty or past a pole"
    with scenarios {
  input = geojson_sample("boxless")
  with_tool(() => {
    expect run_command("fix --boxes", input: input) == CommandResult { stdout: on_one_line(input) }
  })
}

test "fix --boxes mends and refuses as fix does" with scenarios {
  (input, stdout) = (geojson_sample("mixed"), geojson_sample("mixed.boxed"))
  with_tool(() => {
    stderr = run_command("fix", input: input).stderr
    expect stderr.contains("half the world")
    expect run_command("fix --boxes", input: input)
      == CommandResult { exit_code: 4, stdout, stderr }
  })
}
