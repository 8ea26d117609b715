// Runs the real `dateline split` and `dateline explain`, which read and refuse the same shapes.
import json
import server/scenarios { CommandResult, run_command }
import ./commands
import ./main { refusal, wedge_pieces, with_tool }
import ./sketch { one_polygon }

const reef_pieces: Str = embed "../test/reef.pieces.json"
const wide: Str = embed "../test/wide.json"
const wide_geojson: Str = embed "../test/wide.geojson"

// ---- What's printed

test "each hole is printed with the piece on its own side of the seam" with scenarios {
  input = `{"shapes":[{"name":"Reef","polygons":[{"outer":[[170000000,0],[-160000000,10000000],`
    + `[-160000000,30000000],[170000000,40000000]],"holes":[`
    + "[[172000000,18000000],[174000000,18000000],[172000000,22000000]],"
    + "[[-170000000,18000000],[-168000000,18000000],[-170000000,22000000]]]}]}]}"
  with_tool(() => {
    expect run_command("split", input: input) == CommandResult { stdout: reef_pieces }
  })
}

test "an area may end in a half" {
  expect commands.split(one_polygon(`"outer":[[0,0],[1,0],[0,1]]`)).contains(`"area": "0.5"`)
}

test "--geojson prints closed rings in degrees" with scenarios {
  with_tool(() => {
    collection = json.parse(run_command("split --geojson in").stdout)
    expect collection.at("type").text() == "FeatureCollection"
    feature = collection.at("features").item(0)
    expect feature.at("properties").at("name").text() == "Wedge"
    expect feature.at("bbox").json() == "[170,0,-160,20]"
    expect feature.at("geometry").json()
      == `{"type":"MultiPolygon","coordinates":[`
        + "[[[-180,3.333333333333],[-160,10],[-180,16.666666666667],[-180,3.333333333333]]],"
        + "[[[170,0],[180,3.333333333333],[180,16.666666666667],[170,20],[170,0]]]]}"
  })
}

test "--geojson adds vertices to edges of 180° or more, so fix keeps what it prints"
    with scenarios {
  with_tool(() => {
    expect run_command("split --geojson", input: wide) == CommandResult { stdout: wide_geojson }
    expect run_command("fix", input: wide_geojson) == CommandResult { stdout: wide_geojson }
  })
}

test "explain prints only the explanation" with scenarios {
  sentences = json.parse(wedge_pieces).at("shapes").item(0).at("explanation").decode<List<Text>>()
  expected = "shape 1 (\"Wedge\")\n" + sentences.map(sentence => "  {sentence}\n").join("")
  with_tool(() => {
    expect run_command("explain in") == CommandResult { stdout: expected }
  })
}

test "a name can't send commands to the terminal, or reverse its text, through explain"
    with scenarios {
  name = `Île` + each(`\u009b2J`, `\u202e`, `\u2028`, `\u007f`, `\u001b[2J`, `\r`)
  input = `{"shapes":[{"name":"` + name + `","polygons":[{"outer":[[0,0],[1,0],[0,1]]}]}]}`
  with_tool(() => {
    heading = run_command("explain", input: input).stdout.lines()[0]
    expect heading.starts_with(`shape 1 ("Île`) and heading.ends_with(`")`)
    expect not heading.char_list().any(char => char.is_unsafe_to_print())
  })
}

// ---- Edges that need a direction

test "a half-world edge is refused until its direction is given" with scenarios {
  with_tool(() => {
    expect refusal("split", one_polygon(`"outer":[[0,0],[180000000,0],[5,5]]`))
      == "shape 1: polygon 1: the edge [0,0] to [180000000,0] of the outer ring spans exactly half "
        + `the world; give its direction, as in [0,0,"east"]`
    directed = one_polygon(`"outer":[[0,0,"east"],[180000000,0],[5,5]]`)
    expect run_command("split", input: directed).exit_code == 0
  })
}

test "a bare edge's refusal names it, and offers a direction or a pole" with scenarios {
  with_tool(() => {
    expect refusal(
      "split",
      one_polygon(`"outer":[[-180000000,20],[180000000,20],[60000000,5],[-60000000,5]]`),
    )
      == "shape 1: polygon 1: the edge [-180000000,20] to [180000000,20] of the outer ring can be read "
        + "two ways; if it goes right across the map, give its direction, as in "
        + `[-180000000,20,"east"], and if the ring is a cap, give "pole":"north" or "pole":"south"`
    expect refusal(
      "split",
      one_polygon(`"outer":[[-180000000,20],[-60000000,5],[60000000,5],[180000000,20]]`),
    ).contains(`as in [180000000,20,"west"]`)
  })
}

test "a hole's bare edge is refused in the same words" with scenarios {
  input = one_polygon(
    `"outer":[[-180000000,-90000000,"east"],[180000000,-90000000],[180000000,90000000,"west"],`
      + `[-180000000,90000000]],"holes":[[[-180000000,20000000],[180000000,20000000],`
      + `[180000000,10000000],[60000000,5000000],[-60000000,5000000]]]`
  )
  with_tool(() => {
    expect refusal("split", input)
      == "shape 1: polygon 1: the edge [-180000000,20000000] to [180000000,20000000] of hole 1 can "
        + "be read two ways; if it goes right across the map, give its direction, as in "
        + `[-180000000,20000000,"east"], and if the ring is a cap, give "pole":"north" or `
        + `"pole":"south"`
  })
}

test "an ocean whose north edge is bare isn't drawn as Antarctica" with scenarios {
  input = one_polygon(
    `"outer":[[-180000000,-90000000,"east"],[180000000,-90000000],[180000000,90000000],`
      + `[-180000000,90000000]],"holes":[[[-150000000,-75000000],[140000000,-66000000],`
      + `[20000000,-70000000],[-60000000,-63000000]]]`
  )
  with_tool(() => {
    expect refusal("split", input).contains(`give its direction, as in [180000000,90000000,"west"]`)
  })
}

// ---- Other refusals

test "each refusal names the ring at fault, and says why" with scenarios {
  square = `"outer":[[0,0],[9,0],[9,9],[0,9]]`
  cases: List<(Text, Str)> = [
    (`"outer":[[0,1,"east"],[0,2,"east"]]`, "the outer ring goes round the world 2 times"),
    (
      `"outer":[[179999999,0],[180000000,0],[180000000,9],[180000000,5]]`,
      "the outer ring doubles back along the seam at [180000000,9]",
    ),
    (`"outer":[[0,0,"east"]]`, "the outer ring divides the world into equal halves"),
    (
      `"outer":[[-180000000,-90000000,"east"],[180000000,-90000000],[180000000,90000000,"west"],`
        + `[-180000000,90000000]],"holes":[[[0,0,"east"]]]`,
      `hole 1 divides the world into equal halves; say which it cuts out, with "pole":"north" or`,
    ),
    (square + `,"pole":"north"`, "a pole is given, but the outer ring doesn't go round the world"),
    (
      square + `,"holes":[[[1,1],[2,1],[1,2]],[[0,5,"east"]]]`,
      "hole 2 goes round the world, but the outer ring doesn't",
    ),
    (square + `,"holes":[[[1,1],[2,1],[1,2]],[[5,5]]]`, "hole 2 has no area"),
    (
      `"outer":[[0,0],[9,9],[9,0],[0,5]]`,
      "the outer ring crosses or overlaps itself: the edge [9,9] to [0,0] crosses the edge [0,5] to [9,0]",
    ),
    (
      square + `,"holes":[[[11,1],[12,1],[11,2]]]`,
      "each hole has to lie inside the outer ring and outside the other holes, but there's no clear inside near [11,1]",
    ),
    (
      `"outer":[[0,-90000000,"east"]],"pole":"north","holes":[[[0,-90000000,"east"]]]`,
      "the holes leave no area",
    ),
  ]
  with_tool(() => {
    for (members, message) in cases {
      expect refusal("split", one_polygon(members)).starts_with("shape 1: polygon 1: {message}")
    }
  })
}

test "a refusal in a later shape is placed, and leaves no output from the earlier ones"
    with scenarios {
  good = `{"outer":[[0,0],[1,0],[0,1]]}`
  input =
    `{"shapes":[{"polygons":[` + good + `]},{"name":"B","polygons":[` + good + `,{"outer":[]}]}]}`
  with_tool(() => {
    for command in ["split", "split --geojson", "explain"] {
      expect refusal(command, input)
        .starts_with(`shape 2 ("B"): polygon 2: the outer ring has no area`)
    }
  })
}

test "malformed input is refused, with its place" with scenarios {
  cases: List<(Str, Str)> = [
    (
      `"outer":[[180000001,0]]`,
      `outer[0][0]": must be a whole number from -180000000 to 180000000`,
    ),
    (`"outer":[[0,-90000001]]`, `outer[0][1]": must be a whole number from -90000000 to 90000000`),
    (`"outer":[[170.5,0]]`, `outer[0][0]": must be a whole number`),
    (`"outer":[[0]]`, `outer[0]": must be [longitude,latitude]`),
    (`"outer":[[0,0,"up"]]`, `outer[0][2]": must be "east" or "west"`),
    (`"outer":[],"pole":"east"`, `pole": must be "north" or "south"`),
    (`"outer":[],"hole":[]`, "polygons[0].hole"),
  ]
  with_tool(() => {
    for (members, message) in cases {
      expect refusal("split", one_polygon(members)).contains(message)
    }

    expect refusal("split", `{"shapes":[{"polygons":[]}]}`).contains("shapes[0].polygons")
  })
}
