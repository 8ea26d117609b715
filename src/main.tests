// These tests run the real main on a simulated machine.
import tasks
import server/scenarios { CommandResult, run_command, start_command }
import ./sketch

pub const wedge: Str = embed "../examples/wedge.json"
const gallery: Str = embed "../examples/gallery.json"
const wedge_pieces: Str = embed "../test/wedge.pieces.json"
const ocean: Str = embed "../examples/ocean.json"
const ocean_pieces: Str = embed "../test/ocean.pieces.json"
const strip_pieces: Str = embed "../test/strip.pieces.json"
const wide: Str = embed "../test/wide.json"
const wide_geojson: Str = embed "../test/wide.geojson"
const zones: Str = embed "../test/fix/zones.geojson"

pub fn with_tool(scene: fn()) {
  scenarios.run(main, autostart: false, files: [("in", wedge)], scene)
}

fn one_polygon(members: Str) -> Text { `{"shapes":[{"polygons":[{` + members + "}]}]}" }

// The message for input that's refused, which has to print nothing else.
pub fn refusal(arguments: Str, input: Str) -> Text {
  result = run_command(arguments, input: input)
  expect result.exit_code == 1 and result.stdout == ""
  result.stderr.trim_prefix("dateline: ").trim_end()
}

test "split reads a file or standard input" with scenarios {
  with_tool(() => {
    expect run_command("split in") == CommandResult { stdout: wedge_pieces }
    expect run_command("split", input: wedge) == CommandResult { stdout: wedge_pieces }
    expect run_command("split -", input: wedge) == CommandResult { stdout: wedge_pieces }
    expect run_command("split", input: `{"shapes":[]}`).stdout == `{"shapes": []}` + "\n"
  })
}

test "explain prints only the explanation" with scenarios {
  sentences = json.parse(wedge_pieces).at("shapes").item(0).at("explanation").decode<List<Text>>()
  expected = "shape 1 (\"Wedge\")\n" + sentences.map(sentence => "  {sentence}\n").join("")
  with_tool(() => {
    expect run_command("explain in") == CommandResult { stdout: expected }
  })
}

test "a name can't send commands to the terminal, or reverse its text, through explain"
    with scenarios {
  name = `Île` + each(`\u009b2J`, `\u202e`, `\u2028`, `\u007f`, `\u001b[2J`, `\r`)
  input = `{"shapes":[{"name":"` + name + `","polygons":[{"outer":[[0,0],[1,0],[0,1]]}]}]}`
  with_tool(() => {
    heading = run_command("explain", input: input).stdout.lines()[0]
    expect heading.starts_with(`shape 1 ("Île`) and heading.ends_with(`")`)
    expect not heading.char_list().any(char => char.is_unsafe_to_print())
  })
}

test "--geojson prints closed rings in degrees" with scenarios {
  with_tool(() => {
    collection = json.parse(run_command("split --geojson in").stdout)
    expect collection.at("type").text() == "FeatureCollection"
    feature = collection.at("features").item(0)
    expect feature.at("properties").at("name").text() == "Wedge"
    expect feature.at("bbox").json() == "[170,0,-160,20]"
    expect feature.at("geometry").json()
      == `{"type":"MultiPolygon","coordinates":[`
        + "[[[-180,3.333333333333],[-160,10],[-180,16.666666666667],[-180,3.333333333333]]],"
        + "[[[170,0],[180,3.333333333333],[180,16.666666666667],[170,20],[170,0]]]]}"
  })
}

test "--geojson adds vertices to edges of 180° or more, so fix keeps what it prints"
    with scenarios {
  with_tool(() => {
    expect run_command("split --geojson", input: wide) == CommandResult { stdout: wide_geojson }
    expect run_command("fix", input: wide_geojson) == CommandResult { stdout: wide_geojson }
  })
}

test "an area may end in a half" {
  expect commands.split(one_polygon(`"outer":[[0,0],[1,0],[0,1]]`)).contains(`"area": "0.5"`)
}

test "a half-world edge is refused until its direction is given" with scenarios {
  with_tool(() => {
    expect refusal("split", one_polygon(`"outer":[[0,0],[180000000,0],[5,5]]`))
      == "shape 1: polygon 1: the edge [0,0] to [180000000,0] of the outer ring spans exactly half "
        + `the world; give its direction, as in [0,0,"east"]`
    directed = one_polygon(`"outer":[[0,0,"east"],[180000000,0],[5,5]]`)
    expect run_command("split", input: directed).exit_code == 0
  })
}

test "a bare edge's refusal names it, and offers a direction or a pole" with scenarios {
  with_tool(() => {
    expect refusal(
      "split",
      one_polygon(`"outer":[[-180000000,20],[180000000,20],[60000000,5],[-60000000,5]]`),
    )
      == "shape 1: polygon 1: the edge [-180000000,20] to [180000000,20] of the outer ring can be read "
        + "two ways; if it goes right across the map, give its direction, as in "
        + `[-180000000,20,"east"], and if the ring is a cap, give "pole":"north" or "pole":"south"`
    expect refusal(
      "split",
      one_polygon(`"outer":[[-180000000,20],[-60000000,5],[60000000,5],[180000000,20]]`),
    ).contains(`as in [180000000,20,"west"]`)
  })
}

test "a hole's bare edge is refused in the same words" with scenarios {
  input = one_polygon(
    `"outer":[[-180000000,-90000000,"east"],[180000000,-90000000],[180000000,90000000,"west"],`
      + `[-180000000,90000000]],"holes":[[[-180000000,20000000],[180000000,20000000],`
      + `[180000000,10000000],[60000000,5000000],[-60000000,5000000]]]`
  )
  with_tool(() => {
    expect refusal("split", input)
      == "shape 1: polygon 1: the edge [-180000000,20000000] to [180000000,20000000] of hole 1 can "
        + "be read two ways; if it goes right across the map, give its direction, as in "
        + `[-180000000,20000000,"east"], and if the ring is a cap, give "pole":"north" or `
        + `"pole":"south"`
  })
}

test "an ocean whose north edge is bare isn't drawn as Antarctica" with scenarios {
  input = one_polygon(
    `"outer":[[-180000000,-90000000,"east"],[180000000,-90000000],[180000000,90000000],`
      + `[-180000000,90000000]],"holes":[[[-150000000,-75000000],[140000000,-66000000],`
      + `[20000000,-70000000],[-60000000,-63000000]]]`
  )
  with_tool(() => {
    expect refusal("split", input).contains(`give its direction, as in [180000000,90000000,"west"]`)
  })
}

test "each refusal names the ring at fault, and says why" with scenarios {
  square = `"outer":[[0,0],[9,0],[9,9],[0,9]]`
  cases: List<(Text, Str)> = [
    (`"outer":[[0,1,"east"],[0,2,"east"]]`, "the outer ring goes round the world 2 times"),
    (
      `"outer":[[179999999,0],[180000000,0],[180000000,9],[180000000,5]]`,
      "the outer ring doubles back along the seam at [180000000,9]",
    ),
    (`"outer":[[0,0,"east"]]`, "the outer ring divides the world into equal halves"),
    (
      `"outer":[[-180000000,-90000000,"east"],[180000000,-90000000],[180000000,90000000,"west"],`
        + `[-180000000,90000000]],"holes":[[[0,0,"east"]]]`,
      `hole 1 divides the world into equal halves; say which it cuts out, with "pole":"north" or`,
    ),
    (square + `,"pole":"north"`, "a pole is given, but the outer ring doesn't go round the world"),
    (
      square + `,"holes":[[[1,1],[2,1],[1,2]],[[0,5,"east"]]]`,
      "hole 2 goes round the world, but the outer ring doesn't",
    ),
    (square + `,"holes":[[[1,1],[2,1],[1,2]],[[5,5]]]`, "hole 2 has no area"),
    (
      `"outer":[[0,0],[9,9],[9,0],[0,5]]`,
      "the outer ring crosses or overlaps itself: the edge [9,9] to [0,0] crosses the edge [0,5] to [9,0]",
    ),
    (
      square + `,"holes":[[[11,1],[12,1],[11,2]]]`,
      "each hole has to lie inside the outer ring and outside the other holes, but there's no clear inside near [11,1]",
    ),
    (
      `"outer":[[0,-90000000,"east"]],"pole":"north","holes":[[[0,-90000000,"east"]]]`,
      "the holes leave no area",
    ),
  ]
  with_tool(() => {
    for (members, message) in cases {
      expect refusal("split", one_polygon(members)).starts_with("shape 1: polygon 1: {message}")
    }
  })
}

test "a refusal in a later shape is placed, and leaves no output from the earlier ones"
    with scenarios {
  good = `{"outer":[[0,0],[1,0],[0,1]]}`
  input =
    `{"shapes":[{"polygons":[` + good + `]},{"name":"B","polygons":[` + good + `,{"outer":[]}]}]}`
  with_tool(() => {
    for command in ["split", "split --geojson", "explain"] {
      expect refusal(command, input)
        .starts_with(`shape 2 ("B"): polygon 2: the outer ring has no area`)
    }
  })
}

test "malformed input is refused, with its place" with scenarios {
  cases: List<(Str, Str)> = [
    (
      `"outer":[[180000001,0]]`,
      `outer[0][0]": must be a whole number from -180000000 to 180000000`,
    ),
    (`"outer":[[0,-90000001]]`, `outer[0][1]": must be a whole number from -90000000 to 90000000`),
    (`"outer":[[170.5,0]]`, `outer[0][0]": must be a whole number`),
    (`"outer":[[0]]`, `outer[0]": must be [longitude,latitude]`),
    (`"outer":[[0,0,"up"]]`, `outer[0][2]": must be "east" or "west"`),
    (`"outer":[],"pole":"east"`, `pole": must be "north" or "south"`),
    (`"outer":[],"hole":[]`, "polygons[0].hole"),
  ]
  with_tool(() => {
    for (members, message) in cases {
      expect refusal("split", one_polygon(members)).contains(message)
    }

    expect refusal("split", `{"shapes":[{"polygons":[]}]}`).contains("shapes[0].polygons")
  })
}

test "a message about the whole document says that it's about the input" with scenarios {
  cases: List<(Str, Str)> = [
    ("[]", "must be an object"),
    ("null", "must be an object"),
    ("", "must be JSON, but is empty"),
    (`{"shapes":[],"shapes":[]}`, "has a duplicate key in an object"),
    (`{"shapes":[],"":null}`, "can't have a field with no name"),
  ]
  command = each("split", "explain", "join")
  with_tool(() => {
    for (input, message) in cases { expect refusal(command, input) == "the input {message}" }
  })
}

test "whatever the document, a refusal starts with what it's about" (sample: json.Sample, kept: u8?)
    with scenarios {
  whole = sample.tree().json()
  input = whole.first_bytes(kept else whole.size)
  with_tool(() => {
    result = run_command("split", input: input)
    subjects: List<Str> = ["the input ", "shape ", `"`]  // A path is in quotes.
    expect result.exit_code == 0
      or subjects.any(subject => result.stderr.starts_with("dateline: {subject}"))
  })
}

test "join undoes split, and starts each ring at its least vertex" with scenarios {
  with_tool(() => {
    joined = run_command("join", input: run_command("split", input: gallery).stdout)
    expect json.equals(joined.stdout, gallery)
    expect run_command("join", input: wedge_pieces).stdout
      .contains(`{"outer":[[-160000000,10000000],[170000000,20000000],[170000000,0]]}`)
  })
}

test "an ocean with Antarctica as a hole is drawn, and is the same once it's joined"
    with scenarios {
  with_tool(() => {
    expect run_command("split", input: ocean) == CommandResult { stdout: ocean_pieces }

    again = run_command("split", input: run_command("join", input: ocean_pieces).stdout).stdout
    expect again.cut_text("explanation").0 == ocean_pieces.cut_text("explanation").0
  })
}

test "join takes a hole that touches an edge between two fractional cuts as a vertex of that edge"
    with scenarios {
  stdout = """
    \{"shapes": [
      \{
        "polygons": [
          \{"outer":[[-169000000,9000000],[-169000000,14000000,"west"],[2000000,5000000,"west"],[173000000,-4000000],[173000000,-9000000,"east"],[2000000,0,"east"]],"holes":[[[2000000,0],[2000000,1000000],[3000000,1000000]]]}
        ]
      }
    ]}

    """
  with_vertex =
    strip_pieces.replace(`],[180000000,"178000000/21"]`, `],[2000000,0],[180000000,"178000000/21"]`)
  with_tool(() => {
    expect run_command("join", input: with_vertex) == CommandResult { stdout }
    expect run_command("join", input: strip_pieces) == CommandResult { stdout }
  })
}

fn one_piece(point: Str, more: Str = "") -> Text {
  `{"shapes":[{"pieces":[{"outer":[[179999999,0],[180000000,0],` + point + "]}]" + more + "}]}"
}

test "join refuses pieces that aren't all there" with scenarios {
  with_tool(() => {
    expect refusal("join", one_piece(`[180000000,"2/6"]`))
      == `shape 1: polygon 1: the cut at [180000000,"1/3"] doesn't continue in a straight edge across the seam`
    expect refusal("join", one_piece("[180000000,1]", `,"area":"1"`))
      .starts_with(`shape 1: the pieces have an area of 0.5, and not the stated "1"`)
    expect run_command("join", input: one_piece("[180000000,1]")).exit_code == 0
  })
}

test "join counts pieces within their polygon, and refuses those that overlap" with scenarios {
  piece = `{"polygon":7,"outer":[[0,0],[9,0],[0,9]]}`
  before = `{"shapes":[{"pieces":[{"outer":[[0,0],[9,0],[0,9]]},` + piece + ","
  with_tool(() => {
    expect refusal("join", before + `{"polygon":7,"outer":[[5,5]]}]}]}`)
      == "shape 1: polygon 7: piece 2: the outer ring has no area"
    expect refusal("join", before + piece + "]}]}").starts_with(
      "shape 1: polygon 7: pieces may only share edges at the seam, and may not overlap"
    )
  })
}

test "join measures a piece the same, whichever way it's wound" with scenarios {
  east = each(
    `[[-180000000,"1/3"],[-179999998,1],[-180000000,"5/3"]]`,
    `[[-180000000,"5/3"],[-179999998,1],[-180000000,"1/3"]]`,
  )
  west = each(
    `[[179999999,0],[180000000,"1/3"],[180000000,"5/3"],[179999999,2]]`,
    `[[179999999,2],[180000000,"5/3"],[180000000,"1/3"],[179999999,0]]`,
  )
  input = `{"shapes":[{"area":"3","pieces":[{"outer":` + east + `},{"outer":` + west + "}]}]}"
  with_tool(() => {
    expect json.equals(
      run_command("join", input: input).stdout,
      one_polygon(`"outer":[[-179999998,1],[179999999,2],[179999999,0]]`),
    )
  })
}

test "join refuses a fraction that no cut could have" with scenarios {
  with_tool(() => {
    expect refusal("join", one_piece(`[0,"1/3"]`)).contains("only on the seam")
    for fraction in [
      "1/0", "1/-3", "1/360000001", "270000001/3", "99999999999999999999/7", "x", "1/",
    ] {
      expect refusal("join", one_piece("[180000000,\"{fraction}\"]")).contains("must be a latitude")
    }
  })
}

test "damaged input doesn't crash or hang the program" (position: u16, new_byte: u8?) {
  is_join = each(false, true)
  var input = copy (if is_join { wedge_pieces } else { wedge }).bytes
  index = Int(position) % input.size
  if new_byte is some(byte) { input[index] = byte } else { input.truncate(index) }
  _ = tasks.isolated(
    limits: tasks.Limits { cpu: :total(1s), memory: 1 << 28 },
    () => (if is_join { commands.join(input) } else { commands.split(input) }) catch _ { "" },
  )
}

test "a missing file and a wrong command exit with 2" with scenarios {
  with_tool(() => {
    expect run_command("split x")
      == CommandResult { exit_code: 2, stderr: "dateline: \"x\": no such file or folder\n" }
    expect run_command("fold in").exit_code == 2
  })
}

test "a reader that goes away ends the tool with 141" with scenarios {
  with_tool(() => {
    process = start_command("split in")
    process.close_output()
    expect process.wait_for_exit(1m) == 141
  })
}

test "the other commands refuse GeoJSON, and suggest fix" with scenarios {
  input: Text = each(
    zones,
    sketch.geometry("Point", "[0,0]"),
    `{"type":"Feature","properties":{"a":1,"a":2},"geometry":null}`,
  )
  with_tool(() => {
    for command in ["split", "split --geojson", "explain", "join"] {
      expect refusal(command, input)
        == `the input is GeoJSON, which this command doesn't read; try "dateline fix"`
      expect not refusal(command, `{"type":"Shapes","shapes":[]}`).contains("fix")
    }
  })
}
