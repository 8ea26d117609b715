// These tests run the real main on a simulated machine.
import tasks
import server/scenarios { CommandResult, run_command, start_command }

const wedge: Str = embed "../examples/wedge.json"

const wedge_pieces: Str = embed "../test/wedge.pieces.json"

fn with_tool(scene: fn()) {
  scenarios.run(main, autostart: false, files: [("in", wedge)], scene)
}

fn one_polygon(members: Str) -> Text { `{"shapes":[{"polygons":[{` + members + "}]}]}" }

// The message for input that's refused, which has to print nothing else.
fn refusal(arguments: Str, input: Str) -> Text {
  result = run_command(arguments, input: input)
  expect result.exit_code == 1 and result.stdout == ""
  result.stderr.trim_prefix("dateline: ").trim_end()
}

test "split reads a file or standard input" with scenarios {
  with_tool(() => {
    expect run_command("split in") == CommandResult { stdout: wedge_pieces }
    expect run_command("split", input: wedge) == CommandResult { stdout: wedge_pieces }
    expect run_command("split -", input: wedge) == CommandResult { stdout: wedge_pieces }
    expect run_command("split", input: `{"shapes":[]}`).stdout == `{"shapes": []}` + "\n"
  })
}

test "explain prints only the explanation" with scenarios {
  sentences = json.parse(wedge_pieces).at("shapes").item(0).at("explanation").decode<List<Text>>()
  expected = "shape 1 (\"Wedge\")\n" + sentences.map(sentence => "  {sentence}\n").join("")
  with_tool(() => {
    expect run_command("explain in") == CommandResult { stdout: expected }
  })
}

test "an area may end in a half" {
  expect commands.split(one_polygon(`"outer":[[0,0],[1,0],[0,1]]`)).contains(`"area": "0.5"`)
}

test "a half-world edge is refused until its direction is given" with scenarios {
  with_tool(() => {
    expect refusal("split", one_polygon(`"outer":[[0,0],[180000000,0],[5,5]]`))
      == "shape 1: polygon 1: the edge [0,0] to [180000000,0] of the outer ring spans exactly half "
        + `the world; give its direction, as in [0,0,"east"]`
    directed = one_polygon(`"outer":[[0,0,"east"],[180000000,0],[5,5]]`)
    expect run_command("split", input: directed).exit_code == 0
  })
}

test "malformed input is refused, with its place" with scenarios {
  cases: List<(Str, Str)> = [
    (
      `"outer":[[180000001,0]]`,
      `outer[0][0]": must be a whole number from -180000000 to 180000000`,
    ),
    (`"outer":[[0,-90000001]]`, `outer[0][1]": must be a whole number from -90000000 to 90000000`),
    (`"outer":[[170.5,0]]`, `outer[0][0]": must be a whole number`),
    (`"outer":[[0]]`, `outer[0]": must be [longitude,latitude]`),
    (`"outer":[[0,0,"up"]]`, `outer[0][2]": must be "east" or "west"`),
    (`"outer":[],"pole":"east"`, `pole": must be "north" or "south"`),
    (`"outer":[],"hole":[]`, "polygons[0].hole"),
  ]
  with_tool(() => {
    for (members, message) in cases {
      expect refusal("split", one_polygon(members)).contains(message)
    }

    expect refusal("split", `{"shapes":[{"polygons":[]}]}`).contains("shapes[0].polygons")
  })
}

test "damaged input doesn't crash or hang the program" (position: u16, new_byte: u8?) {
  var input = copy wedge.bytes
  index = Int(position) % input.size
  if new_byte is some(byte) { input[index] = byte } else { input.truncate(index) }
  _ = tasks.isolated(
    limits: tasks.Limits { cpu: :total(1s), memory: 1 << 28 },
    () => commands.split(input) catch _ { "" },
  )
}

test "a missing file and a wrong command exit with 2" with scenarios {
  with_tool(() => {
    expect run_command("split x")
      == CommandResult { exit_code: 2, stderr: "dateline: \"x\": no such file or folder\n" }
    expect run_command("fold in").exit_code == 2
  })
}

test "a reader that goes away ends the tool with 141" with scenarios {
  with_tool(() => {
    process = start_command("split in")
    process.close_output()
    expect process.wait_for_exit(1m) == 141
  })
}
