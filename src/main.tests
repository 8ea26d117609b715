// Runs the real main on a simulated machine, for what the commands have in common. Their own rules
// are in split_command.tests, join_command.tests and fix_command.tests.
import tasks
import server/scenarios { CommandResult, run_command, start_command }
import ./sketch

pub const wedge: Str = embed "../examples/wedge.json"
pub const wedge_pieces: Str = embed "../test/wedge.pieces.json"
const zones: Str = embed "../test/fix/zones.geojson"

// The machine starts with the wedge in a file called "in".
pub fn with_tool(scene: fn()) {
  scenarios.run(main, autostart: false, files: [("in", wedge)], scene)
}

// The message for input that's refused, which has to print nothing else.
pub fn refusal(arguments: Str, input: Str) -> Text {
  result = run_command(arguments, input: input)
  expect result.exit_code == 1 and result.stdout == ""
  result.stderr.trim_prefix("dateline: ").trim_end()
}

// ---- Files and streams

test "split reads a file or standard input" with scenarios {
  with_tool(() => {
    expect run_command("split in") == CommandResult { stdout: wedge_pieces }
    expect run_command("split", input: wedge) == CommandResult { stdout: wedge_pieces }
    expect run_command("split -", input: wedge) == CommandResult { stdout: wedge_pieces }
    expect run_command("split", input: `{"shapes":[]}`).stdout == `{"shapes": []}` + "\n"
  })
}

test "a missing file and a wrong command exit with 2" with scenarios {
  with_tool(() => {
    expect run_command("split x")
      == CommandResult { exit_code: 2, stderr: "dateline: \"x\": no such file or folder\n" }
    expect run_command("explain missing.json") == CommandResult {
      exit_code: 2,
      stderr: "dateline: \"missing.json\": no such file or folder\n",
    }

    expect run_command("fold in").exit_code == 2
  })
}

test "a reader that goes away ends the tool with 141" with scenarios {
  with_tool(() => {
    process = start_command("split in")
    process.close_output()
    expect process.wait_for_exit(1m) == 141
  })
}

// ---- Input that can't be read

test "a message about the whole document says that it's about the input" with scenarios {
  cases: List<(Str, Str)> = [
    ("[]", "must be an object"),
    ("null", "must be an object"),
    ("", "must be JSON, but is empty"),
    (`{"shapes":[],"shapes":[]}`, "has a duplicate key in an object"),
    (`{"shapes":[],"":null}`, "can't have a field with no name"),
  ]
  command = each("split", "explain", "join")
  with_tool(() => {
    for (input, message) in cases { expect refusal(command, input) == "the input {message}" }
  })
}

test "whatever the document, a refusal starts with what it's about" (sample: json.Sample, kept: u8?)
    with scenarios {
  whole = sample.tree().json()
  input = whole.first_bytes(kept else whole.size)
  with_tool(() => {
    result = run_command("split", input: input)
    subjects: List<Str> = ["the input ", "shape ", `"`]  // A path is in quotes.
    expect result.exit_code == 0
      or subjects.any(subject => result.stderr.starts_with("dateline: {subject}"))
  })
}

test "the other commands refuse GeoJSON, and suggest fix" with scenarios {
  input: Text = each(
    zones,
    sketch.geometry("Point", "[0,0]"),
    `{"type":"Feature","properties":{"a":1,"a":2},"geometry":null}`,
  )
  with_tool(() => {
    for command in ["split", "split --geojson", "explain", "join"] {
      expect refusal(command, input)
        == `the input is GeoJSON, which this command doesn't read; try "dateline fix"`
      expect not refusal(command, `{"type":"Shapes","shapes":[]}`).contains("fix")
    }
  })
}

test "damaged input doesn't crash or hang the program" (position: u16, new_byte: u8?) {
  is_join = each(false, true)
  var input = copy (if is_join { wedge_pieces } else { wedge }).bytes
  index = Int(position) % input.size
  if new_byte is some(byte) { input[index] = byte } else { input.truncate(index) }
  _ = tasks.isolated(
    limits: tasks.Limits { cpu: :total(1s), memory: 1 << 28 },
    () => (if is_join { commands.join(input) } else { commands.split(input) }) catch _ { "" },
  )
}
