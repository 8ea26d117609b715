// Runs the real `dateline join`.
import json
import server/scenarios { CommandResult, run_command }
import ./main { refusal, wedge_pieces, with_tool }
import ./sketch { one_polygon }

const gallery: Str = embed "../examples/gallery.json"
const ocean: Str = embed "../examples/ocean.json"
const ocean_pieces: Str = embed "../test/ocean.pieces.json"
const strip_pieces: Str = embed "../test/strip.pieces.json"

fn one_piece(point: Str, more: Str = "") -> Text {
  `{"shapes":[{"pieces":[{"outer":[[179999999,0],[180000000,0],` + point + "]}]" + more + "}]}"
}

// ---- What's joined

test "join undoes split, and starts each ring at its least vertex" with scenarios {
  with_tool(() => {
    joined = run_command("join", input: run_command("split", input: gallery).stdout)
    expect json.equals(joined.stdout, gallery)
    expect run_command("join", input: wedge_pieces).stdout
      .contains(`{"outer":[[-160000000,10000000],[170000000,20000000],[170000000,0]]}`)
  })
}

test "an ocean with Antarctica as a hole is drawn, and is the same once it's joined"
    with scenarios {
  with_tool(() => {
    expect run_command("split", input: ocean) == CommandResult { stdout: ocean_pieces }

    again = run_command("split", input: run_command("join", input: ocean_pieces).stdout).stdout
    expect again.cut_text("explanation").0 == ocean_pieces.cut_text("explanation").0
  })
}

test "join reads a file, and puts a hole back in the polygon that it joins" with scenarios {
  input = `{"shapes":[{"name":"Reef","pieces":[{"outer":[[170000000,0],[170000000,40000000],`
    + `[180000000,"110000000/3"],[180000000,"10000000/3"]],`
    + `"holes":[[[172000000,18000000],[174000000,18000000],[172000000,22000000]]]},`
    + `{"outer":[[-180000000,"10000000/3"],[-160000000,10000000],[-160000000,30000000],`
    + `[-180000000,"110000000/3"]]}]}]}`
  stdout = """
    \{"shapes": [
      \{
        "name": "Reef",
        "polygons": [
          \{"outer":[[-160000000,10000000],[-160000000,30000000],[170000000,40000000],[170000000,0]],"holes":[[[172000000,18000000],[172000000,22000000],[174000000,18000000]]]}
        ]
      }
    ]}

    """
  with_tool(() => {
    scenarios.write_file("reef.json", input)
    expect run_command("join reef.json") == CommandResult { stdout }
  })
}

test "join names a cap's pole, and drops the vertices that only closed it on the map"
    with scenarios {
  input = `{"shapes":[{"pieces":[{"outer":[[-180000000,60000000],[-60000000,70000000],`
    + "[60000000,50000000],[180000000,60000000],[180000000,90000000],[-180000000,90000000]]}]}]}"
  stdout = """
    \{"shapes": [
      \{
        "polygons": [
          \{"outer":[[-60000000,70000000],[60000000,50000000,"east"]],"pole":"north"}
        ]
      }
    ]}

    """
  with_tool(() => {
    expect run_command("join", input: input) == CommandResult { stdout }
  })
}

test "join takes a hole that touches an edge between two fractional cuts as a vertex of that edge"
    with scenarios {
  stdout = """
    \{"shapes": [
      \{
        "polygons": [
          \{"outer":[[-169000000,9000000],[-169000000,14000000,"west"],[2000000,5000000,"west"],[173000000,-4000000],[173000000,-9000000,"east"],[2000000,0,"east"]],"holes":[[[2000000,0],[2000000,1000000],[3000000,1000000]]]}
        ]
      }
    ]}

    """
  with_vertex =
    strip_pieces.replace(`],[180000000,"178000000/21"]`, `],[2000000,0],[180000000,"178000000/21"]`)
  with_tool(() => {
    expect run_command("join", input: with_vertex) == CommandResult { stdout }
    expect run_command("join", input: strip_pieces) == CommandResult { stdout }
  })
}

test "join measures a piece the same, whichever way it's wound" with scenarios {
  east = each(
    `[[-180000000,"1/3"],[-179999998,1],[-180000000,"5/3"]]`,
    `[[-180000000,"5/3"],[-179999998,1],[-180000000,"1/3"]]`,
  )
  west = each(
    `[[179999999,0],[180000000,"1/3"],[180000000,"5/3"],[179999999,2]]`,
    `[[179999999,2],[180000000,"5/3"],[180000000,"1/3"],[179999999,0]]`,
  )
  input = `{"shapes":[{"area":"3","pieces":[{"outer":` + east + `},{"outer":` + west + "}]}]}"
  with_tool(() => {
    expect json.equals(
      run_command("join", input: input).stdout,
      one_polygon(`"outer":[[-179999998,1],[179999999,2],[179999999,0]]`),
    )
  })
}

// ---- What's refused

test "join refuses pieces that aren't all there" with scenarios {
  with_tool(() => {
    expect refusal("join", one_piece(`[180000000,"2/6"]`))
      == `shape 1: polygon 1: the cut at [180000000,"1/3"] doesn't continue in a straight edge across the seam`
    expect refusal("join", one_piece("[180000000,1]", `,"area":"1"`))
      .starts_with(`shape 1: the pieces have an area of 0.5, and not the stated "1"`)
    expect run_command("join", input: one_piece("[180000000,1]")).exit_code == 0
  })
}

test "join refuses one half of a wedge, at its first cut" with scenarios {
  input = `{"shapes":[{"pieces":[{"outer":[[170000000,0],[180000000,"10000000/3"],`
    + `[180000000,"50000000/3"],[170000000,20000000]]}]}]}`
  with_tool(() => {
    expect refusal("join", input)
      == `shape 1: polygon 1: the cut at [180000000,"10000000/3"] doesn't continue in a straight `
        + "edge across the seam"
  })
}

test "join counts pieces within their polygon, and refuses those that overlap" with scenarios {
  piece = `{"polygon":7,"outer":[[0,0],[9,0],[0,9]]}`
  before = `{"shapes":[{"pieces":[{"outer":[[0,0],[9,0],[0,9]]},` + piece + ","
  with_tool(() => {
    expect refusal("join", before + `{"polygon":7,"outer":[[5,5]]}]}]}`)
      == "shape 1: polygon 7: piece 2: the outer ring has no area"
    expect refusal("join", before + piece + "]}]}").starts_with(
      "shape 1: polygon 7: pieces may only share edges at the seam, and may not overlap"
    )
  })
}

test "join refuses a fraction that no cut could have" with scenarios {
  with_tool(() => {
    expect refusal("join", one_piece(`[0,"1/3"]`)).contains("only on the seam")
    for fraction in [
      "1/0", "1/-3", "1/360000001", "270000001/3", "99999999999999999999/7", "x", "1/",
    ] {
      expect refusal("join", one_piece("[180000000,\"{fraction}\"]")).contains("must be a latitude")
    }
  })
}
