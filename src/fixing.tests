// Checks what has to hold of any document that's fixed.
import decimal
import random { Rng }
import ./degrees { Place }
import ./grid { Polygon, full_turn, half_turn }
import ./growing { Grower }
import ./model
import ./output { Output }
import ./printed_rings { check_ring, fine }
import ./sketch { geometry }

fn fixed(text: Str) -> Output { fix(geojson_input.parse(text).root(), adds_boxes: false) }

fn with_boxes(text: Str) -> Output { fix(geojson_input.parse(text).root(), adds_boxes: true) }

const wedge: Str = "[[[170,0],[-170,0],[170,10]]]"

const wedge_pieces: Str =
  "[[[[-180,0],[-170,0],[-180,5],[-180,0]]],[[[170,0],[180,0],[180,5],[170,10],[170,0]]]]"

test "whatever else a document holds is kept, at each level" (sample: json.Sample) {
  mine = `"\u00e9\ud83d":1.50E+2,"":"a \/","":`
    + sample.tree().json()
    + `,"copy":`
    + geometry("Polygon", wedge)
  before = `{MINE,"bbox":[],"type":"FeatureCollection","features":[`
    + `{MINE,"type":"Feature","geometry":{"bbox":[],"type":"Polygon",MINE,"coordinates":`
    + wedge
    + `},"properties":{MINE}},{"type":"Feature","bbox":[],"geometry":null,MINE}],MINE}`
  after = `{MINE,"type":"FeatureCollection","features":[`
    + `{MINE,"type":"Feature","geometry":{"type":"MultiPolygon",MINE,"coordinates":`
    + wedge_pieces
    + `},"properties":{MINE},"bbox":[170,0,-170,10]},`
    + `{"type":"Feature","bbox":[],"geometry":null,MINE}],MINE}`
  expect fixed(json.pretty(before.replace("MINE", mine)))
    == Output { text: after.replace("MINE", mine) + "\n" }
}

test "--boxes changes only boxes, whatever else a document holds" (sample: json.Sample) {
  mine = `"\u00e9\ud83d":1.50E+2,"":{"bbox":[]},"":` + sample.tree().json()
  rest = `"type":"Polygon",MINE,"coordinates":[[[1.50,-0.0,7],[2e0,3.00000001]]]}`
  start =
    `{MINE,"bbox":[],"type":"FeatureCollection","features":[{MINE,"type":"Feature","geometry":{`
  before = start + `"bbox":[],` + rest + ",MINE}],MINE}"
  after = start + rest + `,MINE,"bbox":[1.5,0,2,3.000001]}],MINE}`
  expect with_boxes(json.pretty(before.replace("MINE", mine)))
    == Output { text: after.replace("MINE", mine) + "\n" }
}

test "a box holds every ring as it's written, up to the edge of the map" {
  cases: List<(Str, Str)> = [
    ("[[[[1.0000006,-2.0000004],[2.0000004,-1.0000006]]]]", "[1,-2.000001,2.000001,-1]"),
    ("[[[[170,90.0000005],[180.00000000000006,80]]]]", "[170,80,180,90]"),
    ("[[[[-170,0]],[[170,5]]]]", "[-170,0,170,5]"),  // The hole is outside the outer ring.
    ("[[],[[],[[1,2]]]]", "[1,2,1,2]"),
    ("[[[[1,2]]],[[[1,2]],[[1,-90.0000006]]]]", `"old"`),
    ("[[[[1,1e400]]]]", `"old"`),
    ("[]", `"old"`),
  ]
  for (coordinates, box) in cases {
    rest = `,"type":"MultiPolygon","coordinates":` + coordinates + "}\n"
    expect with_boxes(`{"bbox":"old"` + rest) == Output { text: `{"bbox":` + box + rest }
  }
}

test "islands get the narrowest box, and ties go as they do for pieces" (seed: u64) {
  var rng = random.new(seed)
  islands = List.filled_by(rng.between(1, 5), _ => {
    west = rng.between(-6, 6)
    (30 * west, 30 * min(west + rng.below(4), 6))
  })

  var boxes = List<(Int, Bool, Int, Int)>()
  for west in -180..=180 by 30 {
    for east in -180..=180 by 30 {
      parts: List<(Int, Int)> = if west <= east {
        [(west, east)]
      } else {
        [(west, 180), (-180, east)]
      }

      if islands.all(island => parts.any(part => part.0 <= island.0 and island.1 <= part.1)) {
        boxes.push((parts.sum(part => part.1 - part.0), west > east, west, east))
      }
    }
  }

  (_, _, west, east) = boxes.sorted()[0]
  coordinates = json.raw_list(islands.map(island => "[[[{island.0},1],[{island.1},2]]]"))
  output = json.parse(with_boxes(geometry("MultiPolygon", coordinates)).text)
  expect output.at("bbox").json() == "[{west},1,{east},2]"
}

test "every box stays if nothing is mended" {
  text =
    `{"type":"FeatureCollection","bbox":[1],"features":[{"type":"Feature","bbox":[2],"geometry":`
      + geometry("MultiLineString", wedge + `,"bbox":[3]`)
      + "}]}\n"
  expect fixed(text).text == text and fixed(text).refusals.size == 1
}

test "a lone feature or geometry gets its box in the old one's place, and is feature 1" {
  expect fixed(`{"bbox":null,"type":"Polygon","coordinates":` + wedge + "}").text
    == `{"bbox":[170,0,-170,10],"type":"MultiPolygon","coordinates":` + wedge_pieces + "}\n"
  expect fixed(
    `{"bbox":[0,0,0,1,1,1],"type":"Feature","geometry":` + geometry("Polygon", wedge) + "}"
  ).text
    == `{"bbox":[170,0,-170,10],"type":"Feature","geometry":`
      + geometry("MultiPolygon", wedge_pieces)
      + "}\n"
  expect fixed(geometry("MultiPolygon", "[{wedge},[]]")).refusals[0]
    .starts_with("feature 1: polygon 2: the outer ring has no area")
}

// An angle that rounds to this one.
fn blurred(edit rng: Rng, angle: Int) -> Text {
  decimal.text(angle * 1000 + rng.between(-499, 499), 9)
}

// Moves many of the longitudes past the seam. It seldom makes an edge of more than 360°, or nearly
// every polygon would be refused for that.
fn respell(edit rng: Rng, edit ring: List<Place>) {
  for i in 0..ring.size {
    if ring[i].lon.abs() == half_turn { continue }
    lon = ring[i].lon + if ring[i].lon > 0 { -full_turn } else { full_turn }
    is_overlong =
      [i - 1, i + 1].any(beside => (ring[beside.floor_mod(ring.size)].lon - lon).abs() > full_turn)
    if rng.chance(if is_overlong { 0.02 } else { 0.7 }) { ring[i].lon = lon }
  }
}

fn ring_json(edit rng: Rng, ring: [Place]) -> Text {
  json.raw_list(
    ring.map(place => "[{blurred(edit rng, place.lon)},{blurred(edit rng, place.lat)}]")
  )
}

// Returns false if the polygon is refused. Its exact pieces are compared with the model elsewhere.
fn is_fixed(edit rng: Rng, polygon: Polygon, is_from_zero: Bool) -> Bool {
  var written = sketch.as_written(polygon)
  if is_from_zero {
    written = model.moved(written, half_turn)
  } else {
    respell(edit rng, edit written.outer)
    for edit hole in written.holes { respell(edit rng, edit hole) }
  }

  all = [written.outer] + written.holes
  coordinates = json.raw_list(all.map(ring => ring_json(edit rng, ring)))
  input = geometry("Polygon", coordinates) + "\n"
  output = fixed(input)
  expect fixed(output.text) == output
  boxed = with_boxes(input)
  expect with_boxes(boxed.text) == boxed
  expect (boxed == output) == geojson_input.needs_mending(json.parse(input).root())

  mended = mending.mend([written]) catch _ {
    expect output.text == input
    return false
  }

  expect output.refusals.is_empty()
  document = json.parse(output.text)
  expect not geojson_input.needs_mending(document.root())
  if output.text == input { return true }

  pieces = mended.pieces
  expect document.at("coordinates").items().count() == pieces.size
  for index, piece in pieces {
    rings = document.at("coordinates").item(index)
    expect rings.items().count() == piece.rings().size
    for at, ring in piece.rings() { check_ring(rings.item(at), ring) }
  }

  ground = model.mended_ground(written, model.meridians([model.wrapped(written)]))
    else panic("this has no ground: {input}")
  expect document.at("bbox").items().map(fine) == model.box(ground).map(side => side * 1_000_000)
  true
}

test "a fixed polygon has its pieces and box, has no long edge, and stays fixed" (seed: u64) {
  var grower = Grower.on_each_grid(seed), rng = random.new(grower.rng.next())
  is_from_zero = each(false, true)
  for round in 0..6 {
    start = Polygon { outer: if round == 0 { [] } else { grower.flat_map_ring() } }
    _ = grower.grow(start, 15, :ordinary, candidate => is_fixed(edit rng, candidate, is_from_zero))
  }
}

test "a ring with no area is blamed on rounding just if rounding moved one of its own positions" {
  // A speck has six numbers. At most one is moved, and the rest are only spelled at length.
  (moved, tail) = (each(-1..6), each("0000004", "00000000000000000000001"))
  numbers = List.filled_by(6, i => "15." + if i == moved { tail } else { "000000000" })
  speck = json.raw_list(numbers.chunks(2).map(position => json.raw_list(position)))

  around = "[[-1.0000001,10],[30,10],[190,10],[190,20],[30,20],[-1,20]]"
  band = "[[0,10],[360,10],[360,20],[0,20]]"
  slit_cap = "[[0,10],[90,10],[180,10],[180,90],[180,10],[270,10],[360,10]]"
  cases: List<(Text, Str)> = [
    ("[{wedge},[{speck}]]", "polygon 2: the outer ring"),
    ("[[{around},{speck}]]", "polygon 1: hole 1"),
    ("[[{around},[[1,11],[2.0000001,11],[1,12]],{speck}]]", "polygon 1: hole 2"),
    ("[[{band}],[{speck}]]", "polygon 2: the outer ring"),
    ("[[{band},{speck}]]", "polygon 1: hole 1"),  // Only the second try gets as far as this hole.
    ("[[{slit_cap},{speck}]]", "polygon 1: hole 1"),  // Only the first try does.
  ]
  for (coordinates, ring) in cases {
    [message] = fixed(geometry("MultiPolygon", coordinates)).refusals else panic("it's refused")
    blame = "feature 1: {ring} has no area, and rounding to millionths of a degree may be why"
    expect if moved >= 0 { message == blame } else { not message.contains("rounding") }
  }
}

test "in a polygon from 0 to 360, rounding is blamed for what it flattens, and not for a good ring" {
  blame = "has no area, and rounding to millionths of a degree may be why"
  cases: List<(Str, Text)> = [
    // Further west, this hole doubles back along the seam.
    ("[[0,66],[120,66],[240,66],[360,66]],[[0,70],[0.0000004,70],[0,71]]", "hole 1 {blame}"),
    ("[[0,10],[360,10],[360,10.0000004],[0,10.0000004]]", "the outer ring {blame}"),
    (
      "[[0,10],[359.9999999,10],[360,20],[0,20]],[[1,11],[4,12],[4,11],[1,13]]",
      "hole 1 crosses or overlaps itself: the edge [1,11] to [4,12] crosses the edge [4,11] to [1,13]",
    ),
  ]
  for (rings, reason) in cases {
    expect fixed(geometry("Polygon", "[{rings}]")).refusals == ["feature 1: polygon 1: {reason}"]
  }
}
