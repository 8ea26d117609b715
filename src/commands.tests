// Gives the commands drawn shapes of several polygons, and compares what they print with the model.
// The JSON is written and read here, and not by the program's own reader or writer.
import json { Node }
import random { Rng }
import ./cells
import ./comparing { try_split }
import ./grid { Direction, Pole, Polygon, Position, Vertex, degree }
import ./growing { Canvas, Grower }
import ./model
import ./output { Output }
import ./pieces { Piece }
import ./plane { Fraction, Point }
import ./printed_rings { check_ring, fine }

// Without its directions, an outer ring seldom goes round the world.
fn as_drawn(polygon: Polygon, may_circle: Bool) -> Polygon {
  if may_circle { return polygon }
  Polygon { ..polygon, outer: polygon.outer.map(vertex => Vertex { position: vertex.position }) }
}

// Mostly an island, so that a shape's polygons leave gaps between them. Homes are on a coarse grid,
// so that gaps are sometimes equal.
fn drawn_polygon(edit rng: Rng) -> Polygon {
  home = Position { lon: rng.between(-4, 4) * 45 * degree, lat: rng.between(-3, 3) * 30 * degree }
  canvases = [
    Canvas { home, reach: 12 },
    Canvas { home, reach: 20 * degree },
    Canvas { home, reach: 20 * degree, step: 5 * degree },
  ]
  var grower = Grower(rng.next(), canvases[rng.below(3)])
  may_circle = rng.chance(0.1)
  grown = grower.grow(Polygon { outer: [] }, 30, :ordinary, candidate => {
    try_split(as_drawn(candidate, may_circle)) is not none
  })

  if grown.outer.is_empty() { drawn_polygon(edit rng) } else { as_drawn(grown, may_circle) }
}

fn drawn_shapes(seed: u64) -> List<Shape> {
  var rng = random.new(seed)
  List.filled_by(1 + rng.below(3), index => Shape {
    name: if rng.chance(0.5) { "Île \"{index}\"" } else { none },
    polygons: List.filled_by(1 + rng.below(5), _ => drawn_polygon(edit rng)),
  })
}

// Polygons as wide as the world, whose long edges often end at a fractional cut.
fn wide_shapes(seed: u64) -> List<Shape> {
  var grower = Grower.on_each_grid(seed), all = List<Shape>()
  for round in 0..6 {
    start = Polygon { outer: if round % 2 == 0 { [] } else { grower.flat_map_ring() } }
    _ = grower.grow(start, 15, :ordinary, candidate => {
      if try_split(candidate) is none { return false }
      all.push(Shape { name: none, polygons: [candidate] })
      true
    })
  }

  all
}

fn ring_json(ring: [Vertex]) -> Text {
  json.raw_list(ring.map(vertex => {
    way: Text = if vertex.direction is some(direction) { ",\"{direction.name}\"" } else { "" }
    "[{vertex.position.lon},{vertex.position.lat}{way}]"
  }))
}

fn input_for(all: [Shape]) -> Text {
  written = all.map(shape => {
    polygons = shape.polygons.map(polygon => {
      json.object()
        .raw("outer", ring_json(polygon.outer))
        .raw_list("holes", polygon.holes.map(hole => ring_json(hole)))
        .opt_text("pole", polygon.pole?.name)
        .finish()
    })

    json.object().opt_text("name", shape.name).raw_list("polygons", polygons).finish()
  })

  json.object().raw_list("shapes", written).finish()
}

fn read_point(node: Node) -> Point {
  lat = if node.item(1).as_text() is some(text) {
    parts = text.split('/').map(part => part.to_int() else panic("not a fraction: {text}"))
    Fraction(parts[0], parts[1])
  } else {
    Fraction.whole(node.item(1).int())
  }

  Point { lon: node.item(0).int(), lat }
}

fn read_piece(node: Node) -> Piece {
  Piece {
    outer: node.at("outer").items().map(read_point),
    holes: node.at("holes").items().map(hole => hole.items().map(read_point)),
  }
}

fn read_vertex(node: Node) -> Vertex {
  position = Position { lon: node.item(0).int(), lat: node.item(1).int() }
  Vertex { position, direction: Direction.from_name(node.item(2).as_text() else "") }
}

fn read_polygon(node: Node) -> Polygon {
  Polygon {
    outer: node.at("outer").items().map(read_vertex),
    holes: node.at("holes").opt_list(f: hole => hole.items().map(read_vertex)) else [],
    pole: Pole.from_name(node.at("pole").as_text() else ""),
  }
}

fn read_box(node: Node) -> List<Int> {
  ["west", "south", "east", "north"].list().map(side => node.at(side).int())
}

fn check_shape(shape: Shape, printed: Node, rejoined: Node) {
  expect printed.at("name").opt_text() == shape.name
  expect rejoined.at("name").opt_text() == shape.name

  slices = model.meridians(shape.polygons)
  numbered = printed.at("pieces").items().map(node => (node.at("polygon").int(), read_piece(node)))
  expect numbered.all(((number, _)) => 1 <= number <= shape.polygons.size)
  joined = rejoined.at("polygons").items().map(read_polygon)
  var all_ground = List<cells.Cell>(), joined_so_far = 0
  for index, polygon in shape.polygons {
    ground = model.ground(polygon, slices) else panic("only valid polygons are drawn")
    drawn = numbered
      .filter(((number, _)) => number == index + 1)
      .map(((_, piece)) => model.drawn_ground(piece, slices) else panic("a piece is tangled"))
    expect cells.merged(drawn) == ground

    parts = joined[joined_so_far..joined_so_far + cells.count_parts(ground, wraps: true)]
    expect cells.merged(parts.filter_map(part => model.ground(part, slices))) == ground
    joined_so_far += parts.size
    all_ground.append(ground)
  }

  expect joined_so_far == joined.size
  expect read_box(printed.at("bbox")) == model.box(all_ground)

  // Joined polygons name their poles, and have just been found to cover the shape's ground.
  doubled = joined.sum(polygon => model.doubled_area(polygon))
  expect printed.at("area").text() == "{doubled / 2}" + (if doubled % 2 == 1 { ".5" } else { "" })
}

test "split prints each shape's ground, box and area, and join prints that ground again" (
  seed: u64,
) {
  all = drawn_shapes(seed)
  output = split(input_for(all))
  (printed, rejoined) = (json.parse(output), json.parse(join(output)))
  expect printed.at("shapes").items().count() == all.size
  expect rejoined.at("shapes").items().count() == all.size
  for index, shape in all {
    check_shape(shape, printed.at("shapes").item(index), rejoined.at("shapes").item(index))
  }
}

fn check_feature(feature: Node, exact: Node) {
  expect feature.at("type").text() == "Feature"
  expect feature.at("bbox").items().map(fine)
    == read_box(exact.at("bbox")).map(side => side * 1_000_000)
  expect feature.at("properties").at("name").opt_text() == exact.at("name").opt_text()
  for member in ["area", "explanation"] {
    expect feature.at("properties").at(member).equals(exact.at(member))
  }

  expect feature.at("geometry").at("type").text() == "MultiPolygon"
  coordinates = feature.at("geometry").at("coordinates")
  pieces = exact.at("pieces").items().map(read_piece)
  expect coordinates.items().count() == pieces.size
  for index, piece in pieces {
    expect coordinates.item(index).items().count() == 1 + piece.holes.size
    for at, ring in [piece.outer] + piece.holes {
      check_ring(coordinates.item(index).item(at), ring)
    }
  }
}

test "GeoJSON has every ring of the exact form, closed, and to the nearest 12th place" (seed: u64) {
  input = input_for(drawn_shapes(seed) + wide_shapes(seed))
  (collection, exact) = (json.parse(split_to_geojson(input)), json.parse(split(input)))
  expect collection.at("features").items().count() == exact.at("shapes").items().count()
  for index in 0..exact.at("shapes").items().count() {
    check_feature(collection.at("features").item(index), exact.at("shapes").item(index))
  }
}

test "fix finds nothing to mend in what split --geojson prints" (seed: u64) {
  printed = split_to_geojson(input_for(drawn_shapes(seed) + wide_shapes(seed)))
  expect fix(printed, adds_boxes: false) == Output { text: printed }
}
