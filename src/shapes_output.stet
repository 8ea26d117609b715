// Writes the program's own format, for `split` and `join`, with a line for each piece or polygon.
import json
import ./bounds { Bounds }
import ./explaining
import ./grid { Polygon, Vertex }
import ./pieces { Piece }
import ./plane { Point }
import ./shapes { Shape, SplitShape }

// Puts each item, which is already JSON, on a line of its own.
fn indented(items: [Text], depth: Int) -> Text {
  if items.is_empty() { return "" }
  margin = "  ".repeat(depth)
  "\n  {margin}" + items.join(",\n  {margin}") + "\n{margin}"
}

fn document(all: [Text]) -> Text { "\{\"shapes\": [{indented(all, 0)}]}\n" }

fn shape_object(name: Text?, members: [Text]) -> Text {
  named: List<Text> = if name is some(given) { ["\"name\": {json.quote(given)}"] } else { [] }
  "\{{indented(named + members, 1)}}"
}

fn list_member(name: Str, items: [Text]) -> Text { "\"{name}\": [{indented(items, 2)}]" }

fn flat_ring(points: [Point]) -> Text { json.raw_list(points.map(point => point.text())) }

fn piece_object(polygon_number: Int, piece: Piece) -> Text {
  json.object()
    .int("polygon", polygon_number)
    .raw("outer", flat_ring(piece.outer))
    .raw_list("holes", piece.holes.map(hole => flat_ring(hole)))
    .finish()
}

fn bounds_object(box: Bounds) -> Text {
  json.object()
    .int("west", box.arc.west)
    .int("south", box.south)
    .int("east", box.arc.east)
    .int("north", box.north)
    .finish()
}

fn split_shape(shape: SplitShape) -> Text {
  var all = List<Text>()
  for index, polygon in shape.polygons {
    for piece in polygon.pieces { all.push(piece_object(index + 1, piece)) }
  }

  shape_object(shape.name, [
    list_member("pieces", all),
    "\"bbox\": {bounds_object(shape.bounds)}",
    "\"area\": {json.quote(shape.area())}",
    list_member("explanation", explaining.explain(shape).map(sentence => json.quote(sentence))),
  ])
}

pub fn split_shapes(all: [SplitShape]) -> Text { document(all.map(split_shape)) }

fn vertex_array(vertex: Vertex) -> Text {
  direction = vertex.direction else return vertex.position.text()
  "[{vertex.position.lon},{vertex.position.lat},\"{direction.name}\"]"
}

fn ring(vertices: [Vertex]) -> Text { json.raw_list(vertices.map(vertex_array)) }

fn polygon_object(polygon: Polygon) -> Text {
  var object = json.object().raw("outer", ring(polygon.outer))
  if not polygon.holes.is_empty() {
    object = object.raw_list("holes", polygon.holes.map(hole => ring(hole)))
  }

  if polygon.pole is some(pole) { object = object.text("pole", pole.name) }
  object.finish()
}

pub fn whole_shapes(all: [Shape]) -> Text {
  document(all.map(shape => {
    shape_object(shape.name, [list_member("polygons", shape.polygons.map(polygon_object))])
  }))
}
