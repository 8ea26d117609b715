// Reads the program's own format: shapes for `split` and `explain`, and pieces for `join`. Unknown
// fields are refused, so that a misspelled "holes" isn't lost.
import json { Node }
import ./geojson_input
import ./grid {
  Direction, Latitude, Longitude, Pole, Polygon, Position, Vertex, full_turn, half_turn,
  quarter_turn,
}
import ./pieces { Piece }
import ./plane { Denominator, Fraction, Numerator, Point }
import ./shapes { NumberedPiece, PiecedShape, Shape }

fn longitude(node: Node) -> Longitude { node.int(-half_turn, half_turn) }
fn latitude(node: Node) -> Latitude { node.int(-quarter_turn, quarter_turn) }

fn direction(node: Node) -> Direction? {
  Direction.from_name(try node.opt_text()) else fail node.error(`must be "east" or "west"`)
}

fn pole(node: Node) -> Pole? {
  Pole.from_name(try node.opt_text()) else fail node.error(`must be "north" or "south"`)
}

fn vertex(node: Node) -> Vertex {
  if node.as_list()?.count() is not some(2 | 3) {
    fail node.error("must be [longitude,latitude] or [longitude,latitude,direction]")
  }

  position = Position { lon: longitude(node.item(0)), lat: latitude(node.item(1)) }
  Vertex { position, direction: direction(node.item(2)) }
}

fn ring(node: Node) -> List<Vertex> { node.items().map(vertex) }

fn polygon(node: Node) -> Polygon {
  node.deny_unknown_names(["outer", "holes", "pole"])
  Polygon {
    outer: ring(node.at("outer")),
    holes: node.at("holes").opt_list(f: ring) else [],
    pole: pole(node.at("pole")),
  }
}

fn shape(node: Node) -> Shape {
  node.deny_unknown_names(["name", "polygons"])
  Shape {
    name: node.at("name").opt_text(),
    polygons: node.at("polygons").list(min_items: 1, f: polygon),
  }
}

fn refuse_geojson(root: Node) {
  _ = geojson_input.kind_of(root) catch _ { return }
  fail root.error(`is GeoJSON, which this command doesn't read; try "dateline fix"`)
}

fn each_shape<T: Owned>(input: [u8], read_shape: fn(Node) -> T fails json.Error) -> List<T> {
  document = json.parse(input) catch e {
    // `fix` would accept a repeated name, as in a feature's properties.
    if e.cause is :duplicate_name { refuse_geojson(geojson_input.parse(input).root()) }
    fail e
  }

  root = document.root()
  refuse_geojson(root)

  // Left to the library, these would read "the input is needed" and "the input isn't allowed here".
  if not root.has_value() { fail root.error("must be an object") }
  if root.get("") is not none { fail root.error("can't have a field with no name") }

  document.deny_unknown_names(["shapes"])
  document.at("shapes").items().map(read_shape)
}

pub fn whole_shapes(input: [u8]) -> List<Shape> { each_shape(input, shape) }

fn parse_fraction(text: Str) -> Fraction? {
  (above, some(below)) = text.cut('/') else return none
  fraction = Fraction(try Numerator.of(try above.to_int()), try Denominator.of(try below.to_int()))
  if fraction.is_latitude() { fraction } else { none }
}

fn point(node: Node) -> Point {
  if node.as_list()?.count() != 2 { fail node.error("must be [longitude,latitude]") }
  lon = longitude(node.item(0))
  text = node.item(1).as_text() else return Point.at(Position { lon, lat: latitude(node.item(1)) })
  if lon.abs() != half_turn { fail node.error("may have a fraction only on the seam") }
  lat = parse_fraction(text) else fail node.item(1)
    .error("must be a latitude such as \"10/3\", with a denominator from 1 to {full_turn}")

  Point { lon, lat }
}

fn flat_ring(node: Node) -> List<Point> { node.items().map(point) }

fn numbered_piece(node: Node) -> NumberedPiece {
  node.deny_unknown_names(["polygon", "outer", "holes"])
  piece = Piece {
    outer: flat_ring(node.at("outer")),
    holes: node.at("holes").opt_list(f: flat_ring) else [],
  }

  NumberedPiece { polygon: node.at("polygon").opt_int() else 1, piece }
}

fn pieced_shape(node: Node) -> PiecedShape {
  node.deny_unknown_names(["name", "pieces", "area", "bbox", "explanation"])
  PiecedShape {
    name: node.at("name").opt_text(),
    pieces: node.at("pieces").list(min_items: 1, f: numbered_piece),
    area: node.at("area").opt_text(),
  }
}

pub fn pieced_shapes(input: [u8]) -> List<PiecedShape> { each_shape(input, pieced_shape) }
