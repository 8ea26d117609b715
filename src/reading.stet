// Reads the JSON input. Unknown fields are refused, so that a misspelled "holes" isn't lost.
import json { Node }
import ./grid {
  Direction, Latitude, Longitude, Pole, Polygon, Position, Vertex, half_turn, quarter_turn,
}
import ./shapes { Shape }

fn longitude(node: Node) -> Longitude { node.int(-half_turn, half_turn) }
fn latitude(node: Node) -> Latitude { node.int(-quarter_turn, quarter_turn) }

fn direction(node: Node) -> Direction? {
  Direction.from_name(try node.opt_text()) else fail node.error(`must be "east" or "west"`)
}

fn pole(node: Node) -> Pole? {
  Pole.from_name(try node.opt_text()) else fail node.error(`must be "north" or "south"`)
}

fn vertex(node: Node) -> Vertex {
  if node.as_list()?.count() is not some(2 | 3) {
    fail node.error("must be [longitude,latitude] or [longitude,latitude,direction]")
  }

  position = Position { lon: longitude(node.item(0)), lat: latitude(node.item(1)) }
  Vertex { position, direction: direction(node.item(2)) }
}

fn ring(node: Node) -> List<Vertex> { node.items().map(vertex) }

fn polygon(node: Node) -> Polygon {
  node.deny_unknown_names(["outer", "holes", "pole"])
  Polygon {
    outer: ring(node.at("outer")),
    holes: node.at("holes").opt_list(f: ring) else [],
    pole: pole(node.at("pole")),
  }
}

fn shape(node: Node) -> Shape {
  node.deny_unknown_names(["name", "polygons"])
  Shape {
    name: node.at("name").opt_text(),
    polygons: node.at("polygons").list(min_items: 1, f: polygon),
  }
}

pub fn whole_shapes(input: [u8]) -> List<Shape> {
  document = json.parse(input)
  document.deny_unknown_names(["shapes"])
  document.at("shapes").items().map(shape)
}
