// A shape is one or more polygons that share a name and a bounding box.
import json
import ./bounds { Bounds }
import ./grid { Polygon }
import ./joining
import ./pieces { Piece }
import ./regions
import ./splitting { Split }

pub data Shape { name: Text?, polygons: List<Polygon> } where not polygons.is_empty()
pub data SplitShape { name: Text?, polygons: List<Split>, bounds: Bounds }

// Only pieces with the same polygon number are joined, so neighbors across the seam stay apart.
pub data NumberedPiece { polygon: Int, piece: Piece }
pub data PiecedShape { name: Text?, pieces: List<NumberedPiece>, area: Text? }

// Says which polygon is at fault, and why.
pub data Refused { message: Text }

pub fn Refused.of_polygon(index: Int, reason: Str) -> Refused {
  Refused { message: "polygon {index + 1}: {reason}" }
}

spec fn holds_all(box: Bounds, polygons: [Split]) -> Bool {
  every polygon in polygons {
    every piece in polygon.pieces { box.holds(piece) }
  }
}

pub fn Shape.split(self) -> SplitShape {
  claim if any polygon in @polygons { regions.has_ambiguous_edge(polygon) } { fails }

  // No polygon is left out, and the box is the tightest one around them all.
  claim if succeeds {
    result.polygons.size == @polygons.size
      and every i, polygon in @polygons { result.polygons[i] == splitting.split(polygon) }
  }

  claim if succeeds { holds_all(result.bounds, result.polygons) }
  claim if succeeds {
    every other: Bounds {
      if holds_all(other, result.polygons) { result.bounds.is_as_tight_as(other) }
    }
  }

  var polygons = List<Split>()
  for index, polygon in @polygons {
    polygons.push(splitting.split(polygon) catch refusal {
      fail Refused.of_polygon(index, refusal.message(:shapes))
    })
  }

  bounds = Bounds.around(polygons.flat_map(polygon => polygon.pieces))
  SplitShape { name: @name, polygons, bounds }
}

// The exact area, in square millionths of a degree.
pub fn SplitShape.area(self) -> Text {
  halved(@polygons.sum(polygon => polygon.region.doubled_area()))
}

fn halved(doubled: i128) -> Text {
  if doubled % 2 == 0 { "{doubled / 2}" } else { "{doubled / 2}.5" }
}

pub fn PiecedShape.join(self) -> Shape {
  require not @pieces.is_empty()

  var polygons = List<Polygon>()
  for number, group in @pieces.group_by(numbered => numbered.polygon) {
    parts = group.map(numbered => numbered.piece)
    polygons.append(joining.join(parts) catch refusal {
      fail Refused { message: "polygon {number}: {refusal}" }
    })
  }

  // Without this, losing a piece whose cuts are whole numbers would go unnoticed.
  if @area is some(stated) {
    area = halved(joining.doubled_area(polygons))
    if stated != area {
      fail Refused {
        message: "the pieces have an area of {area}, and not the stated {json.quote(stated)}; "
          + `if they were changed on purpose, leave out "area"`,
      }
    }
  }

  Shape { name: @name, polygons }
}

// What a message calls the shape at this index of the input.
pub fn label(index: Int, name: Text?) -> Text {
  if name is some(given) { "shape {index + 1} ({json.quote(given)})" } else { "shape {index + 1}" }
}
