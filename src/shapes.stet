// A shape is one or more polygons that share a name and a bounding box.
import json
import ./bounds { Bounds }
import ./grid { Polygon }
import ./splitting { Split }

pub data Shape { name: Text?, polygons: List<Polygon> } where not polygons.is_empty()
pub data SplitShape { name: Text?, polygons: List<Split>, bounds: Bounds }

// Says which polygon is at fault, and why.
pub data Refused { message: Text }

pub fn Shape.split(self) -> SplitShape {
  var polygons = List<Split>()
  for index, polygon in @polygons {
    polygons.push(splitting.split(polygon) catch refusal {
      fail Refused { message: "polygon {index + 1}: {refusal}" }
    })
  }

  bounds = Bounds.around(polygons.flat_map(polygon => polygon.pieces))
  SplitShape { name: @name, polygons, bounds }
}

// The exact area, in square millionths of a degree.
pub fn SplitShape.area(self) -> Text {
  halved(@polygons.sum(polygon => polygon.region.doubled_area()))
}

fn halved(doubled: i128) -> Text {
  if doubled % 2 == 0 { "{doubled / 2}" } else { "{doubled / 2}.5" }
}

// What a message calls the shape at this index of the input.
pub fn label(index: Int, name: Text?) -> Text {
  if name is some(given) { "shape {index + 1} ({json.quote(given)})" } else { "shape {index + 1}" }
}
