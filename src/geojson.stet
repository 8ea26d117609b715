// Writes pieces as GeoJSON (RFC 7946), in degrees, for a map to draw directly.
import json
import ./degrees
import ./explaining
import ./pieces { Piece }
import ./plane { Point }
import ./shapes { SplitShape }

fn closed_ring(points: [Point]) -> Text {
  json.raw_list((points + [points[0]]).map(point => degrees.position_text(point.lon, point.lat)))
}

fn polygon(piece: Piece) -> Text { json.raw_list(piece.rings().map(ring => closed_ring(ring))) }

fn feature(shape: SplitShape) -> Text {
  box = shape.bounds
  sides: List<Int> = [box.arc.west, box.south, box.arc.east, box.north]
  properties = json.object()
    .opt_text("name", shape.name)
    .text("area", shape.area())
    .texts("explanation", explaining.explain(shape))
  geometry = json.object()
    .text("type", "MultiPolygon")
    .raw_list("coordinates", shape.polygons.flat_map(split => split.pieces.map(polygon)))
  json.object()
    .text("type", "Feature")
    .raw_list("bbox", sides.map(degrees.whole_text))
    .object("properties", properties)
    .object("geometry", geometry)
    .finish()
}

pub fn feature_collection(all: [SplitShape]) -> Text {
  json.object().text("type", "FeatureCollection").raw_list("features", all.map(feature)).finish()
    + "\n"
}
