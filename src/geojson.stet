// Writes pieces as GeoJSON (RFC 7946), in degrees, for a map to draw directly.
import json
import ./explaining
import ./grid { degree }
import ./pieces { Piece }
import ./plane { Fraction, Point }
import ./shapes { SplitShape }

// A reader's 64-bit floats keep this many decimal places of any angle.
const places = 12
const scale = 1_000_000_000_000

fn degrees(angle: Fraction) -> Text {
  scaled = angle.numerator.mul_div(scale / degree, angle.denominator, :half_even)
    else panic("an angle is small")
  sign = if scaled < 0 { "-" } else { "" }
  "{sign}{scaled.abs() / scale}.{(scaled.abs() % scale).zero_pad(places)}".without_trailing_zeros()
}

fn whole_degrees(angle: Int) -> Text { degrees(Fraction.whole(angle)) }

fn closed_ring(points: [Point]) -> Text {
  json.raw_list(
    (points + [points[0]]).map(point => "[{whole_degrees(point.lon)},{degrees(point.lat)}]")
  )
}

fn polygon(piece: Piece) -> Text { json.raw_list(piece.rings().map(ring => closed_ring(ring))) }

fn feature(shape: SplitShape) -> Text {
  box = shape.bounds
  sides: List<Int> = [box.arc.west, box.south, box.arc.east, box.north]
  properties = json.object()
    .opt_text("name", shape.name)
    .text("area", shape.area())
    .texts("explanation", explaining.explain(shape))
  geometry = json.object()
    .text("type", "MultiPolygon")
    .raw_list("coordinates", shape.polygons.flat_map(split => split.pieces.map(polygon)))
  json.object()
    .text("type", "Feature")
    .raw_list("bbox", sides.map(whole_degrees))
    .object("properties", properties)
    .object("geometry", geometry)
    .finish()
}

pub fn feature_collection(all: [SplitShape]) -> Text {
  json.object().text("type", "FeatureCollection").raw_list("features", all.map(feature)).finish()
    + "\n"
}

test "only a fraction is rounded" {
  expect [-180_000_000, -1, 0, 10_500_000].map(whole_degrees) == ["-180", "-0.000001", "0", "10.5"]
  expect degrees(Fraction(-2, 3)) == "-0.000000666667"
  expect degrees(Fraction(-1, 360_000_000)) == "0"
}
