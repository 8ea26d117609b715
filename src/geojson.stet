// Writes pieces as GeoJSON (RFC 7946), in degrees, for a map to draw directly.
import json
import ./bounds { Bounds }
import ./degrees { Angle }
import ./explaining
import ./geometries
import ./grid { Longitude, degree, half_turn }
import ./pieces { Piece }
import ./plane { Fraction, Point }
import ./rings { Edge }
import ./seam
import ./shapes { SplitShape }

fn closed_ring(points: [Point]) -> Text {
  json.raw_list((points + [points[0]]).map(point => degrees.position_text(point.lon, point.lat)))
}

fn polygon(piece: Piece) -> Text { json.raw_list(piece.rings().map(ring => closed_ring(ring))) }

pub fn bbox(box: Bounds) -> Text {
  sides: List<Int> = [box.arc.west, box.south, box.arc.east, box.north]
  json.raw_list(sides.map(degrees.whole_text))
}

fn feature(shape: SplitShape) -> Text {
  properties = json.object()
    .opt_text("name", shape.name)
    .text("area", shape.area())
    .texts("explanation", explaining.explain(shape))
  geometry = json.object()
    .text("type", "MultiPolygon")
    .raw_list("coordinates", shape.polygons.flat_map(split => split.pieces.map(polygon)))
  json.object()
    .text("type", "Feature")
    .raw("bbox", bbox(shape.bounds))
    .object("properties", properties)
    .object("geometry", geometry)
    .finish()
}

pub fn feature_collection(all: [SplitShape]) -> Text {
  json.object().text("type", "FeatureCollection").raw_list("features", all.map(feature)).finish()
    + "\n"
}

// Unlike a Point, it may have a fraction away from the seam.
data Waypoint { lon: Longitude, lat: Fraction }

fn Waypoint.at(point: Point) -> Waypoint { Waypoint { lon: point.lon, lat: point.lat } }

spec fn lies_between(waypoint: Waypoint, from: Point, to: Point) -> Bool {
  min(from.lon, to.lon) < waypoint.lon < max(from.lon, to.lon)
    and from.lat.is_whole()
    and to.lat.is_whole()
    and (waypoint.lat.numerator - from.lat.numerator * waypoint.lat.denominator)
        * (to.lon - from.lon)
      == (to.lat.numerator - from.lat.numerator) * (waypoint.lon - from.lon)
        * waypoint.lat.denominator
}

// Where a long edge passes a meridian, if it does.
fn passing(from: Point, to: Point, lon: Longitude) -> Waypoint? {
  claim if result is some(waypoint) { waypoint.lon == lon and lies_between(waypoint, from, to) }

  if not (min(from.lon, to.lon) < lon < max(from.lon, to.lon)) { return none }
  (some(start), some(end)) =
    (from.position(), to.position()) else panic("in GeoJSON, only a short edge can cross the seam")
  edge = Edge { from: start, to: end, span: to.lon - from.lon }
  Waypoint { lon, lat: seam.latitude_after(edge, (lon - from.lon).abs()) }
}

// The vertices that an edge gains, so that it can't be taken to go the other way round.
fn gained(from: Point, to: Point) -> List<Waypoint> {
  claim every waypoint in result { lies_between(waypoint, from, to) }

  var found = List<Waypoint>()
  if (to.lon - from.lon).abs() < half_turn { return found }
  first = if from.lon < to.lon { -60 * degree } else { 60 * degree }
  if passing(from, to, first) is some(waypoint) { found.push(waypoint) }
  if passing(from, to, -first) is some(waypoint) { found.push(waypoint) }
  found
}

fn closed_with_short_edges(ring: [Point]) -> List<Waypoint> {
  // So it doesn't need mending again.
  claim geometries.fits_flat_map(result.map(waypoint => Angle.of(waypoint.lon)), is_ring: true)

  var closed: List<Waypoint> = [Waypoint.at(ring[0])]
  for i, from in ring {
    invariant closed.size > 0 and closed[0].lon == ring[0].lon
    invariant closed[closed.size - 1].lon == ring[i % ring.size].lon
    invariant every j in 1..closed.size { (closed[j].lon - closed[j - 1].lon).abs() < 180_000_000 }

    to = ring[(i + 1) % ring.size]
    closed.append(gained(from, to))
    closed.push(Waypoint.at(to))
  }

  closed
}

fn mended_polygon(piece: Piece) -> Text {
  json.raw_list(piece.rings().map(ring => {
    json.raw_list(
      closed_with_short_edges(ring).map(each => degrees.position_text(each.lon, each.lat))
    )
  }))
}

// The coordinates of the MultiPolygon that stands for a shape which was read from GeoJSON.
pub fn mended_coordinates(shape: SplitShape) -> Text {
  json.raw_list(shape.polygons.flat_map(split => split.pieces.map(mended_polygon)))
}
