// Writes pieces as GeoJSON (RFC 7946), in degrees, for a map to draw directly.
import json
import ./bounds { Bounds }
import ./degrees { Angle }
import ./explaining
import ./geojson_input
import ./grid { Longitude, Position, degree, half_turn }
import ./pieces { Piece }
import ./plane { Fraction, Point }
import ./shapes { SplitShape }

// Unlike a Point, it may have a fraction away from the seam.
data Waypoint { lon: Longitude, lat: Fraction }

fn Waypoint.at(point: Point) -> Waypoint { Waypoint { lon: point.lon, lat: point.lat } }

spec fn lies_between(waypoint: Waypoint, from: Point, to: Point) -> Bool {
  (start, at, end) = (from.lat, waypoint.lat, to.lat)
  rise_to_waypoint = at.numerator * start.denominator - start.numerator * at.denominator
  rise_to_end = end.numerator * start.denominator - start.numerator * end.denominator
  min(from.lon, to.lon) < waypoint.lon < max(from.lon, to.lon)
    and rise_to_waypoint * (to.lon - from.lon) * end.denominator
      == rise_to_end * (waypoint.lon - from.lon) * at.denominator
}

// The latitude at which the line from a vertex to a point passes a meridian.
fn latitude_at(start: Position, end: Point, lon: Longitude) -> Fraction {
  require start.lon != end.lon
  claim (result.numerator - start.lat * result.denominator) * (end.lon - start.lon)
      * end.lat.denominator
    == (end.lat.numerator - start.lat * end.lat.denominator) * (lon - start.lon)
      * result.denominator

  // In lowest terms, this is the slope of a whole edge even if `end` is a cut, so it fits.
  slope = Fraction.of_ratio(
    end.lat.numerator - start.lat * end.lat.denominator,
    (end.lon - start.lon) * end.lat.denominator,
  )
  Fraction(start.lat * slope.denominator + slope.numerator * (lon - start.lon), slope.denominator)
}

// Where a long edge passes a meridian, if it does.
fn passing(from: Point, to: Point, lon: Longitude) -> Waypoint? {
  claim if result is some(waypoint) { waypoint.lon == lon and lies_between(waypoint, from, to) }

  if not (min(from.lon, to.lon) < lon < max(from.lon, to.lon)) { return none }
  if from.position() is some(start) { return Waypoint { lon, lat: latitude_at(start, to, lon) } }
  end = to.position() else panic("an edge is cut at most once")
  Waypoint { lon, lat: latitude_at(end, from, lon) }
}

// The vertices that an edge gains, so that it can't be taken to go the other way round.
fn gained(from: Point, to: Point) -> List<Waypoint> {
  claim every waypoint in result { lies_between(waypoint, from, to) }

  var found = List<Waypoint>()
  if (to.lon - from.lon).abs() < half_turn { return found }
  first = if from.lon < to.lon { -60 * degree } else { 60 * degree }
  if passing(from, to, first) is some(waypoint) { found.push(waypoint) }
  if passing(from, to, -first) is some(waypoint) { found.push(waypoint) }
  found
}

fn closed_with_short_edges(ring: [Point]) -> List<Waypoint> {
  // So it doesn't need mending again.
  claim geojson_input.fits_flat_map(result.map(waypoint => Angle.of(waypoint.lon)), is_ring: true)

  var closed: List<Waypoint> = [Waypoint.at(ring[0])]
  for i, from in ring {
    invariant closed.size > 0 and closed[0].lon == ring[0].lon
    invariant closed[closed.size - 1].lon == ring[i % ring.size].lon
    invariant every j in 1..closed.size { (closed[j].lon - closed[j - 1].lon).abs() < 180_000_000 }

    to = ring[(i + 1) % ring.size]
    closed.append(gained(from, to))
    closed.push(Waypoint.at(to))
  }

  closed
}

fn polygon(piece: Piece) -> Text {
  json.raw_list(piece.rings().map(ring => {
    json.raw_list(
      closed_with_short_edges(ring).map(each => degrees.position_text(each.lon, each.lat))
    )
  }))
}

// The coordinates of the MultiPolygon that stands for these pieces.
pub fn coordinates(all: [Piece]) -> Text { json.raw_list(all.map(polygon)) }

pub fn bbox(box: Bounds) -> Text {
  sides: List<Int> = [box.arc.west, box.south, box.arc.east, box.north]
  json.raw_list(sides.map(degrees.whole_text))
}

fn feature(shape: SplitShape) -> Text {
  properties = json.object()
    .opt_text("name", shape.name)
    .text("area", shape.area())
    .texts("explanation", explaining.explain(shape))
  geometry = json.object()
    .text("type", "MultiPolygon")
    .raw_list("coordinates", shape.polygons.flat_map(split => split.pieces.map(polygon)))
  json.object()
    .text("type", "Feature")
    .raw("bbox", bbox(shape.bounds))
    .object("properties", properties)
    .object("geometry", geometry)
    .finish()
}

pub fn feature_collection(all: [SplitShape]) -> Text {
  json.object().text("type", "FeatureCollection").raw_list("features", all.map(feature)).finish()
    + "\n"
}
