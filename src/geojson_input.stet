// Reads GeoJSON's geometries. Input that isn't GeoJSON fails with a json.Error, and a geometry that
// only can't be mended fails with Refused.
import decimal
import json { Node }
import ./bounds { Bounds, Patch }
import ./degrees { Angle, Place, Rounded }
import ./grid { half_turn, quarter_turn }
import ./shapes { Refused }
import ./written_rings { WrittenPolygon }

pub table Kind        | word: Str {
  feature_collection  | "FeatureCollection"
  feature             | "Feature"
  point               | "Point"
  multi_point         | "MultiPoint"
  line_string         | "LineString"
  multi_line_string   | "MultiLineString"
  polygon             | "Polygon"
  multi_polygon       | "MultiPolygon"
  geometry_collection | "GeometryCollection"
}

// What's only passed on may repeat a name, or nest to any depth.
pub fn parse(input: [u8]) -> json.Doc {
  json.parse_with(input, json.Options {
    max_depth: Int.max_value(),
    keep_deeper_raw: true,
    allow_duplicates: true,
  })
}

// A member that has to be read, and so can't be repeated.
pub fn member(object: Node, name: Str) -> Node {
  all = object.as_object() else fail object.error("must be an object")
  if all.list().count(each => each.name == name) > 1 { fail object.at(name).error("is repeated") }
  object.at(name)
}

pub fn kind_of(object: Node) -> Kind {
  word = member(object, "type").text()
  Kind.all.first_where(kind => kind.word == word)
    else fail object.at("type").error("must be one of GeoJSON's types")
}

fn number(node: Node) -> Str {
  :number(written) = node.value() else fail node.error("must be a number")
  written
}

// A position, as it's written.
data Numbers { lon: Str, lat: Str, has_height: Bool }

fn is_zero(written: Str) -> Bool {
  decimal.split(written) is some(parts) and parts.significant().0.is_empty()
}

fn numbers(position: Node) -> Numbers {
  var items = position.items()
  (some(lon), some(lat)) =
    (items.next(), items.next()) else fail position.error("must be [longitude,latitude]")
  has_height = items.map(height => is_zero(number(height))).has(false)
  Numbers { lon: number(lon), lat: number(lat), has_height }
}

// It's none if it's beyond ±360°.
fn longitude(position: Node) -> Angle? { degrees.read(numbers(position).lon) }

// Whether a flat map draws a path through these longitudes as it's meant.
pub fn fits_flat_map(lons: [Angle?], is_ring: Bool) -> Bool {
  claim result
    == ((every lon in lons { lon is some(at) and at.abs() <= 180_000_000 })
      and (every i in 1..lons.size { is_short(lons[i - 1], lons[i]) })
      and (if is_ring and lons.size > 0 { is_short(lons[lons.size - 1], lons[0]) } else { true }))

  for i, lon in lons {
    before = if i > 0 { lons[i - 1] } else if is_ring { lons[lons.size - 1] } else { lon }
    (some(from), some(to)) = (before, lon) else return false
    if to.abs() > half_turn or (to - from).abs() >= half_turn { return false }
  }

  true
}

spec fn is_short(from: Angle?, to: Angle?) -> Bool {
  from is some(a) and to is some(b) and -180_000_000 < b - a < 180_000_000
}

// It doesn't stop at the first, because the rest still have to be GeoJSON.
fn any_item(list: Node, is_so: fn(Node) -> Bool fails json.Error) -> Bool {
  list.items().map(is_so).has(true)
}

fn point_strays(point: Node) -> Bool { not fits_flat_map([longitude(point)], is_ring: false) }

fn line_strays(line: Node) -> Bool {
  not fits_flat_map(line.items().map(longitude), is_ring: false)
}

fn polygon_strays(rings: Node) -> Bool {
  any_item(rings, ring => not fits_flat_map(ring.items().map(longitude), is_ring: true))
}

pub fn needs_mending(geometry: Node) -> Bool fails json.Error {
  kind = kind_of(geometry)
  parts = member(geometry, if kind is :geometry_collection { "geometries" } else { "coordinates" })
  match kind {
    :point => parts.items().count() > 0 and point_strays(parts)
    :multi_point => any_item(parts, point_strays)
    :line_string => line_strays(parts)
    :multi_line_string => any_item(parts, line_strays)
    :polygon => polygon_strays(parts)
    :multi_polygon => any_item(parts, polygon_strays)
    :geometry_collection => any_item(parts, needs_mending)
    :feature | :feature_collection => fail geometry.error("must be a geometry")
  }
}

fn place(position: Node) -> Place {
  written = numbers(position)
  lon = degrees.round(written.lon) else fail refused_at(position, "a longitude is beyond ±360°")
  lat = latitude(written.lat) else fail refused_at(position, "a latitude is beyond ±90°")
  if written.has_height { fail refused_at(position, "a height isn't 0") }
  Place {
    lon: lon.nearest,
    lat: lat.nearest,
    was_moved_by_rounding: lon.has_moved() or lat.has_moved(),
  }
}

fn latitude(written: Str) -> Rounded? {
  rounded = try degrees.round(written)
  if rounded.nearest.abs() <= quarter_turn { rounded } else { none }
}

fn refused_at(position: Node, reason: Str) -> Refused {
  Refused { message: "{reason}, at {position.json()}" }
}

fn polygon(node: Node) -> WrittenPolygon {
  var rings = node.items().map(ring => ring.items().map(place))
  if rings.is_empty() { return WrittenPolygon { outer: [] } }
  outer = rings.remove(0)
  WrittenPolygon { outer, holes: rings }
}

// The polygons of a geometry that needs mending.
pub fn polygons(geometry: Node) -> List<WrittenPolygon> {
  match kind_of(geometry) {
    :polygon => [polygon(geometry.at("coordinates"))]
    :multi_polygon => geometry.at("coordinates").items().map(polygon)
    other => fail Refused {
      message: "the {other.word} has a longitude beyond ±180° or an edge of 180° or more, "
        + "but only a Polygon or a MultiPolygon can be mended",
    }
  }
}

// It's none if the latitude is beyond ±90°.
fn patch(position: Node) -> Patch? {
  written = numbers(position)
  (west, east) = degrees.read_outward(written.lon, half_turn) else panic("this needs mending")
  (south, north) = try degrees.read_outward(written.lat, quarter_turn)
  Patch { lons: (west, east), lats: (south, north) }
}

// The box of a Polygon or MultiPolygon that needs no mending. It's none for any other type, and if
// there are no positions or a latitude is beyond ±90°.
pub fn box(geometry: Node) -> Bounds? {
  all: List<Node> = match kind_of(geometry) {
    :polygon => [geometry.at("coordinates")]
    :multi_polygon => geometry.at("coordinates").items().list()
    else => return none
  }

  var covered = List<List<Patch>>()
  for rings in all {
    var patches = List<Patch>()
    for ring in rings.items() {
      for position in ring.items() { patches.push(try patch(position)) }
    }

    if not patches.is_empty() { covered.push(patches) }
  }

  if covered.is_empty() { none } else { Bounds.covering(covered) }
}
