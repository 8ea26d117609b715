// Mends the geometries of a GeoJSON document that need it, and may give its other polygons boxes.
// Everything else is kept as it is.
import json { Node }
import ./bounds { Bounds }
import ./geojson_input { kind_of, member }
import ./geojson_output
import ./mending
import ./output { Output }
import ./shapes { Refused }
import ./verbatim { Object, compact }

type Fixer { adds_boxes: Bool, refusals: List<Text> = [], has_mended: Bool = false }

// A geometry as it's to be printed, and the box that it gets.
data Boxed { geometry: Object, bounds: Bounds }

// Returns none if the geometry is refused.
fn Fixer.mend(edit self, geometry: Node, number: Int) -> Boxed? {
  mended = mending.mend(geojson_input.polygons(geometry)) catch Refused(refused) {
    @refusals.push("feature {number}: {refused.message}")
    return none
  }

  @has_mended = true
  var object = Object.of(geometry)
  object.set("type", `"MultiPolygon"`)
  object.set("coordinates", geojson_output.coordinates(mended.pieces))
  Boxed { geometry: object, bounds: mended.bounds }
}

// Returns none if the geometry is to be kept, with any boxes that it has.
fn Fixer.boxed(edit self, geometry: Node, number: Int) -> Boxed? {
  if geojson_input.needs_mending(geometry) { return @mend(geometry, number) }
  if not @adds_boxes { return none }
  box = try geojson_input.box(geometry)
  Boxed { geometry: Object.of(geometry), bounds: box }
}

fn Fixer.lone_geometry(edit self, geometry: Node) -> Text {
  var boxed = @boxed(geometry, 1) else return compact(geometry)
  boxed.geometry.set("bbox", geojson_output.bbox(boxed.bounds))
  boxed.geometry.json()
}

fn Fixer.feature(edit self, feature: Node, number: Int) -> Text {
  if kind_of(feature) is not :feature { fail feature.error("must be a Feature") }
  geometry = member(feature, "geometry")
  if geometry.value() is :null { return compact(feature) }
  var boxed = @boxed(geometry, number) else return compact(feature)

  var object = Object.of(feature)
  boxed.geometry.remove("bbox")
  object.set("geometry", boxed.geometry.json())
  object.set("bbox", geojson_output.bbox(boxed.bounds))
  object.json()
}

fn Fixer.collection(edit self, collection: Node) -> Text {
  var features = List<Text>()
  for feature in member(collection, "features").items() {
    features.push(@feature(feature, features.size + 1))
  }

  var object = Object.of(collection)
  object.set("features", "[{features.join(",")}]")
  if @has_mended { object.remove("bbox") }
  object.json()
}

pub fn fix(root: Node, adds_boxes: Bool) -> Output {
  var fixer = Fixer { adds_boxes }
  text = match kind_of(root) {
    :feature_collection => fixer.collection(root)
    :feature => fixer.feature(root, 1)
    else => fixer.lone_geometry(root)
  }

  Output { text: text + "\n", refusals: fixer.refusals }
}
