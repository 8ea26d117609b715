// Mends the geometries of a GeoJSON document that need it, and keeps everything else as it is.
import json { Node }
import ./geojson
import ./geometries { kind_of, member }
import ./mending
import ./shapes { Refused, SplitShape }
import ./verbatim { Object, compact }

// What a command prints, and a message for each geometry that it refused but carried on past.
pub data Output { text: Text, refusals: List<Text> = [] }

type Fixer { refusals: List<Text> = [], has_mended: Bool = false }

// Returns none if the geometry is to be kept, because it needs no mending or is refused.
fn Fixer.mend(edit self, geometry: Node, number: Int) -> SplitShape? {
  if not geometries.needs_mending(geometry) { return none }
  shape = mending.split(geometries.polygons(geometry)) catch Refused(refused) {
    @refusals.push("feature {number}: {refused.message}")
    return none
  }

  @has_mended = true
  shape
}

fn with_pieces(geometry: Node, shape: SplitShape) -> Object {
  var object = Object.of(geometry)
  object.set("type", `"MultiPolygon"`)
  object.set("coordinates", geojson.mended_coordinates(shape))
  object
}

fn Fixer.lone_geometry(edit self, geometry: Node) -> Text {
  shape = @mend(geometry, 1) else return compact(geometry)
  var object = with_pieces(geometry, shape)
  object.set("bbox", geojson.bbox(shape.bounds))
  object.json()
}

fn Fixer.feature(edit self, feature: Node, number: Int) -> Text {
  if kind_of(feature) is not :feature { fail feature.error("must be a Feature") }
  geometry = member(feature, "geometry")
  if geometry.value() is :null { return compact(feature) }
  shape = @mend(geometry, number) else return compact(feature)

  var mended = with_pieces(geometry, shape), object = Object.of(feature)
  mended.remove("bbox")
  object.set("geometry", mended.json())
  object.set("bbox", geojson.bbox(shape.bounds))
  object.json()
}

fn Fixer.collection(edit self, collection: Node) -> Text {
  var features = List<Text>()
  for feature in member(collection, "features").items() {
    features.push(@feature(feature, features.size + 1))
  }

  var object = Object.of(collection)
  object.set("features", "[{features.join(",")}]")
  if @has_mended { object.remove("bbox") }
  object.json()
}

pub fn fix(root: Node) -> Output {
  var fixer = Fixer {}
  text = match kind_of(root) {
    :feature_collection => fixer.collection(root)
    :feature => fixer.feature(root, 1)
    else => fixer.lone_geometry(root)
  }

  Output { text: text + "\n", refusals: fixer.refusals }
}
