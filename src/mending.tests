// Compares what's mended with the model. Each rule's examples are beside its own module.
import ./cells { Cell }
import ./degrees { Place }
import ./grid { degree, half_turn }
import ./growing { Grower }
import ./model
import ./sketch { as_written, world_box, written }
import ./small_worlds

pub fn mended(given: WrittenPolygon) -> List<Piece> { mend([given]).pieces }

pub fn pieces_of(text: Str) -> List<Piece> { mended(written(text)) }

pub fn area_of(text: Str) -> i128? { pieces.doubled_area(pieces_of(text)) }

fn quadrilaterals_alone_or_as_holes() -> List<WrittenPolygon> {
  small_worlds.bare_quadrilaterals(around: each(none, world_box)).map(as_written)
}

fn ground_of(found: [Piece], slices: [Int]) -> List<Cell> {
  cells.merged(found.map(each => model.drawn_ground(each, slices) else panic("a piece is tangled")))
}

// Compares a polygon's pieces with the model, and returns false if it's refused.
fn is_mended(given: WrittenPolygon) -> Bool {
  slices = model.meridians([model.wrapped(given)])
  ground = model.mended_ground(given, slices)
  found = mended(given) catch _ {
    // As for `split`, three edges may cross at one point and leave the inside clear.
    if ground is not none and not model.has_crossing(model.wrapped(given)) {
      panic("this was refused: {given}")
    }

    return false
  }

  drawn = ground_of(found, slices)
  if drawn != ground { panic("this was given other ground: {given}") }
  if found.size != cells.count_parts(drawn, wraps: false) {
    panic("this has a border between its pieces, away from the seam: {given}")
  }

  true
}

test "every quadrilateral with a bare edge is mended as the model says, alone or as a hole" {
  all = quadrilaterals_alone_or_as_holes()
  expect 0 < all.count(is_mended) < all.size
}

test "every quadrilateral with a 360° edge that isn't bare is mended as the model says" {
  edge = written(each("-60 10, 300 10", "300 30, -60 10", "-60 90, 300 90", "300 90, -60 10")).outer
  places = [-300, -180, -60, 60, 180, 300].flat_map(lon => {
    [-90, 10, 30, 90].map(lat => Place { lon: lon * degree, lat: lat * degree })
  })

  all = small_worlds.all_rings(places, 2)
    .map(rest => WrittenPolygon { outer: [edge[1]] + rest + [edge[0]] })
  expect 0 < all.count(is_mended) < all.size
}

test "every quadrilateral from 0 to 360 is mended as the model says, alone or as a hole" {
  all = quadrilaterals_alone_or_as_holes()
  expect 0 < all.count(each => is_mended(model.moved(each, half_turn))) < all.size
}

test "what's mended from -180 to 180 is mended from 0 to 360 too, as the model says" (seed: u64) {
  var grower = Grower.on_each_grid(seed)
  grower.grow_flat_maps(rings: 8, edits: 7, candidate => {
    is_mended_from_zero = is_mended(model.moved(as_written(candidate), half_turn))
    if not is_mended(as_written(candidate)) { return false }
    lons = candidate.outer.map(vertex => vertex.position.lon)
    expect is_mended_from_zero or not (lons.has(-half_turn) and lons.has(half_turn))
    true
  })
}

test "the rings of a map with another middle are mended as the model says" (seed: u64) {
  var grower = Grower.on_each_grid(seed)
  for _ in 0..10 {
    ring = as_written(Polygon { outer: grower.flat_map_ring() }).outer
    for middle in [-180 * degree, 1, 150 * degree, 180 * degree] {
      _ = is_mended(WrittenPolygon {
        outer: ring.map(place => Place { ..place, lon: place.lon + middle }),
      })
    }
  }
}

test "the rings that flat maps write are mended as the model says, with any holes" (seed: u64) {
  var grower = Grower.on_each_grid(seed)
  for _ in 0..8 {
    start = Polygon { outer: grower.flat_map_ring() }
    if not is_mended(as_written(start)) { continue }
    _ = grower.grow(start, 8, :piercing, candidate => is_mended(as_written(candidate)))
  }
}

// Returns false unless a polygon is mended both where it's written and half a turn further east.
// This asks the model only what pieces cover, and not how a ring should be read.
fn is_mended_alike(west: WrittenPolygon) -> Bool {
  east = model.moved(west, half_turn)
  (west_pieces, east_pieces) = ((mended(west), mended(east))) catch _ { return false }
  west_slices = model.opposite_slices(model.meridians([model.wrapped(east)]) + [0])
  moved_back = model.opposite_ground(ground_of(west_pieces, west_slices))
  if ground_of(east_pieces, model.opposite_slices(west_slices)) != moved_back {
    panic("this has other ground further west: {east}")
  }

  true
}

test "every quadrilateral has the same ground from 0 to 360 as from -180 to 180, alone or as a hole" {
  all = quadrilaterals_alone_or_as_holes()
  expect all.count(is_mended_alike) > 0
}

test "a polygon that's grown has the same ground from 0 to 360 as from -180 to 180" (seed: u64) {
  var grower = Grower.on_each_grid(seed, coarse_degrees: 30)
  grower.grow_flat_maps(rings: 8, edits: 7, candidate => is_mended_alike(as_written(candidate)))
}
