// Gives join pieces that split would never print, as another tool or a hand might leave them.
import random { Rng }
import ./cells { seam, world_width }
import ./comparing { try_split }
import ./grid { Polygon, Position, Vertex, degree }
import ./growing { Grower }
import ./joining { join }
import ./model
import ./pieces { Piece }
import ./plane { Point }

fn vertex(lon: Int, lat: Int) -> Vertex {
  Vertex { position: Position { lon: (lon + seam).floor_mod(world_width) - seam, lat } }
}

// A strip with straight sides, which may wind several times round the world. Holes touch it at some
// of the vertices along those sides.
fn winding_strip(edit rng: Rng) -> Polygon {
  (run, rise) = (rng.between(60, 170) * degree, [-4, -1, 1, 3][rng.below(4)] * degree)
  start = rng.between(-seam, seam)
  var south = List<Vertex>(), north = List<Vertex>(), holes = List<List<Vertex>>()
  for step in 0..rng.between(3, 10) {
    (lon, lat) = (start + step * run, step * rise)
    south.push(vertex(lon, lat))
    north.push(vertex(lon, lat + degree))
    for (touch, inward) in [(lat, 1000), (lat + degree, -1000)] {
      if step > 0 and rng.chance(0.7) {
        holes.push([
          vertex(lon, touch),
          vertex(lon - 1, touch + inward),
          vertex(lon - 9, touch + inward),
        ])
      }
    }
  }

  Polygon { outer: south + north.reversed(), holes }
}

// Drops vertices from the outer rings' straight edges, which leaves their ground as it was.
fn straightened(all: [Piece], may_drop: fn(Point) -> Bool) -> List<Piece> {
  all.map(piece => {
    var outer = List<Point>()
    for i, point in piece.outer {
      (before, after) =
        (piece.outer[(i - 1).floor_mod(piece.outer.size)], piece.outer[(i + 1) % piece.outer.size])
      if plane.side(before, point, after) != 0 or not may_drop(point) { outer.push(point) }
    }

    Piece { ..piece, outer }
  })
}

// Returns false if the pieces are refused. Otherwise the joined polygons have just their ground.
fn is_joined(all: [Piece]) -> Bool {
  joined = join(all) catch _ { return false }
  lons = all.flat_map(piece => piece.rings().flat_map(ring => ring.map(point => Int(point.lon))))
  slices = Set.of(lons + [-seam, seam]).keys().sorted()
  given = all.map(piece => model.drawn_ground(piece, slices) else panic("this is tangled: {piece}"))
  back = joined.map(each => model.ground(each, slices) else panic("this has no ground: {each}"))
  expect cells.merged(back) == cells.merged(given)
  true
}

test "pieces join alike whether or not an edge has a vertex where a hole touches it" (seed: u64) {
  var rng = random.new(seed)
  for _ in 0..10 {
    found = try_split(winding_strip(edit rng)) else panic("a strip is valid")
    touches = found.flat_map(piece => piece.holes.flat_map(hole => hole))
    expect join(straightened(found, point => touches.has(point))) == join(found)
    _ = is_joined(straightened(found, _ => true))
  }
}

// Loses a piece or a vertex, moves a vertex onto the seam, or adds a piece of another polygon.
fn damaged(edit rng: Rng, take all: List<Piece>, others: [Piece]) -> List<Piece> {
  index = rng.below(all.size)
  at = rng.below(all[index].outer.size)
  match rng.below(4) {
    0 if all.size > 1 => _ = all.remove(index)
    1 => _ = all[index].outer.remove(at)
    2 => {
      on_seam = (all + others).flat_map(piece => piece.outer).filter(point => point.is_on_seam())
      if rng.choice(on_seam) is some(other) {
        all[index].outer[at] = Point {
          lon: if rng.chance(0.5) { seam } else { -seam },
          lat: other.lat,
        }
      }
    }
    else => all.push(others[rng.below(others.size)])
  }

  all
}

test "join gives back the ground of damaged pieces, or refuses them" (seed: u64) {
  var grower = Grower.on_each_grid(seed, coarse_degrees: 30), rng = random.new(grower.rng.next())
  start = Polygon { outer: if rng.chance(0.5) { [] } else { grower.flat_map_ring() } }
  strip = try_split(winding_strip(edit rng)) else panic("a strip is valid")
  _ = grower.grow(start, 30, :ordinary, candidate => {
    found = try_split(candidate) else return false
    _ = is_joined(straightened(found, _ => true))
    _ = is_joined(damaged(edit rng, found, strip))
    _ = is_joined(damaged(edit rng, straightened(strip, _ => true), found))
    true
  })
}
