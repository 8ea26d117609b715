// Compares each polygon that's grown, and each edit that's tried on it, with the model.
import ./comparing { checked_split, try_split }
import ./grid { Pole, Polygon, Position, Vertex, degree, half_turn, quarter_turn }
import ./growing { Canvas, Grower, on_map }
import ./joining { join }
import ./model
import ./pieces { Piece }

// Passes `judge` each polygon that's tried, with its pieces unless it's refused.
fn grow_and_split<E>(seed: u64, canvas: Canvas, judge: fn(Polygon, List<Piece>?) fails E) {
  var grower = Grower(seed, canvas)
  _ = grower.grow(Polygon { outer: [] }, 75, :ordinary, candidate => {
    outcome = checked_split(candidate)
    judge(candidate, outcome)
    outcome is not none
  })
}

fn positions(ring: [Vertex]) -> List<(Int, Int)> {
  ring.map(vertex => (Int(vertex.position.lon), Int(vertex.position.lat))).sorted()
}

test "on the full grid, just the valid polygons are split, and each joins to its own vertices" (
  seed: u64,
) {
  grow_and_split(seed, Canvas {}, (polygon, outcome) => {
    if outcome is some(found) {
      joined = join(found)
      expect joined.size == 1
      expect positions(joined[0].outer + joined[0].holes.flat_map(hole => hole))
        == positions(polygon.outer + polygon.holes.flat_map(hole => hole))
      expect joined[0].holes.size == polygon.holes.size
    }
  })
}

fn moved_east(ring: [Vertex], distance: Int) -> List<Vertex> {
  ring.map(vertex => {
    Vertex {
      ..vertex,
      position: Position { ..vertex.position, lon: on_map(vertex.position.lon + distance) },
    }
  })
}

// Here rings often touch each other, the seam and the poles.
test "on a coarse grid, just the valid polygons are split, wherever the seam is" (seed: u64) {
  grow_and_split(seed, Canvas { step: each(15, 30, 45) * degree }, (polygon, outcome) => {
    clear_of_seam = Polygon {
      ..polygon,
      outer: moved_east(polygon.outer, 7),
      holes: polygon.holes.map(hole => moved_east(hole, 7)),
    }

    if try_split(clear_of_seam) is some(moved) {
      expect outcome is some(found) and pieces.doubled_area(found) == pieces.doubled_area(moved)
    }
  })
}

// Here nearly every cut is a fraction, and a piece may be far less than a grid square.
test "shapes a few millionths wide at the seam are split as the model says" (seed: u64) {
  home = Position { lon: half_turn, lat: each(0, quarter_turn, 5 - quarter_turn) }
  grow_and_split(seed, Canvas { home, reach: each(4, 12) }, (_, _) => {})
}

test "the bands, slit caps and masks that flat maps write are judged as the model says" (
  seed: u64,
) {
  var grower = Grower.on_each_grid(seed)
  for _ in 0..20 {
    outer = grower.flat_map_ring()
    for pole in [none, Pole.north, Pole.south] { _ = checked_split(Polygon { outer, pole }) }
  }
}

test "masks and slit caps with holes that go round are split and joined as the model says" (
  seed: u64,
) {
  var grower = Grower.on_each_grid(seed)
  var polygon = Polygon { outer: grower.flat_map_ring() }
  while model.held_poles(polygon.outer, model.meridians([polygon])).is_empty() {
    polygon.outer = grower.flat_map_ring()
  }

  _ = grower.grow(polygon, 40, :piercing, candidate => checked_split(candidate) is not none)
}

test "any ring that a flat map writes is judged as the model says, with a hole that goes round" (
  seed: u64,
) {
  var grower = Grower.on_each_grid(seed)
  for _ in 0..40 {
    outer = grower.flat_map_ring()
    _ = checked_split(grower.pierced(Polygon { outer }))
  }
}
