// Grows polygons by random edits, and compares each one's split and join with the model.
import random { Rng }
import ./comparing { checked_split, try_split }
import ./grid {
  Direction, Pole, Polygon, Position, Vertex, degree, full_turn, half_turn, quarter_turn,
}
import ./joining { join }
import ./pieces { Piece }

// Rings start within `reach` of `home`, and their coordinates go by `step`.
data Canvas { step: Int = 1, home: Position = Position { lon: 0, lat: 0 }, reach: Int = half_turn }

type Grower { rng: Rng, canvas: Canvas }

fn Grower.offset(edit self, limit: Int) -> Int {
  steps = limit / @canvas.step
  (@rng.below(2 * steps + 1) - steps) * @canvas.step
}

fn on_map(lon: Int) -> Int {
  if lon.abs() > half_turn { lon - lon.sign() * full_turn } else { lon }
}

fn Grower.vertex_near(edit self, center: Position, reach: Int) -> Vertex {
  lon = on_map(center.lon + @offset(reach))
  lat = center.lat + @offset(reach)
  if lat.abs() > quarter_turn { return @vertex_near(center, reach) }
  Vertex { position: Position { lon, lat }, direction: Direction.all.get(@rng.below(12)) }
}

fn Grower.ring(edit self, reach: Int) -> List<Vertex> {
  center = @vertex_near(@canvas.home, @canvas.reach).position
  List.filled_by(1 + @rng.below(4), _ => @vertex_near(center, reach))
}

fn Grower.add_vertex(edit self, edit ring: List<Vertex>) {
  at = @rng.below(ring.size)
  ring.insert(at, @vertex_near(ring[at].position, @canvas.reach / 2))
}

fn Grower.add_hole(edit self, edit polygon: Polygon, take hole: List<Vertex>) {
  polygon.holes.insert(@rng.below(polygon.holes.size + 1), hole)
}

// A ring that goes right round the world, near one parallel.
fn Grower.circle(edit self) -> List<Vertex> {
  center = @vertex_near(@canvas.home, @canvas.reach).position
  direction = Direction.all[@rng.below(2)]
  var vertices = List.filled_by(1 + @rng.below(3), _ => {
    lat = @vertex_near(center, @canvas.reach / 12).position.lat
    Vertex { position: Position { lon: @offset(half_turn), lat }, direction }
  })

  vertices.sort_by(vertex => if direction is :east {
    vertex.position.lon
  } else {
    -vertex.position.lon
  })

  vertices
}

fn Grower.edited(edit self, take polygon: Polygon) -> Polygon {
  is_first = polygon.outer.is_empty()
  match @rng.below(10) {
    0..=2 if is_first => polygon.outer = @circle()
    _ if is_first => polygon.outer = @ring(@canvas.reach)
    0..=1 => @add_vertex(edit polygon.outer)
    2..=3 if not polygon.holes.is_empty() => {
      hole = @rng.below(polygon.holes.size)
      @add_vertex(edit polygon.holes[hole])
    }
    4 => polygon.pole = Pole.all.get(@rng.below(4))
    5 => @add_hole(edit polygon, @circle())
    else => @add_hole(edit polygon, @ring(@canvas.reach / 4))
  }

  polygon
}

// Passes `judge` each polygon that's tried, with its pieces unless it's refused.
fn grow<E>(seed: u64, canvas: Canvas, judge: fn(Polygon, List<Piece>?) fails E) {
  var grower = Grower { rng: random.new(seed), canvas }, polygon = Polygon { outer: [] }
  for _ in 0..75 {
    candidate = grower.edited(polygon)
    outcome = checked_split(candidate)
    judge(candidate, outcome)
    if outcome is not none { polygon = candidate }
  }
}

fn positions(ring: [Vertex]) -> List<(Int, Int)> {
  ring.map(vertex => (Int(vertex.position.lon), Int(vertex.position.lat))).sorted()
}

test "on the full grid, just the valid polygons are split, and each joins to its own vertices" (
  seed: u64,
) {
  grow(seed, Canvas {}, (polygon, outcome) => {
    if outcome is some(found) {
      joined = join(found)
      expect joined.size == 1
      expect positions(joined[0].outer + joined[0].holes.flat_map(hole => hole))
        == positions(polygon.outer + polygon.holes.flat_map(hole => hole))
      expect joined[0].holes.size == polygon.holes.size
    }
  })
}

fn moved_east(ring: [Vertex], distance: Int) -> List<Vertex> {
  ring.map(vertex => {
    Vertex {
      ..vertex,
      position: Position { ..vertex.position, lon: on_map(vertex.position.lon + distance) },
    }
  })
}

// Here rings often touch each other, the seam and the poles.
test "on a coarse grid, just the valid polygons are split, wherever the seam is" (seed: u64) {
  grow(seed, Canvas { step: each(15, 30, 45) * degree }, (polygon, outcome) => {
    clear_of_seam = Polygon {
      ..polygon,
      outer: moved_east(polygon.outer, 7),
      holes: polygon.holes.map(hole => moved_east(hole, 7)),
    }

    if try_split(clear_of_seam) is some(moved) {
      expect outcome is some(found) and pieces.doubled_area(found) == pieces.doubled_area(moved)
    }
  })
}

// Here nearly every cut is a fraction, and a piece may be far less than a grid square.
test "shapes a few millionths wide at the seam are split as the model says" (seed: u64) {
  home = Position { lon: half_turn, lat: each(0, quarter_turn, 5 - quarter_turn) }
  grow(seed, Canvas { home, reach: each(4, 12) }, (_, _) => {})
}
