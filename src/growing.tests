// Grows polygons by random edits.
import random { Rng }
import ./grid { Direction, Pole, Polygon, Position, Vertex, full_turn, half_turn, quarter_turn }

// Rings start within `reach` of `home`, and their coordinates go by `step`.
pub data Canvas {
  step: Int = 1,
  home: Position = Position { lon: 0, lat: 0 },
  reach: Int = half_turn,
}

pub data Grower { rng: Rng, canvas: Canvas }

fn Grower.offset(edit self, limit: Int) -> Int {
  steps = limit / @canvas.step
  (@rng.below(2 * steps + 1) - steps) * @canvas.step
}

pub fn on_map(lon: Int) -> Int {
  if lon.abs() > half_turn { lon - lon.sign() * full_turn } else { lon }
}

fn Grower.vertex_near(edit self, center: Position, reach: Int) -> Vertex {
  lon = on_map(center.lon + @offset(reach))
  lat = center.lat + @offset(reach)
  if lat.abs() > quarter_turn { return @vertex_near(center, reach) }
  Vertex { position: Position { lon, lat }, direction: Direction.all.get(@rng.below(12)) }
}

fn Grower.ring(edit self, reach: Int) -> List<Vertex> {
  center = @vertex_near(@canvas.home, @canvas.reach).position
  List.filled_by(1 + @rng.below(4), _ => @vertex_near(center, reach))
}

fn Grower.add_vertex(edit self, edit ring: List<Vertex>) {
  at = @rng.below(ring.size)
  ring.insert(at, @vertex_near(ring[at].position, @canvas.reach / 2))
}

fn Grower.add_hole(edit self, edit polygon: Polygon, take hole: List<Vertex>) {
  polygon.holes.insert(@rng.below(polygon.holes.size + 1), hole)
}

// A ring that goes right round the world, near one parallel.
fn Grower.circle(edit self) -> List<Vertex> {
  center = @vertex_near(@canvas.home, @canvas.reach).position
  direction = Direction.all[@rng.below(2)]
  var vertices = List.filled_by(1 + @rng.below(3), _ => {
    lat = @vertex_near(center, @canvas.reach / 12).position.lat
    Vertex { position: Position { lon: @offset(half_turn), lat }, direction }
  })

  vertices.sort_by(vertex => if direction is :east {
    vertex.position.lon
  } else {
    -vertex.position.lon
  })

  vertices
}

pub fn Grower.edited(edit self, take polygon: Polygon) -> Polygon {
  is_first = polygon.outer.is_empty()
  match @rng.below(10) {
    0..=2 if is_first => polygon.outer = @circle()
    _ if is_first => polygon.outer = @ring(@canvas.reach)
    0..=1 => @add_vertex(edit polygon.outer)
    2..=3 if not polygon.holes.is_empty() => {
      hole = @rng.below(polygon.holes.size)
      @add_vertex(edit polygon.holes[hole])
    }
    4 => polygon.pole = Pole.all.get(@rng.below(4))
    5 => @add_hole(edit polygon, @circle())
    else => @add_hole(edit polygon, @ring(@canvas.reach / 4))
  }

  polygon
}
