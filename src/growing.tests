// Grows polygons by random edits.
import random { Rng }
import ./grid {
  Direction, Pole, Polygon, Position, Vertex, degree, full_turn, half_turn, quarter_turn,
}

// Rings start within `reach` of `home`, and their coordinates go by `step`.
pub data Canvas {
  step: Int = 1,
  home: Position = Position { lon: 0, lat: 0 },
  reach: Int = half_turn,
}

pub data Grower { rng: Rng, canvas: Canvas }

pub fn Grower.new(seed: u64, canvas: Canvas) -> Grower { Grower { rng: random.new(seed), canvas } }

// Runs the test on the full grid, and again on a coarse one, where rings often touch.
pub fn Grower.on_each_grid(seed: u64, coarse_degrees: Int = 15) -> Grower {
  Grower(seed, Canvas { step: each(1, coarse_degrees * degree) })
}

fn Grower.offset(edit self, limit: Int) -> Int {
  steps = limit / @canvas.step
  (@rng.below(2 * steps + 1) - steps) * @canvas.step
}

pub fn on_map(lon: Int) -> Int {
  if lon.abs() > half_turn { lon - lon.sign() * full_turn } else { lon }
}

fn Grower.vertex_near(edit self, center: Position, reach: Int) -> Vertex {
  lon = on_map(center.lon + @offset(reach))
  lat = center.lat + @offset(reach)
  if lat.abs() > quarter_turn { return @vertex_near(center, reach) }
  Vertex { position: Position { lon, lat }, direction: Direction.all.get(@rng.below(12)) }
}

fn Grower.ring(edit self, reach: Int) -> List<Vertex> {
  center = @vertex_near(@canvas.home, @canvas.reach).position
  List.filled_by(1 + @rng.below(4), _ => @vertex_near(center, reach))
}

fn Grower.add_vertex(edit self, edit ring: List<Vertex>) {
  at = @rng.below(ring.size)
  ring.insert(at, @vertex_near(ring[at].position, @canvas.reach / 2))
}

fn Grower.add_hole(edit self, edit polygon: Polygon, take hole: List<Vertex>) {
  polygon.holes.insert(@rng.below(polygon.holes.size + 1), hole)
}

// A ring that goes right round the world, near one parallel.
fn Grower.circle(edit self) -> List<Vertex> {
  center = @vertex_near(@canvas.home, @canvas.reach).position
  direction = Direction.all[@rng.below(2)]
  var vertices = List.filled_by(1 + @rng.below(3), _ => {
    lat = @vertex_near(center, @canvas.reach / 12).position.lat
    Vertex { position: Position { lon: @offset(half_turn), lat }, direction }
  })

  vertices.sort_by(vertex => if direction is :east {
    vertex.position.lon
  } else {
    -vertex.position.lon
  })

  vertices
}

// A way from -180 to 180, which is a pole, a straight edge or a coast.
fn Grower.way_across(edit self, pole: Pole) -> List<Position> {
  var lons = List.filled_by(@rng.below(3) * 3, _ => @offset(half_turn)) + [-half_turn, half_turn]
  lons.sort()
  lons.dedup()
  if @rng.chance(0.5) { return lons.map(lon => Position { lon, lat: pole.lat }) }

  center = @vertex_near(@canvas.home, @canvas.reach).position
  lons.map(lon => Position { lon, lat: @vertex_near(center, @canvas.reach / 6).position.lat })
}

// A band, a slit cap or a mask as a flat map writes it, which may taper at either end. It starts
// anywhere and runs either way, and only some of its longest edges have directions.
pub fn Grower.flat_map_ring(edit self) -> List<Vertex> {
  (south, north) = (@way_across(:south), @way_across(:north).reversed())
  var corners = south[@rng.below(4) / 3..] + north[@rng.below(4) / 3..]
  if @rng.chance(0.5) { corners.reverse() }

  start = @rng.below(corners.size)
  ring = List.filled_by(corners.size, i => {
    position = corners[(start + i) % corners.size]
    span = corners[(start + i + 1) % corners.size].lon - position.lon
    is_directed = if span.abs() == full_turn { @rng.chance(0.5) } else { span.abs() >= half_turn }
    way: Direction = if span > 0 { :east } else { :west }
    Vertex { position, direction: if is_directed { way } else { none } }
  })

  if @rng.chance(0.3) { ring + [ring[0]] } else { ring }
}

// An edit that often adds a hole which goes round the world.
pub fn Grower.pierced(edit self, take polygon: Polygon) -> Polygon {
  match @rng.below(6) {
    0..=1 => @add_hole(edit polygon, @circle())
    2 => @add_hole(edit polygon, @flat_map_ring())
    else => return @edited(polygon)
  }

  polygon
}

fn Grower.edited(edit self, take polygon: Polygon) -> Polygon {
  is_first = polygon.outer.is_empty()
  match @rng.below(10) {
    0..=2 if is_first => polygon.outer = @circle()
    _ if is_first => polygon.outer = @ring(@canvas.reach)
    0..=1 => @add_vertex(edit polygon.outer)
    2..=3 if not polygon.holes.is_empty() => {
      hole = @rng.below(polygon.holes.size)
      @add_vertex(edit polygon.holes[hole])
    }
    4 => polygon.pole = Pole.all.get(@rng.below(4))
    5 => @add_hole(edit polygon, @circle())
    else => @add_hole(edit polygon, @ring(@canvas.reach / 4))
  }

  polygon
}

// Piercing edits often add a hole which goes round the world.
pub type Edits = ordinary | piercing

// Tries this many edits in turn, and keeps those that `accepts` does. It isn't asked about `start`.
pub fn Grower.grow<E>(
  edit self,
  take start: Polygon,
  count: Int,
  edits: Edits,
  accepts: fn(Polygon) -> Bool fails E,
) -> Polygon {
  var grown = start
  for _ in 0..count {
    candidate = match edits {
      :ordinary => @edited(grown)
      :piercing => @pierced(grown)
    }

    if accepts(candidate) { grown = candidate }
  }

  grown
}

// Gives `accepts` some rings that flat maps write, and then piercing edits of each, even if the
// ring itself wasn't accepted.
pub fn Grower.grow_flat_maps<E>(
  edit self,
  rings: Int,
  edits: Int,
  accepts: fn(Polygon) -> Bool fails E,
) {
  for _ in 0..rings {
    start = Polygon { outer: @flat_map_ring() }
    _ = accepts(start)
    _ = @grow(start, edits, :piercing, accepts)
  }
}
