// Describes ground exactly, for the model. Meridians through every vertex slice the map into
// strips, and the edges slice each strip into cells. Two figures cover the same ground just if they
// have the same cells, however small those are.
import graph { UnionFind }

pub const seam = 180_000_000
pub const world_width = 360_000_000
pub const top = 90_000_000

// A latitude, in lowest terms.
pub data Ratio { above: i128, below: i128 = 1 }

fn gcd(a: i128, b: i128) -> i128 {
  if b == 0 { a.abs() } else { gcd(b, a % b) }
}

pub fn Ratio.new(above: i128, below: i128) -> Ratio {
  common = gcd(above, below) * below.sign()
  Ratio { above: above / common, below: below / common }
}

pub fn Ratio.is_below(self, other: Ratio) -> Bool { @above * other.below < other.above * @below }

// An edge on the unrolled grid, where the world repeats sideways. Its latitudes are over `scale`.
pub data Line { x1: Int, y1: i128, x2: Int, y2: i128, scale: i128 = 1 }

pub fn with_copies(all: [Line]) -> List<Line> {
  all.flat_map(line => List.filled_by(5, lap => {
    Line { ..line, x1: line.x1 + (lap - 2) * world_width, x2: line.x2 + (lap - 2) * world_width }
  }))
}

fn Line.latitude_at(self, x: Int) -> Ratio {
  Ratio(@y1 * (@x2 - x) + @y2 * (x - @x1), @scale * (@x2 - @x1))
}

// A straight way across a strip, by its latitude at each side.
pub data Level { west: Ratio, east: Ratio }

pub fn parallel(lat: Int) -> Level {
  Level { west: Ratio { above: lat }, east: Ratio { above: lat } }
}

fn Level.is_below(self, other: Level) -> Bool {
  if @west == other.west { @east.is_below(other.east) } else { @west.is_below(other.west) }
}

// One ring's way across a strip. `way` is 1 if it goes east, and -1 if it goes west.
pub data Pass { level: Level, ring: Int, way: Int }

pub data Cell { west: Int, east: Int, floor: Level, ceiling: Level }

// The passes are in order from south to north.
pub data Strip { west: Int, east: Int, passes: List<Pass> }

// The meridians are in order, and include the seam twice and those of all the vertices.
pub fn strips(rings: [List<Line>], meridians: [Int]) -> List<Strip> {
  unrolled = rings.map(ring => with_copies(ring))
  List.filled_by(meridians.size - 1, i => {
    (west, east) = (meridians[i], meridians[i + 1])
    var passes = List<Pass>()
    for ring, lines in unrolled {
      for line in lines {
        if max(line.x1, line.x2) <= west or east <= min(line.x1, line.x2) { continue }
        expect min(line.x1, line.x2) <= west and east <= max(line.x1, line.x2)
        level = Level { west: line.latitude_at(west), east: line.latitude_at(east) }
        passes.push(Pass { level, ring, way: (line.x2 - line.x1).sign() })
      }
    }

    passes.sort_with((a, b) => a.level.is_below(b.level))
    Strip { west, east, passes }
  })
}

pub fn Strip.has_crossing(self) -> Bool {
  for i in 1..@passes.size {
    if @passes[i].level.east.is_below(@passes[i - 1].level.east) { return true }
  }

  false
}

// Each cell, with the passes that are south of it.
pub fn Strip.cells(self) -> List<(Cell, List<Pass>)> {
  levels = [parallel(-top)] + @passes.map(pass => pass.level) + [parallel(top)]
  List
    .filled_by(
      levels.size - 1,
      i => (
        Cell { west: @west, east: @east, floor: levels[i], ceiling: levels[i + 1] },
        copy @passes[..i],
      ),
    )
    .filter(((cell, _)) => cell.floor != cell.ceiling)
}

// Puts the cells of several figures in the order that those of one figure have.
pub fn merged(figures: [List<Cell>]) -> List<Cell> {
  var all = figures.flat_map(cells => cells)
  all.sort_with((a, b) => if a.west == b.west {
    a.floor.is_below(b.floor)
  } else {
    a.west < b.west
  })

  all
}

// Whether ranges of latitude have more than a point in common.
pub fn overlap(ranges: [(Ratio, Ratio)]) -> Bool {
  ranges.all(((south, _)) => ranges.all(((_, north)) => south.is_below(north)))
}

// How many parts the ground falls into, if meeting at a point doesn't hold it together.
pub fn count_parts(ground: [Cell], wraps: Bool) -> Int {
  var parts = UnionFind(), count: Int = ground.size
  for i, left in ground {
    for j, right in ground {
      if left.east != right.west and not (wraps and left.east - right.west == world_width) {
        continue
      }

      if overlap([(left.floor.east, left.ceiling.east), (right.floor.west, right.ceiling.west)]) {
        if parts.union(i, j) { count -= 1 }
      }
    }
  }

  count
}
