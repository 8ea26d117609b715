// Sweeps a line across the flat map from west to east, to check that a boundary has a clear inside
// and to find its faces, which are the connected parts of that inside.
//
// The line leans a little, so that it meets points in the order of `Point.is_before`. A segment
// that runs due north then needs no special case.
import graph { UnionFind }
import ./block_list { BlockList }
import ./plane { Point, Segment, side }

// Why a boundary has no clear inside. Parts of it may touch at single points.
pub type Tangle =
  | crossing(Segment, Segment)
  | crossing_on_seam(Point)
  | overlap(Point)     // Two segments run along each other from here.
  | inside_out(Point)  // Ground beside this point is covered twice, or is a hole in nothing.

// A segment that the sweep line crosses, or what's left of it. `id` is unique in one sweep.
data Strand { start: Point, end: Point, has_area_above: Bool, id: Size }

fn Strand.of(segment: Segment, id: Size) -> Strand {
  has_area_above = segment.from.is_before(segment.to)
  eastward = if has_area_above { segment } else { segment.reversed() }
  Strand { start: eastward.from, end: eastward.to, has_area_above, id }
}

fn Strand.segment(self) -> Segment {
  eastward = Segment { from: @start, to: @end }
  if @has_area_above { eastward } else { eastward.reversed() }
}

// Returns 1 if the point is above the strand, -1 if it's below, and 0 if it's on it.
fn Strand.side_of(self, point: Point) -> Int { side(@start, @end, point) }

fn Strand.separates_ends_of(self, other: Strand) -> Bool {
  @side_of(other.start) * @side_of(other.end) < 0
}

type Sweep {
  active: BlockList<Strand> = BlockList.new(),  // These are on the sweep line, from south to north.
  passed: List<Strand> = [],
  same_face: UnionFind = UnionFind(),
  next_id: Size,
}

// Checks two strands that have just become neighbors, and notes if one face lies between them.
fn Sweep.pair_up(edit self, lower: Strand, upper: Strand) {
  if lower.separates_ends_of(upper) and upper.separates_ends_of(lower) {
    fail Tangle.crossing(lower.segment(), upper.segment())
  }

  if lower.has_area_above { _ = @same_face.union(lower.id, upper.id) }
}

// Takes a strand off the line at this point. If it goes further, its remainder starts here, so that
// a segment which is touched in its middle gets a vertex there.
fn Sweep.pass(edit self, strand: Strand, point: Point, edit starting: List<Strand>) {
  @passed.push(Strand { ..strand, end: point })
  if strand.end != point {
    starting.push(Strand { ..strand, start: point, id: @next_id })
    @next_id += 1
  }
}

// Moves the line past a point. Returns false unless inside and outside alternate around it.
fn Sweep.advance(edit self, point: Point, take starting: List<Strand>) -> Bool {
  @active.seek(strand => strand.side_of(point) > 0)
  while @active.after_cursor() is some(strand) and strand.side_of(point) == 0 {
    @active.remove_after_cursor()
    @pass(strand, point, edit starting)
  }

  starting.sort_with((lower, upper) => lower.side_of(upper.end) > 0)
  var alternates = true
  for strand in starting {
    below = @active.before_cursor()
    if below is some(lower) {
      if lower.start == point and lower.side_of(strand.end) == 0 { fail Tangle.overlap(point) }
      @pair_up(lower, strand)
    }

    if strand.has_area_above == (below?.has_area_above else false) { alternates = false }
    @active.insert_before_cursor(strand)
  }

  if @active.before_cursor() is some(lower) and @active.after_cursor() is some(upper) {
    @pair_up(lower, upper)
  }

  alternates
}

// Returns the boundary of each face. The segments have to form closed rings.
pub fn faces(boundary: [Segment]) -> List<List<Segment>> {
  var strands = List.filled_by(boundary.size, id => Strand.of(boundary[id], id))
  strands.sort_with((a, b) => a.start.is_before(b.start))
  var points = boundary.map(segment => segment.from)
  points.sort_with((a, b) => a.is_before(b))
  points.dedup()

  var sweep = Sweep { next_id: boundary.size }, next = 0, inside_out: Point? = none
  for point in points {
    first = next
    while next < strands.size and strands[next].start == point { next += 1 }
    if not sweep.advance(point, copy strands[first..next]) { inside_out = inside_out else point }
  }

  // This waits until the end, because a crossing further east would explain it better.
  if inside_out is some(point) { fail Tangle.inside_out(point) }

  var by_face = Map<Size, List<Segment>>()
  face_of = sweep.same_face.labels(sweep.next_id)
  for strand in sweep.passed {
    by_face.get_or_insert(face_of[strand.id], []).push(strand.segment())
  }

  by_face.values()
}
