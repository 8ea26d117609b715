// Puts the loose segments of one face's boundary in order.
import ./plane { Point, Segment, side }

// Segments that follow each other round, and visit no point twice.
pub type Loop = List<Segment>

// Orders segments by where they start, and then by where they end.
pub fn starts_before(a: Segment, b: Segment) -> Bool {
  if a.from == b.from { a.to.is_before(b.to) } else { a.from.is_before(b.from) }
}

fn from_first_point(ring: Loop) -> Loop {
  var first = 0
  for at, segment in ring {
    if starts_before(segment, ring[first]) { first = at }
  }

  ring[first..] + ring[..first]
}

// Segments connect where `joint` gives their ends the same point. The result doesn't depend on the
// order of the segments.
//
// Where several segments leave a point, any of them will do. The loops of one face can touch, but
// never in a circle, since that would divide the face. So the walk comes back the way that it went.
pub fn trace(face: [Segment], joint: fn(Point) -> Point) -> List<Loop> {
  var leaving = face.group_by(segment => joint(segment.from))
  var found = List<Loop>(), path = List<Segment>(), place_in_path = Map<Point, Size>()
  for start in leaving.keys() {
    var point = start
    while leaving[point].pop() is some(next) {
      place_in_path[point] = path.size
      path.push(next)
      point = joint(next.to)
      if place_in_path.get(point) is some(place) {
        closed = path.split_off(place)
        for segment in closed { _ = place_in_path.swap_remove(joint(segment.from)) }
        found.push(from_first_point(closed))
      }
    }
  }

  found.sort_with((a, b) => starts_before(a[0], b[0]))
  found
}

// A ring on the flat map runs counterclockwise if the lowest segment at its first point leaves it.
pub fn is_counterclockwise(ring: [Segment]) -> Bool {
  require not ring.is_empty()

  var lowest = ring[0], leaves = true
  for segment in ring {
    for ray in [segment, segment.reversed()] {
      is_lower = ray.from == lowest.from and side(lowest.from, lowest.to, ray.to) < 0
      if is_lower or ray.from.is_before(lowest.from) {
        lowest = ray
        leaves = ray == segment
      }
    }
  }

  leaves
}
