// Closes a boundary that was cut open, along the border of the flat map.
import ./grid { Pole, half_turn, quarter_turn }
import ./plane { Fraction, Point, Segment }
import ./sweep { Tangle }

// These are in counterclockwise order.
type Side = bottom | right | top | left

fn corner(east: Int, north: Int) -> Point {
  Point { lon: east * half_turn, lat: Fraction.whole(north * quarter_turn) }
}

// On the grid, a pole is the whole top or bottom of the map.
pub fn along_pole(pole: Pole) -> Segment {
  match pole {
    :north => Segment { from: corner(1, 1), to: corner(-1, 1) }
    :south => Segment { from: corner(-1, -1), to: corner(1, -1) }
  }
}

fn Side.has(self, point: Point) -> Bool {
  match self {
    :bottom => point.lat == Fraction.whole(-quarter_turn)
    :right => point.lon == half_turn
    :top => point.lat == Fraction.whole(quarter_turn)
    :left => point.lon == -half_turn
  }
}

fn Side.runs_from(self, from: Point, to: Point) -> Bool {
  if self is :bottom | :right { from.is_before(to) } else { to.is_before(from) }
}

fn side_along(segment: Segment) -> Side? {
  Side.all.first_where(side => side.has(segment.from) and side.has(segment.to))
}

pub fn runs_along(segment: Segment) -> Bool { side_along(segment) is not none }

// Such a segment has its area outside the map, so it can only cancel another.
pub fn runs_backward_along(segment: Segment) -> Bool {
  side_along(segment) is some(side) and side.runs_from(segment.to, segment.from)
}

// `change` is 1 where the boundary arrives at the border, and -1 where it leaves.
data Stop { point: Point, side: Side, change: Int }

// Lists the stops counterclockwise, ending with the southwest corner.
fn stops_of(fixed: [Segment], loose: [Segment]) -> List<Stop> {
  var stops = List<Stop>()
  for point in [corner(1, -1), corner(1, 1), corner(-1, 1), corner(-1, -1)] {
    add_stop(edit stops, point, 0)
  }

  for segment in loose { add_stop(edit stops, segment.from, 0) }
  for segment in fixed {
    add_stop(edit stops, segment.from, -1)
    add_stop(edit stops, segment.to, 1)
  }

  stops.sort_with((a, b) => {
    if a.side == b.side { a.side.runs_from(a.point, b.point) } else { Int(a.side) < Int(b.side) }
  })

  stops
}

fn add_stop(edit stops: List<Stop>, point: Point, change: Int) {
  side = Side.all.first_where(each => each.has(point)) else return
  stops.push(Stop { point, side: if point == corner(-1, -1) { :left } else { side }, change })
}

fn leaves_southwest_corner(segment: Segment) -> Bool {
  segment.from == corner(-1, -1) and Side.bottom.has(segment.to)
}

// Returns the fixed segments, with the stretches of border that close them. The loose segments lie
// along the border, and are replaced by those stretches, so two that run opposite ways cancel.
pub fn close(fixed: [Segment], loose: [Segment]) -> List<Segment> {
  var closed = copy fixed
  var previous = Stop { point: corner(-1, -1), side: :bottom, change: 0 }

  // How many times the boundary runs along the border after the previous stop.
  var passes = loose.count(leaves_southwest_corner)
    - loose.count(segment => leaves_southwest_corner(segment.reversed()))
  for stop in stops_of(fixed, loose) {
    if stop.point != previous.point {
      if passes is not 0 | 1 { fail Tangle.inside_out(previous.point) }
      if passes == 1 {
        closed.push(Segment { from: previous.point, to: stop.point })
      }
    } else if not stop.point.lat.is_whole() and stop.change != 0 and previous.change != 0 {
      // No edge ends at a fraction, so two that meet there go through each other.
      fail Tangle.crossing_on_seam(stop.point)
    }

    passes += stop.change
    previous = stop
  }

  closed
}
