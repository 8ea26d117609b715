// Cuts one edge at the seam, and rejoins the two parts.
import ./grid { Longitude, full_turn, half_turn }
import ./plane { Fraction, Point, Segment }
import ./rings { Edge }

// Where the edge starts on the flat map. From the seam, it starts on the side that it heads into.
// Along the seam, it's on the side where the map is to its left.
fn start_longitude(edge: Edge) -> Longitude {
  if edge.from.lon.abs() != half_turn { return edge.from.lon }
  is_on_left_border = if edge.span == 0 { edge.to.lat < edge.from.lat } else { edge.span > 0 }
  if is_on_left_border { -half_turn } else { half_turn }
}

// The edge's latitude once it has gone this far east or west.
fn latitude_after(edge: Edge, distance: Int) -> Fraction {
  width = edge.span.abs()
  Fraction(edge.from.lat * (width - distance) + edge.to.lat * distance, width)
}

spec fn is_at(point: Point, position: grid.Position) -> Bool {
  (point.lon - position.lon) % 360_000_000 == 0
    and point.lat.numerator == position.lat
    and point.lat.denominator == 1
}

spec fn width(segment: Segment) -> Int { segment.to.lon - segment.from.lon }

// Twice the signed area between a segment and the equator is this over `area_denominator`.
spec fn area_numerator(segment: Segment) -> Int {
  (from, to) = (segment.from.lat, segment.to.lat)
  width(segment) * (from.numerator * to.denominator + to.numerator * from.denominator)
}

spec fn area_denominator(segment: Segment) -> Int {
  segment.from.lat.denominator * segment.to.lat.denominator
}

// Returns the edge as it's drawn on the flat map: two segments if it crosses the seam, none if it
// has no length, and otherwise one.
pub fn cut(edge: Edge) -> List<Segment> {
  claim result.size <= 2
  claim result.is_empty() == (edge.span == 0 and edge.from.lat == edge.to.lat)
  claim if result is [only] {
    is_at(only.from, edge.from) and is_at(only.to, edge.to) and width(only) == edge.span
  }

  claim if result is [first, second] {
    is_at(first.from, edge.from)
      and is_at(second.to, edge.to)
      and width(first) + width(second) == edge.span
  }

  // The cut has the same latitude on both sides of the seam.
  claim if result is [first, second] {
    first.to.lon.abs() == 180_000_000
      and second.from.lon == -first.to.lon
      and second.from.lat == first.to.lat
  }

  // The cut is exactly on the edge.
  claim if result is [first, _] {
    (first.to.lat.numerator - edge.from.lat * first.to.lat.denominator) * edge.span
      == (edge.to.lat - edge.from.lat) * width(first) * first.to.lat.denominator
  }

  // The two parts have exactly the area under them that the edge had.
  claim if result is [first, second] {
    area_denominator(first) == area_denominator(second)
      and area_numerator(first) + area_numerator(second)
        == edge.span * (edge.from.lat + edge.to.lat) * area_denominator(first)
  }

  if edge.span == 0 and edge.from.lat == edge.to.lat { return [] }

  from = Point { lon: start_longitude(edge), lat: Fraction.whole(edge.from.lat) }
  end = from.lon + edge.span
  end_lat = Fraction.whole(edge.to.lat)
  if end.abs() <= half_turn {
    return [Segment { from, to: Point { lon: end, lat: end_lat } }]
  }

  border = if edge.span > 0 { half_turn } else { -half_turn }
  lat = latitude_after(edge, (border - from.lon).abs())
  [
    Segment { from, to: Point { lon: border, lat } },
    Segment {
      from: Point { lon: -border, lat },
      to: Point { lon: end - 2 * border, lat: end_lat },
    },
  ]
}

// Returns the edge whose cut gives these two segments, if there is one.
pub fn rejoin(first: Segment, second: Segment) -> Edge? {
  claim if result is some(edge) { cut(edge) == [first, second] }

  span = first.span() + second.span()
  if (first.to.lon - second.from.lon).abs() != full_turn or span.abs() > full_turn { return none }
  edge = Edge { from: try first.from.position(), to: try second.to.position(), span }
  if cut(edge) == [first, second] { edge } else { none }
}

pub proof fn rejoining_undoes_a_cut(edge: Edge) {
  claim if cut(edge) is [first, second] { rejoin(first, second) == edge }
}
