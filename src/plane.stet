// Exact geometry on the flat map, whose left and right borders are the two sides of the seam.
import ./grid { Longitude, Position, full_turn, half_turn, quarter_turn }

// A cut's latitude is a multiple of one over its edge's width, which is at most a full turn.
pub type Denominator = Int where 1 <= it <= full_turn
pub type Numerator = Int where -quarter_turn * full_turn <= it <= quarter_turn * full_turn

// An exact latitude. It's kept in lowest terms, so `==` compares values.
pub type Fraction { pub readonly numerator: Numerator, pub readonly denominator: Denominator }

pub fn Fraction.whole(value: Numerator) -> Fraction {
  Fraction { numerator: value, denominator: 1 }
}

pub fn Fraction.new(numerator: Numerator, denominator: Denominator) -> Fraction {
  claim result.numerator * denominator == numerator * result.denominator

  common = numerator.gcd(denominator)
  Fraction { numerator: numerator / common, denominator: denominator / common }
}

// The same for numbers that only fit once they're in lowest terms.
pub fn Fraction.of_ratio(above: Int, below: Int) -> Fraction {
  require below != 0
  claim result.numerator * below == above * result.denominator

  common = above.gcd(below)
  (numerator, denominator) = (above / common, below / common)
  if below > 0 {
    Fraction { numerator, denominator }
  } else {
    Fraction { numerator: -numerator, denominator: -denominator }
  }
}

pub fn Fraction.is_whole(self) -> Bool { @denominator == 1 }

pub fn Fraction.is_latitude(self) -> Bool { @numerator.abs() <= quarter_turn * @denominator }

pub fn Fraction.is_below(self, other: Fraction) -> Bool {
  i128(@numerator) * other.denominator < i128(other.numerator) * @denominator
}

pub Fraction is Shown {
  fn text(self) -> Text {
    if @is_whole() { "{@numerator}" } else { "{@numerator}/{@denominator}" }
  }
}

// Only a point on the seam can have a latitude that isn't whole.
pub data Point { lon: Longitude, lat: Fraction }
  where (lat.denominator == 1 or lon.abs() == half_turn) and lat.is_latitude()

pub fn Point.at(position: Position) -> Point {
  Point { lon: position.lon, lat: Fraction.whole(position.lat) }
}

pub fn Point.position(self) -> Position? {
  if @lat.is_whole() { Position { lon: @lon, lat: @lat.numerator } } else { none }
}

pub fn Point.is_on_seam(self) -> Bool { @lon.abs() == half_turn }

// Orders points from west to east, and then from south to north.
pub fn Point.is_before(self, other: Point) -> Bool {
  if @lon == other.lon { @lat.is_below(other.lat) } else { @lon < other.lon }
}

pub Point is Shown {
  fn text(self) -> Text {
    if @lat.is_whole() { "[{@lon},{@lat}]" } else { "[{@lon},\"{@lat}\"]" }
  }
}

// Part of an area's boundary. The area is on its left.
pub data Segment { from: Point, to: Point }

pub fn Segment.reversed(self) -> Segment { Segment { from: @to, to: @from } }

pub fn Segment.span(self) -> Int { @to.lon - @from.lon }

// The same boundary, with its area on the other side.
pub fn inside_out(boundary: [Segment]) -> List<Segment> {
  boundary.map(segment => segment.reversed())
}

pub fn segments_around(ring: [Point]) -> List<Segment> {
  List
    .filled_by(ring.size, i => Segment { from: ring[i], to: ring[(i + 1) % ring.size] })
    .filter(segment => segment.from != segment.to)
}

// The cross product of (b - a) and (c - a), times the three denominators.
spec fn cross_product(a: Point, b: Point, c: Point) -> Int {
  rise_to_b = b.lat.numerator * a.lat.denominator - a.lat.numerator * b.lat.denominator
  rise_to_c = c.lat.numerator * a.lat.denominator - a.lat.numerator * c.lat.denominator
  (b.lon - a.lon) * rise_to_c * b.lat.denominator - (c.lon - a.lon) * rise_to_b * c.lat.denominator
}

// The part of the cross product that has a's latitude in it.
fn cross_term(a: Point, b: Point, c: Point) -> i128 {
  claim -(1 << 120) < result < 1 << 120

  lat = i128(a.lat.numerator) * (b.lat.denominator * c.lat.denominator)
  width = c.lon - b.lon

  // Three fractions and a width would overflow an i128. But then each width is 0 or a full turn, so
  // all three terms can leave out that factor.
  if a.is_on_seam() and b.is_on_seam() and c.is_on_seam() { return lat * width.sign() }

  // One of the three latitudes is whole.
  prove -(1 << 88) < lat < 1 << 88
  lat * width
}

// Returns 1 if c is to the left of the line from a to b, -1 if it's to the right, and 0 if it's on
// it.
pub fn side(a: Point, b: Point, c: Point) -> Int {
  claim result == cross_product(a, b, c).sign()
  claim never panics

  Int((cross_term(a, b, c) + cross_term(b, c, a) + cross_term(c, a, b)).sign())
}
