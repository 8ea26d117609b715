// Compares a ring of GeoJSON that was printed with the exact one.
import json { Node }
import ./grid { degree, half_turn }
import ./plane { Point }

// Reads degrees, as millionths of the grid's unit.
pub fn fine(node: Node) -> Int { node.decimal(-180_000_000_000_000, 180_000_000_000_000, 12) }

// Whether a position is at this longitude, and at the nearest 12th place to this latitude.
fn is_at(position: Node, lon: Int, above: i128, below: i128) -> Bool {
  position.items().count() == 2
    and fine(position.item(0)) == lon * 1_000_000
    and 2 * (below * fine(position.item(1)) - above * 1_000_000).abs() <= below.abs()
}

// The printed ring is closed, and has the exact one's points. Its only others are where an edge of
// 180° or more passes -60° or 60°.
pub fn check_ring(printed: Node, exact: [Point]) {
  var expected = List<(Int, i128, i128)>()
  for i, from in exact {
    expected.push((from.lon, from.lat.numerator, from.lat.denominator))
    to = exact[(i + 1) % exact.size]
    if (to.lon - from.lon).abs() < half_turn { continue }
    for lon in [-60 * degree, 60 * degree].sorted_by(each => (each - from.lon).abs()) {
      if not (min(from.lon, to.lon) < lon < max(from.lon, to.lon)) { continue }
      above = i128(from.lat.numerator) * to.lat.denominator * (to.lon - lon)
        + i128(to.lat.numerator) * from.lat.denominator * (lon - from.lon)
      below = i128(from.lat.denominator) * to.lat.denominator * (to.lon - from.lon)
      expected.push((lon, above, below))
    }
  }

  expect printed.items().count() == expected.size + 1
  for i, (lon, above, below) in expected + [expected[0]] {
    expect is_at(printed.item(i), lon, above, below)
  }
}
