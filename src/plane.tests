test "equal fractions are the same value" (numerator: i16, denominator: u8, factor: u8) {
  (below, scale) = (Int(denominator) + 1, Int(factor) + 1)
  expect Fraction(numerator * scale, below * scale) == Fraction(numerator, below)
}

test "a point shows a fraction only if it needs one" {
  expect "{Point { lon: half_turn, lat: Fraction(-4, 6) }}" == `[180000000,"-2/3"]`
  expect "{Point { lon: half_turn, lat: Fraction(12, 6) }}" == "[180000000,2]"
}

test "the side of a line is exact for the largest fractions" {
  low = Fraction(1 - quarter_turn * full_turn, full_turn)
  high = Fraction(quarter_turn * (full_turn - 1) - 1, full_turn - 1)
  higher = Fraction(quarter_turn * full_turn - 1, full_turn)
  from = Point { lon: -half_turn, lat: low }
  to = Point { lon: half_turn, lat: high }
  above = Point { lon: half_turn, lat: higher }
  expect high.is_below(higher)
  expect [side(from, to, above), side(from, above, to), side(from, to, to)] == [1, -1, 0]
}
