// Converts between decimal degrees, as GeoJSON writes them, and the grid's millionths.
import decimal
import ./grid { Latitude, Longitude, Position, degree, full_turn, half_turn }
import ./plane { Fraction }

// GeoJSON's longitudes may go on past the seam, as far as this.
pub type Angle = Int where -full_turn <= it <= full_turn

// A number in whole millionths: the two that it lies between, or itself twice, and the nearer one.
pub data Rounded { below: Int, above: Int, nearest: Angle }
  where below <= nearest <= above <= below + 1

pub fn Rounded.has_moved(self) -> Bool { @below != @above }

// Ties go to even. Returns none if the nearest is beyond ±360°.
pub fn round(number: Str) -> Rounded? {
  written = decimal.split(number) else panic("a JSON number is a decimal")
  (digits, scale) = written.significant()

  // How many of the digits are whole millionths. An Angle has at most nine.
  kept = digits.size + scale + 6
  if kept > 9 { return none }

  var inward = 0
  padded = digits.pad_end(max(kept, 0), '0')
  for i in 0..kept { inward = inward * 10 + Int(padded.bytes[i] - '0') }

  // The digits don't end in a zero, so any that are left count, and only "5" itself is a tie.
  rest = padded[max(kept, 0)..]
  outward = if rest.is_empty() { inward } else { inward + 1 }
  is_past_half = kept >= 0 and (rest > "5" or (rest == "5" and inward % 2 == 1))
  nearest = try Angle.of(if is_past_half { outward } else { inward })
  if written.is_negative {
    Rounded { below: -outward, above: -inward, nearest: -nearest }
  } else {
    Rounded { below: inward, above: outward, nearest }
  }
}

// Rounds a JSON number to millionths, ties to even. Returns none if it's then beyond ±360°.
pub fn read(number: Str) -> Angle? { round(number)?.nearest }

// Rounds a JSON number both down and up. Returns none if `read` puts it beyond ±limit. One that
// `read` brings back to the limit counts as on it.
pub fn read_outward(number: Str, limit: Angle) -> (Angle, Angle)? {
  rounded = try round(number)
  if rounded.nearest.abs() > limit { return none }
  (max(rounded.below, -limit), min(rounded.above, limit))
}

pub fn wrap(angle: Angle) -> Longitude {
  claim (result - angle) % 360_000_000 == 0

  // So wrapping neither makes a bare edge nor hides one.
  claim if angle.abs() <= 180_000_000 { result == angle } else { result.abs() < 180_000_000 }

  if angle.abs() <= half_turn { angle } else { angle - angle.sign() * full_turn }
}

// A position as it's written. GeoJSON's is rounded, but isn't yet wrapped.
pub data Place { lon: Angle, lat: Latitude, was_moved_by_rounding: Bool = false }

pub fn Place.wrapped(self) -> Position { Position { lon: wrap(@lon), lat: @lat } }

// A reader's 64-bit floats keep this many decimal places of any angle.
const places = 12
const units_per_degree = 1_000_000_000_000

fn text(angle: Fraction) -> Text {
  units = angle.numerator.mul_div(units_per_degree / degree, angle.denominator, :half_even)
    else panic("an angle is small")
  decimal.text(units, places).without_trailing_zeros()
}

pub fn whole_text(angle: Int) -> Text { text(Fraction.whole(angle)) }

pub fn position_text(lon: Angle, lat: Fraction) -> Text { "[{whole_text(lon)},{text(lat)}]" }
