test "only a fraction is rounded" {
  expect [-180_000_000, -1, 0, 10_500_000].map(whole_text) == ["-180", "-0.000001", "0", "10.5"]
  expect text(Fraction(-2, 3)) == "-0.000000666667"
  expect text(Fraction(-1, 360_000_000)) == "0"
}

test read {
  "1.7e2"                     => 170_000_000
  "-0.0000005"                => 0
  "0.00000051"                => 1
  "0.00000009"                => 0
  "190.0000015"               => 190_000_002
  "190.00000250"              => 190_000_002
  "10.00000250000000000001"   => 10_000_003
  "180.00000000000006"        => 180_000_000
  "-360.0000005"              => -360_000_000
  "360.00000051"              => none
  "500000"                    => none
  "1E+99999999999999999999"   => none
  "1e-99999999999999999999"   => 0
  "-0.0e99999999999999999999" => 0
}

test read_outward {
  "1.7e1", 90_000_000                    => (17_000_000, 17_000_000)
  "1.0000006", 90_000_000                => (1_000_000, 1_000_001)
  "-1.0000004", 90_000_000               => (-1_000_001, -1_000_000)
  "-1e-99999999999999999999", 90_000_000 => (-1, 0)
  "0.0e-99", 90_000_000                  => (0, 0)
  "-90.0000005", 90_000_000              => (-90_000_000, -90_000_000)
  "90.00000051", 90_000_000              => none
  "1e400", 90_000_000                    => none
  "180.00000000000006", 180_000_000      => (180_000_000, 180_000_000)
}

type Millionths = Int where -361_000_000 <= it <= 361_000_000
type Thousandths = Int where 0 <= it <= 999

test "a number is rounded as exact division rounds it, however it's spelled" (
  millionths: Millionths,
  rest: Thousandths?,
) {
  billionths = millionths * 1000 + (rest else 500)
  rounded = billionths.mul_div(1, 1000, :half_even) else panic("it's small")
  sides = (billionths.floor_div(1000), billionths.ceil_div(1000))
  for number in [
    decimal.text(billionths, 9),
    "{billionths}e-9",
    "{decimal.text(billionths, 15)}0E+6",
  ] {
    expect read(number) == Angle.of(rounded)
    if billionths.abs() <= full_turn * 1000 {
      expect read_outward(number, full_turn) is some((below, above))
        and below == sides.0
        and above == sides.1
    }
  }
}

test wrap {
  190_000_000  => -170_000_000
  -360_000_000 => 0
  180_000_000  => 180_000_000
}
