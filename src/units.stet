// Shapes are worked out in metres, as floats. Whatever a rule is decided on is first rounded to
// whole millimetres, so that the decision is exact.

pub type Millimetres = Int

pub type Hundredths = Decimal(2)

// The N of "1 in N".
pub type Gradient = Hundredths where 1 <= it <= 100

pub fn millimetres(length: F64) -> Millimetres {
  (length * 1000.0).round().to_int() else panic("every length on a site is finite")
}

pub fn metres(length: Millimetres) -> F64 { F64(length) / 1000.0 }

// Writes a number to some decimal places. One that's shown as zero has no minus sign.
pub fn fixed_text(number: F64, places: Int) -> Text {
  text = number.to_fixed(places)
  if text.without_trailing_zeros() == "-0" { text.trim_prefix("-") } else { text }
}

// Writes a length in metres, with just the decimal places that it needs.
pub fn metres_text(length: Millimetres) -> Text {
  metres(length).to_fixed(3).without_trailing_zeros()
}

expect millimetres(-1.2346) == -1235
expect metres_text(120_000) == "120" and metres_text(-7_500) == "-7.5" and metres_text(0) == "0"

// As a float, 0.35 is just under the tie, though `round_to` would take it up.
test fixed_text {
  -0.0, 1  => "0.0"
  -0.04, 1 => "0.0"
  -0.4, 0  => "0"
  -0.05, 1 => "-0.1"
  -0.04, 2 => "-0.04"
  -10.0, 0 => "-10"
  0.35, 1  => "0.3"
}
