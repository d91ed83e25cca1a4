// Every band comes out of the same bag, so the longer one is, the more it's stretched.

// The board is about 30 cm across.
pub fn centimeters(length: F64) -> Int { (length / 200.0).round().to_int_clamped() }

// Goes from 0, for a band of no length, toward 1.
pub fn warmth(length: F64) -> F64 { (length / 11_000.0).pow(1.4).tanh() }

// Runs from sky blue through violet and red to gold. It goes on past 360, so that it only ever
// rises.
pub fn hue(length: F64) -> Int { (190.0 + 215.0 * warmth(length)).round().to_int_clamped() }

expect (hue(0.0), hue(11_000.0), hue(1e6)) == (190, 354, 405)

test "a longer band is never cooler" (length: u16, more: u16) {
  expect hue(F64(length) + F64(more)) >= hue(F64(length))
}
