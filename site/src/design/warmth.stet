// Every band comes out of the same bag, so the longer one is, the more it's stretched.

const lukewarm_length = 4300.0

// Only the hue of a band's color changes. These are the rest of it, in percent.
pub const saturation = 100
pub const lightness = 66

// The board is about 30 cm across.
pub fn centimeters(length: F64) -> Int { (length / 200.0).round().to_int_clamped() }

// Goes from 0, for a band of no length, toward 1.
pub fn warmth(length: F64) -> F64 { 1.0 - 1.0 / (1.0 + (length / lukewarm_length).pow(2.4)) }

// Runs from sky blue through violet and red to gold. It goes on past 360, so that it only ever
// rises.
pub fn hue(length: F64) -> Int { (180.0 + 240.0 * warmth(length)).round().to_int_clamped() }

// The color of a band this long, for a saved picture. That may be opened by a program which knows
// only the older way to write a color, with commas and a hue below 360.
pub fn portable_color(length: F64) -> Text {
  "hsl({hue(length) % 360}, {saturation}%, {lightness}%)"
}

expect (hue(0.0), hue(4300.0), hue(1e6)) == (180, 300, 420)
expect portable_color(1e6) == "hsl(60, 100%, 66%)"

test "a longer band is never cooler" (length: u16, more: u16) {
  expect hue(F64(length) + F64(more)) >= hue(F64(length))
}
