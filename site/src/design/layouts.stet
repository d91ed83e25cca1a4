// The ways that pegs can be set out on a new board.
import ../rules/board { Board }
import ../rules/family { Repeat }
import ../rules/geometry { Point, center, distance }
import ./plane { point_near, polar }
import ./symmetry { turned }

import random

// This leaves room to draw round the outermost pegs.
const outermost = 2700.0

pub table Layout | label: Str {
  rings          | "Rings"
  honeycomb      | "Honeycomb"
  squares        | "Squares"
  scattered      | "Scattered"
  bare           | "No pegs"
}

// The repeat to use on this layout, which is the one that's wanted if the pegs allow it.
pub fn Layout.suited_repeat(self, wanted: Repeat) -> Repeat {
  match self {
    :honeycomb if 6 % wanted != 0 => 6
    :squares if 4 % wanted != 0 => 4
    else => wanted
  }
}

pub fn Layout.board(self, repeat: Repeat, seed: Int = 0) -> Board {
  pegs = match self {
    :rings => rings(if 12 % repeat == 0 { 12 } else { 8.round_up(repeat) })
    :honeycomb => lattice(670.0, 670.0 * 0.75.sqrt(), 0.5)
    :squares => lattice(630.0, 630.0, 0.0)
    :scattered => scatter(repeat, seed)
    :bare => List<Point>()
  }

  var board = Board()
  for peg in pegs {
    board.add_peg(peg) catch _ { panic("a layout leaves room for its pegs") }
  }

  board
}

fn rings(count: Int) -> List<Point> {
  [center]
    + ring(700.0, count, 0.0)
    + ring(1400.0, count, 0.5)
    + ring(2050.0, count, 0.0)
    + ring(outermost, 2 * count, 0.0)
}

// `shift` turns the ring by that share of the gap between its pegs.
fn ring(radius: F64, count: Int, shift: F64) -> List<Point> {
  List.filled_by(count, at => polar(radius, (F64(at) + shift) / F64(count)))
}

// Each column is moved down from the one before by `shift` of a gap.
fn lattice(gap: F64, column_width: F64, shift: F64) -> List<Point> {
  var pegs = List<Point>()
  for row in -4..=4 {
    for column in -4..=4 {
      (x, y) = (F64(column) * column_width, (F64(row) + F64(column) * shift) * gap)
      if x.hypot(y) <= outermost { pegs.push(point_near(x, y)) }
    }
  }

  pegs
}

fn scatter(repeat: Repeat, seed: Int) -> List<Point> {
  var rng = random.new(seed), pegs = List<Point>()
  for _ in 0..200 {
    first = polar(outermost * rng.float().sqrt(), rng.float())
    twins = List.filled_by(repeat, steps => turned(first, steps, repeat))
    if is_roomy(first, pegs) and is_roomy(first, twins[1..]) { pegs.append(twins) }
    if pegs.size >= 40 { break }
  }

  pegs
}

fn is_roomy(place: Point, pegs: [Point]) -> Bool { pegs.all(peg => distance(peg, place) > 480.0) }

test "every layout has the symmetry that it's used with" (
  layout: Layout,
  wanted: Repeat,
  seed: u16,
) {
  repeat = layout.suited_repeat(wanted)
  pegs = layout.board(repeat, seed: seed).pegs
  expect symmetry.is_symmetric(pegs, repeat)
  expect if layout == :bare { pegs.is_empty() } else { pegs.size >= 24 }
}
