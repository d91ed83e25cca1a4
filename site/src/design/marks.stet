// The regular places that Guides puts pegs on.
import ../rules/family { Repeat }
import ../rules/geometry { Point, center, squared_distance }
import ./plane { polar }
import ./symmetry { turned }

const circles = 9
const circle_gap = 300.0

const every_15_degrees: List<Point> = marks_on(24)
const every_18_degrees: List<Point> = marks_on(20)

// They go outward from the center, and clockwise from straight up round each circle.
fn marks_on(spokes: Int) -> List<Point> {
  [center] + List.filled_by(circles * spokes, at => {
    polar(F64(at / spokes + 1) * circle_gap, F64(at % spokes) / F64(spokes))
  })
}

pub fn marks(repeat: Repeat) -> [Point] {
  if repeat == 5 { every_18_degrees } else { every_15_degrees }
}

// Of marks that tie, it's the first.
pub fn mark_near(place: Point, repeat: Repeat) -> Point {
  claim marks(repeat).has(result)
  claim every mark in marks(repeat) {
    squared_distance(result, place) <= squared_distance(mark, place)
  }

  marks(repeat).min_by(mark => squared_distance(mark, place)) else panic("the center is a mark")
}

// Where the twin of a peg on this mark belongs. A mark is already rounded, so just turning it can
// miss the twin's own mark by a unit.
pub fn twin_mark(mark: Point, steps: Int, repeat: Repeat) -> Point {
  claim if steps == 0 { result == mark }
  claim if marks(repeat).has(mark) and repeat is 1..=6 | 8 | 12 { marks(repeat).has(result) }

  place = turned(mark, steps, repeat)

  // Only a hand-made link has these repeats, which fall between the spokes.
  if steps == 0 or repeat is 7 | 9 | 10 | 11 { place } else { mark_near(place, repeat) }
}
