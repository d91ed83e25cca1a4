import ../rules/board { Refusal }
import ../rules/geometry { center }
import ../rules/models { board_of }
import ./marks { at_degrees, marks }

test "a new peg and its twins are on marks, whichever it's put on" {
  repeat = each(1, 2, 3, 4, 5, 6, 8, 12)
  for mark in marks(repeat) {
    pegs = with_pegs_on(Board(), mark, repeat).pegs
    expect pegs[0] == mark and pegs.all(peg => marks(repeat).has(peg))

    // Twelve don't fit round the smallest circle.
    is_crowded = repeat == 12 and marks(repeat)[1..25].has(mark)
    expect pegs.size == if mark == center { 1 } else if is_crowded { 6 } else { repeat }
  }
}

test "where twins would crowd each other, every other one goes in" {
  expected = List.filled_by(6, at => at_degrees(300, 60.0 * F64(at)))
  expect with_pegs_on(Board(), Point(0, -300), 12).pegs == expected
}

test "a mark needs just as much room as any other place" {
  mark = Point(0, -1500)
  expect with_pegs_on(board_of([Point(170, -1500)], []), mark, 6).pegs[1] == mark
  expect with_pegs_on(board_of([Point(169, -1500)], []), mark, 6) fails Refusal.no_room
  expect with_pegs_on(board_of([Point(169, 1500)], []), mark, 2).pegs[1..] == [mark]
}
