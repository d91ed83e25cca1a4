import ../rules/models { closed_round, scribble }
import ./adding { with_pegs_near }
import ./layouts { Layout }
import ./patterns
import ./symmetry { with_loop }

test "a design reads back exactly" (places: List<(i8, i8)>, repeat: Repeat, dye: Dye) {
  bare = Layout.squares.board(4)
  board =
    with_loop(bare, closed_round(bare.pegs, scribble(places, 500)), Family { id: 1, repeat, dye })
  expect decode(encode(board)) == board.settled()
}

// Links that people have already shared depend on these.
expect decode("AQAAAAEAZP-c")?.pegs == [Point(100, -100)]
expect from_link(each("AQAAAAEAZP-c", "12.AQAAAAEAZP-c"))?.pegs == [Point(100, -100)]
expect Dye.all.map(dye => dye.name).join(" ") == "clear rose amber lime teal blue violet pearl"

expect decode("") is none and decode("not a design") is none and decode("AgAAAAEAZP-c") is none

test "a save says whether its design was worked on" (layout: Layout, is_worked_on: Bool) {
  design = Design { board: layout.board(6), is_worked_on }
  expect from_saved(to_saved(design)) == design
}

// Designs that people have already saved look like this.
expect from_saved("AQAAAAEAZP-c")?.is_worked_on == true

test "a link is read only if it's whole" (places: [(i8, i8); 4], repeat: Repeat) {
  bare = with_pegs_near(Board(), Point(0, 700), repeat)
  board = with_loop(bare, closed_round(bare.pegs, scribble(places, 500)), Family { id: 1, repeat })
  link = to_link(board)
  expect from_link(link) == board.settled()
  for size in 0..link.size { expect from_link(link[..size]) is none }
}

fn opening_bytes() -> List<u8> {
  codec.from_base64_exact(encode(patterns.opening()), codec.base64_url_safe)
    else panic("it's base64")
}

test "a band that has left its pegs is refused" {
  var bytes = opening_bytes()
  bytes[bytes.size - 1] ^= 1
  expect decode(codec.base64_url(bytes)) is none
}

test "a damaged design is refused, or else is a board at rest" (at: u16, byte: u8) {
  var bytes = opening_bytes()
  bytes[at % bytes.size] = byte
  if decode(codec.base64_url(bytes)) is some(board) { expect board.settled() == board }
}
