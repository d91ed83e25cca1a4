import ./band { can_sweep }
import ./models { Hole, go_the_same_way, is_off_line, pegs_in }

// On so small a grid, corners and pegs are often in line, or level with each other.
test "cutting a corner that has no peg in it keeps the model's route" (
  holes: [Hole; 4],
  places: [Hole; 6],
) {
  corners = places.map(place => Point(place.column * 300, place.row * 300))
  pegs = pegs_in(holes, 200).filter(peg => is_off_line(corners, peg))
  for at, corner in corners {
    if can_sweep(before(corners, at), corner, after(corners, at), pegs) {
      expect go_the_same_way(corners[..at] + corners[at + 1..], corners, pegs)
    }
  }
}
