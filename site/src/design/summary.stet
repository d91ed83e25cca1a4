// What the page says about the bands.
import ../rules/band { Band }
import ../rules/board { Board }
import ../rules/family { Family }
import ../rules/geometry { Point, perimeter }
import ../rules/winding { count_turns, winding }
import ./bends { pegs_bent_round }
import ./copies { alike_groups }
import ./warmth { centimeters }

// The bands of one family. The first is the one that was drawn, unless that has slipped off.
pub data Bundle { key id: Int, family: Family, bands: List<Band> }

// In the order that they were drawn.
pub fn bundles(board: Board) -> List<Bundle> {
  var by_id = Map<Int, Bundle>()
  for band in board.bands {
    id = band.family.id
    by_id.get_or_insert(id, Bundle { id, family: band.family, bands: [] }).bands.push(band)
  }

  by_id.values().sorted_by(bundle => bundle.id)
}

// Such as "4 pegs, 31 cm", or "3–4 pegs, 28–31 cm" if the copies differ.
pub fn Bundle.measures(self, board: Board) -> Text {
  lines = alike_groups(board, @family).map(group => board.bands[group[0].band].corners)
  held = spread(lines.map(corners => pegs_bent_round(corners, board.pegs)))
  lengths = spread(lines.map(corners => centimeters(perimeter(corners))))
  "{held} {if held == "1" { "peg" } else { "pegs" }}, {lengths} cm"
}

fn spread(numbers: [Int]) -> Text {
  (some(least), some(most)) = (numbers.min(), numbers.max()) else panic("a bundle has a band")
  if least == most { "{least}" } else { "{least}–{most}" }
}

// `turns` is negative for counterclockwise.
pub data Winding { peg: Point, turns: Int }

// The pegs that a closed line winds round.
pub fn windings(corners: [Point], pegs: [Point]) -> List<Winding> {
  claim result.map(found => found.peg) == pegs.filter(peg => winding(corners, peg) != 0)
  claim every found in result {
    found.turns == winding(corners, found.peg) and found.turns != 0
  }

  var found_so_far = List<Winding>()
  for peg in pegs {
    turns = count_turns(corners, peg)
    if turns != 0 { found_so_far.push(Winding { peg, turns }) }
  }

  found_so_far
}
