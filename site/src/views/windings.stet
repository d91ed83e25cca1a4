// Shows how many times the line in hand, or else the picked band, winds round each peg.
import ../design/summary { windings }
import ../rules/geometry { Point }
import ../state/desk
import ../state/draw
import ../state/hand
import ../state/studio

live outline = if draw.line.is_empty() { picked_corners() } else { draw.line + draw.way_home }

fn picked_corners() -> List<Point> {
  if hand.mode == :reshape and studio.touched_copy() is some(band) { return band.corners }
  (studio.picked else return []).bands[0].corners
}

pub view Windings() {
  for at, winding in windings(@outline, desk.board.pegs) key at {
    <g
      class="winding"
      class.backward={winding.turns < 0}
      transform="translate({winding.peg.x} {winding.peg.y})"
    >
      <circle r="64"/>
      <text y="-105">"{if winding.turns < 0 { "−" } else { "+" }}{winding.turns.abs()}"</text>
    </g>
  }
}
