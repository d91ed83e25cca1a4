// Reshape, from press to release. A tap picks a band, or lifts the picked one off a peg. A press
// that moves takes hold of a band, and letting go on a peg lifts it over that.
import ../design/grasp { Bend, Grasp, band_near, bend_near }
import ../design/handful { Handful }
import ../design/plane { Spot }
import ../rules/band { Band }
import ../rules/geometry { Point }
import ./desk
import ./studio
import ./touch { Stage, Touch, peg_under }

import widgets/toasts

// The bands have been led as far as the `latest` touch.
data Holding { handful: Handful, latest: Touch }

type Gesture = idle | holding(Holding) | empty_handed

var gesture = Gesture.idle

pub live is_busy = @gesture is not :idle

// These are drawn in place of the board's bands that have the same indexes.
pub live bands_in_hand = match @gesture {
  :holding(holding) => holding.handful.bands()
  else => Map<Int, Band>()
}

// The indexes of the pegs that those would be lifted over, if they were let go now.
pub live pegs_to_lift_over = match @gesture {
  :holding(holding) if peg_to_lift_over(holding.latest) is some(peg) =>
    holding.handful.pegs_for(peg)
  else => List<Int>()
}

pub fn hear(stage: Stage) {
  match stage {
    // Only a taut band can be held, so any that are still shrinking finish at once.
    :press => desk.preview(desk.board_at_rest())
    :tap(touch) => tap(touch)
    :set_off(start) => @gesture = take_hold(start)
    :move(touches) => lead(touches)
    :let_go => let_go()
    :cancel => @gesture = :idle
  }
}

fn tap(touch: Touch) {
  if bend_under(touch) is some(bend) { return studio.lift_off(bend) }
  if band_under(touch) is some(grasp) { studio.pick_copy(grasp.band) } else { studio.unpick() }
}

fn take_hold(start: Touch) -> Gesture {
  grasp = band_under(start) else return :empty_handed
  :holding(Holding { handful: studio.take_hold(grasp), latest: start })
}

fn lead(touches: [Touch]) {
  if edit @gesture is :holding(holding) {
    if touches.last() is some(touch) { holding.latest = touch }
    holding.handful.lead(touches.map(touch => touch.spot)) catch _ {
      toasts.show("That's as far as a band can be led, so it has snapped back.")
      @gesture = :idle
    }
  }
}

fn let_go() {
  if @gesture is :holding(holding) and peg_to_lift_over(holding.latest) is some(peg) {
    studio.lift(holding.handful, peg)
  }

  @gesture = :idle
}

// A pointer that has left the board isn't on a peg at its rim.
fn peg_to_lift_over(touch: Touch) -> Point? {
  peg = try peg_under(touch)
  if touch.spot.distance(Spot.of(peg)) <= touch.reach() { peg } else { none }
}

pub fn band_under(touch: Touch) -> Grasp? {
  band_near(desk.board, touch.place(), touch.reach(), studio.picked?.id)
}

// The picked band's bend that a tap here would lift.
pub fn bend_under(touch: Touch) -> Bend? {
  bend_near(desk.board, touch.place(), try peg_under(touch), try studio.picked?.family)
}
