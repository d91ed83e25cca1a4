// The board that's being worked on, and the changes that can be made to it.
import widgets/toasts
import ../design/drag { Grip, dragged }
import ../design/layouts
import ../design/summary
import ../design/symmetry { repeated_anew, unused_family_id, with_loop }
import ../design/twins { pull_twins, with_pegs_at }
import ../rules/board { Board, Refusal, max_bands, max_pegs }
import ../rules/family { Dye, Family, Repeat }
import ../rules/geometry { Point }
import ../rules/tighten { full_reach }

// A slack band's reach starts here, and doubles at a steady rate, so it creeps and then snaps.
const first_reach = 90.0
const doubling_ms = 130.0
const passes_a_frame = 2

pub var board = layouts.rings()
pub var repeat: Repeat = 6
pub var dye = Dye.teal

var selected_id: Int? = none

pub live bundles = summary.bundles(@board)
pub live selected: summary.Bundle? = @bundles.first_where(bundle => bundle.id == @selected_id)

// It's none while every band is at rest.
var reach: F64? = none

task settle {
  run while @reach is not none

  var last_frame = await Window.next_frame()
  loop {
    now = await Window.next_frame()

    // A hidden tab gets no frames, so a long gap counts as a short one.
    tighten_for(min(now - last_frame, 50.0))
    last_frame = now
  }
}

fn tighten_for(milliseconds: F64) {
  so_far = @reach else return
  @reach = so_far * (milliseconds / doubling_ms).exp2()
  for _ in 0..passes_a_frame {
    if not @board.tighten(so_far.to_int_clamped(0, full_reach)) { @reach = none }
  }

  @board.sweep_up()
}

pub fn select(id: Int?) {
  @selected_id = id
  if @selected is some(bundle) {
    @repeat = bundle.family.repeat
    @dye = bundle.family.dye
  }
}

pub fn choose_repeat(chosen: Repeat) {
  if @selected is some(bundle) and bundle.family.repeat != chosen {
    @board = repeated_anew(@board, bundle.bands[0], chosen) catch refusal {
      return explain(refusal)
    }

    @reach = first_reach
  }

  @repeat = chosen
}

pub fn choose_dye(chosen: Dye) {
  if @selected_id is some(id) { @board.dye(id, chosen) }
  @dye = chosen
}

pub fn take_off(id: Int) { @board.take_off(id) }

pub fn add_loop(line: [Point]) {
  @selected_id = none
  family = Family { id: unused_family_id(@board), repeat: @repeat, dye: @dye }
  @board = with_loop(@board, line, family) catch refusal { return explain(refusal) }
  @reach = first_reach
}

pub fn add_peg(place: Point) {
  @board = with_pegs_at(@board, place, @repeat).settled() catch refusal { return explain(refusal) }
}

pub fn pull_peg(peg: Point) {
  pull_twins(edit @board, peg, @repeat)
  @reach = first_reach
}

// Only a taut band can be pushed about, so any that are still shrinking finish at once.
pub fn grab(peg: Point) -> Grip {
  @board = @board.settled()
  Grip(peg, @repeat, @board.pegs)
}

// Returns false if the bands hold the peg back.
pub fn drag(grip: Grip, target: Point, most_steps: Int) -> Bool {
  @board = dragged(@board, grip, target, most_steps: most_steps) catch _ { return false }
  true
}

pub fn abandon_drag(take start: Board) { @board = start }

fn explain(refusal: Refusal) {
  toasts.show(match refusal {
    :no_room => "There's no room for a peg there."
    :too_many_pegs => "A board holds up to {max_pegs} pegs. Pull some out first."
    :too_many_bands => "A board holds up to {max_bands} bands. Take some off first."
  })
}
