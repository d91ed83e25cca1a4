// The choices that have been made, and the changes that can be made to the board with them.
import ../design/adding { with_pegs_near, with_pegs_on_marks }
import ../design/code { Design }
import ../design/course { Course }
import ../design/drag { Grip, is_unchanged, steps_a_frame }
import ../design/grasp { Bend, Grasp }
import ../design/guides { dragged_to_mark }
import ../design/handful { Handful }
import ../design/layouts { Layout }
import ../design/marks { mark_near }
import ../design/patterns
import ../design/pen { with_stroke }
import ../design/summary { Bundle }
import ../design/symmetry { repeat_of, repeated_anew, unused_family_id }
import ../design/twins { pull_twins }
import ../rules/band { Band }
import ../rules/board { Board, Refusal, max_bands, max_pegs }
import ../rules/family { Dye, Family, Repeat }
import ../rules/geometry { Point }
import ./desk

import widgets/toasts

const seeds = 1_000_000_000

pub var dye = Dye.teal
pub var has_guides = false

// A band is picked by its row or on the board. There, `touched` is the index of the copy.
data Pick { id: Int, touched: Int? = none }

var pick: Pick? = none

pub live bundles = summary.bundles(desk.board)
pub live picked: Bundle? = @bundles.first_where(bundle => bundle.id == @pick?.id)

// The picked band's copy that was touched. That's known by its index, so it can be lost when other
// bands go.
pub fn touched_copy() -> Band? {
  band = try desk.board.bands.get(try @pick?.touched)
  if band.family.id == @pick?.id { band } else { none }
}

pub fn pick_row(id: Int) { set_pick(Pick { id }) }

pub fn pick_copy(index: Int) {
  set_pick(Pick { id: desk.board.bands[index].family.id, touched: index })
}

pub fn unpick() { @pick = none }

// Repeat and Fill change to those of the band that's picked.
fn set_pick(next: Pick) {
  @pick = next
  if @picked is some(bundle) {
    desk.set_repeat(bundle.family.repeat)
    @dye = bundle.family.dye
  }
}

pub fn choose_repeat(chosen: Repeat) {
  if @picked is some(bundle) and bundle.family.repeat != chosen {
    next = repeated_anew(desk.board, bundle.bands[0], chosen) catch why { return explain(why) }
    desk.change(next)
  }

  desk.set_repeat(chosen)
}

pub fn choose_dye(chosen: Dye) {
  @dye = chosen
  var next = desk.board
  next.dye(@pick?.id else return, chosen)
  desk.change(next)
}

pub fn choose_guides(is_on: Bool) { @has_guides = is_on }

pub fn take_off(id: Int) {
  var next = desk.board
  next.take_off(id)
  desk.change(next)
}

pub fn clear() {
  var next = desk.board
  for bundle in @bundles { next.take_off(bundle.id) }
  desk.change(next)
}

pub fn lay_out(layout: Layout) {
  suited = layout.suited_repeat(desk.repeat)
  start_from(layout.board(suited, seed: Random.below(seeds)), suited)
}

pub fn surprise() {
  (next, suited) = patterns.surprise(Random.below(seeds))
  start_from(next, suited)
}

pub fn bring_back(board: Board) {
  desk.replace_with(Design { board, is_worked_on: true }, brought_back: code.encode(board))
  suit_board()
}

pub fn visit(board: Board) {
  desk.visit(board)
  suit_board()
}

// For a board that has come from elsewhere, go on with its newest band's repeat, or else its pegs'.
pub fn suit_board() {
  unpick()
  desk.set_repeat(@bundles.last()?.family.repeat else repeat_of(desk.board.pegs))
}

fn start_from(take next: Board, suited: Repeat) {
  unpick()
  desk.replace_with(Design { board: next, is_worked_on: false })
  desk.set_repeat(suited)
}

pub fn add_loop(stroke: [Point]) {
  unpick()
  family = Family { id: unused_family_id(desk.board), repeat: desk.repeat, dye: @dye }
  next = with_stroke(desk.board, stroke, family) catch why { return explain(why) }
  if not next.settled().bands.any(band => band.family == family) {
    toasts.show("That loop wasn't caught on any peg.")
  }

  desk.change(next)
}

pub fn add_peg(place: Point) {
  if not @has_guides { return add_peg_at(place) }
  next = with_pegs_on_marks(desk.board, mark_near(place, desk.repeat), desk.repeat) catch why {
    if why != :no_room { return explain(why) }
    say_off_mark("That peg")
    return add_peg_at(place)
  }

  desk.change(next.settled())
}

fn add_peg_at(place: Point) {
  next = with_pegs_near(desk.board, place, desk.repeat) catch why { return explain(why) }
  desk.change(next.settled())
}

pub fn pull_peg(peg: Point) {
  var next = desk.board
  pull_twins(edit next, peg, desk.repeat)
  desk.change(next)
}

// Only a taut band can be pushed about, so any that are still shrinking finish at once.
pub fn grab(peg: Point) -> Course {
  desk.preview(desk.board_at_rest())
  Course(Grip(peg, desk.repeat, desk.board.pegs), desk.board.pegs)
}

// Takes the peg a frame's worth of steps along its course.
pub fn drag(edit course: Course) {
  if course.places.is_empty() { return }
  next = course.follow(desk.board, steps_a_frame(desk.board, course.grip)) catch _ {
    return say_held_back()
  }

  if next != desk.board { desk.preview(next) }
}

// With Guides on, it's where the held peg would go if it were let go here.
pub fn mark_for(grip: Grip) -> Point? {
  if @has_guides { mark_near(grip.peg(desk.board.pegs), grip.repeat) } else { none }
}

// This is for a peg that's been let go, and has finished its path.
pub fn put_down(grip: Grip, start: Board) {
  claim after dragged_to_mark returned none { toasts.show called }

  mark = mark_for(grip) else return
  match dragged_to_mark(desk.board, grip, mark) {
    some(next) => desk.preview(if is_unchanged(next, start) { start } else { next })
    none => say_off_mark(if grip.twins.size == 1 { "That peg" } else { "That peg or a twin" })
  }
}

pub fn take_hold(grasp: Grasp) -> Handful {
  pick_copy(grasp.band)
  Handful(desk.board, grasp)
}

pub fn lift_off(bend: Bend) {
  pick_copy(bend.tapped)
  lift(Handful(desk.board, bend.grasp), bend.peg)
}

pub fn lift(handful: Handful, peg: Point) {
  next = handful.lifted(peg) catch _ {
    toasts.show("That lift would give the bands too many turns, so nothing has changed.")
    return
  }

  desk.change(next.settled())
  match handful.copies_staying(peg) {
    0 => {}
    1 => toasts.show("1 copy stayed as it was.")
    count => toasts.show("{count} copies stayed as they were.")
  }
}

action say_held_back() {
  skip if running

  toasts.show("The bands won't stretch any further that way.")
  await sleep(5s)
}

fn say_off_mark(peg: Str) {
  toasts.show("{peg} couldn't go on its mark, so the guides weren't used.")
}

fn explain(refusal: Refusal) {
  toasts.show(match refusal {
    :no_room => "There's no room for a peg there."
    :too_many_pegs => "A board holds up to {max_pegs} pegs. Pull some out first."
    :too_many_bands => "A board holds up to {max_bands} bands. Take some off first."
  })
}
