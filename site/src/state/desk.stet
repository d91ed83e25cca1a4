// The board that's being worked on: its history, its Repeat, and its bands' coming to rest.
import extra/undo
import ../design/code { Design }
import ../design/patterns
import ../rules/board { Board }
import ../rules/family { Repeat }
import ../rules/tighten { full_reach }
import ./earlier

// A slack band's reach starts here, and doubles at a steady rate, so it creeps and then snaps.
const first_reach = 40.0
const doubling_ms = 85.0
const passes_a_frame = 2

// What Undo brings back. Its boards are at rest. One's own stays here while someone else's is
// shown. `design_number` goes up each time that another design is put on the board.
pub type Step { own: Design, shared: Board? = none, design_number: Int = 0 }

// This is what's drawn, so it may be slack, or partway through a drag.
pub var board = patterns.opening()
pub var history = undo.History<Step>.new(max_steps: 200)

var step = Step { own: Design { board: @board.settled(), is_worked_on: false } }

pub fn own_design() -> Design { @step.own }

pub fn board_at_rest() -> Board { @step.shared else @step.own.board }

// Each design has a Repeat of its own, which is kept here by the design's number. That's outside
// the history, so choosing one isn't a change, and Undo finds a design with the one that it last
// had.
var repeats: List<Repeat> = [6]

pub live repeat = @repeats[@step.design_number]

pub fn set_repeat(chosen: Repeat) { @repeats[@step.design_number] = chosen }

// Counts the finished changes, which are the ones to save.
pub var edits = 0

// It's none while every band is at rest.
var reach: F64? = first_reach

// Makes a change that Undo can take back.
pub fn change(take next: Board) {
  before = @board.settled()
  @board = next
  @reach = first_reach
  finish_change(before)
}

// Shows a change that's still being made.
pub fn preview(take taut: Board) {
  @board = taut
  @reach = none
}

pub fn finish_change(before: Board) {
  after = @board.settled()
  if after == before { return }
  if @step.shared is not none { keep_own(none) }
  go_on_to(Design { board: after, is_worked_on: true })
}

// Puts another design on the board, as a change that Undo can take back. `brought_back` is its
// text in Earlier designs, if it has come from there.
pub fn replace_with(next: Design, brought_back: Text? = none) {
  @board = next.board
  @reach = first_reach
  own = Design { ..next, board: next.board.settled() }
  if brought_back is none and @step.own == own and @step.shared is none { return }
  keep_own(brought_back)
  go_on_to(own)
  number_new_design()
}

// It starts with the Repeat of the one before. Any later designs have gone, along with Redo.
fn number_new_design() {
  number = @step.design_number + 1
  @repeats = @repeats[..number] + [@repeat]
  @step.design_number = number
}

fn keep_own(brought_back: Text?) {
  if @step.own.is_worked_on { earlier.keep(@step.own.board, brought_back) }
}

fn go_on_to(take own: Design) {
  @history.record(@step)
  @step = Step { own, design_number: @step.design_number }
  @edits += 1
}

// Shows someone else's board, which isn't an edit.
pub fn visit(take theirs: Board) {
  @history.record(@step)
  @step.shared = theirs
  number_new_design()
  @board = theirs
}

pub fn begin_with(first: Design) {
  @history.clear()
  @repeats = [@repeat]
  @step = Step { own: first }
  @board = first.board
}

pub type Way = back | forward

// Undo or Redo.
pub fn take_step(way: Way) {
  has_moved = match way {
    :back => @history.undo(edit @step)
    :forward => @history.redo(edit @step)
  }

  if not has_moved { return }
  @board = board_at_rest()
  @edits += 1
}

pub fn prefers_stillness() -> Bool { Window.matches_media("(prefers-reduced-motion: reduce)") }

task settle {
  run while @reach is not none

  var last_frame = await Window.next_frame()
  loop {
    now = await Window.next_frame()

    // A hidden tab gets no frames, so a long gap counts as a short one.
    tighten_for(min(now - last_frame, 50.0))
    last_frame = now
  }
}

fn tighten_for(milliseconds: F64) {
  so_far = @reach else return
  @reach = so_far * (milliseconds / doubling_ms).exp2()
  if prefers_stillness() { @board.snap_tight() }
  for _ in 0..passes_a_frame {
    if not @board.tighten(so_far.to_int_clamped(0, full_reach)) { @reach = none }
  }

  @board.sweep_up()

  // It's the same shape, but the frames would otherwise decide which corner a band begins with.
  if @reach is none { @board = board_at_rest() }
}
