// The board that's being worked on: its history, and its bands' coming to rest.
import extra/undo
import ../design/patterns
import ../rules/board { Board }
import ../rules/tighten { full_reach }

// A slack band's reach starts here, and doubles at a steady rate, so it creeps and then snaps.
const first_reach = 40.0
const doubling_ms = 85.0
const passes_a_frame = 2

// What Undo brings back.
pub type Step { board: Board, set_aside: Board? }

pub var board = patterns.opening()
pub var history = undo.History<Step>.new(max_steps: 200)

// One's own design waits here while someone else's is shown.
var set_aside: Board? = none

pub fn own_board() -> Board { @set_aside else @board }

// Counts the finished changes, which are the ones to save.
pub var edits = 0

// It's none while every band is at rest.
var reach: F64? = first_reach

// Makes a change that Undo can take back.
pub fn change(take next: Board) {
  before = @board.settled()
  @board = next
  @reach = first_reach
  finish_change(before)
}

// Shows a change that's still being made.
pub fn preview(take next: Board) { @board = next }

pub fn finish_change(take before: Board) {
  if @board.settled() == before { return }
  @history.record(Step { board: before, set_aside: @set_aside })
  @set_aside = none
  @edits += 1
}

// Shows someone else's board, which isn't an edit.
pub fn visit(take theirs: Board) {
  @history.record(this_step())
  @set_aside = own_board()
  @board = theirs
}

pub fn begin_with(take first: Board) {
  @history.clear()
  @set_aside = none
  @board = first
}

pub fn step_back() {
  var step = this_step()
  if @history.undo(edit step) { go_to(step) }
}

pub fn step_forward() {
  var step = this_step()
  if @history.redo(edit step) { go_to(step) }
}

fn this_step() -> Step { Step { board: @board.settled(), set_aside: @set_aside } }

fn go_to(take step: Step) {
  @board = step.board
  @set_aside = step.set_aside
  @edits += 1
}

pub fn prefers_stillness() -> Bool { Window.matches_media("(prefers-reduced-motion: reduce)") }

task settle {
  run while @reach is not none

  var last_frame = await Window.next_frame()
  loop {
    now = await Window.next_frame()

    // A hidden tab gets no frames, so a long gap counts as a short one.
    tighten_for(min(now - last_frame, 50.0))
    last_frame = now
  }
}

fn tighten_for(milliseconds: F64) {
  so_far = @reach else return
  @reach = so_far * (milliseconds / doubling_ms).exp2()
  if prefers_stillness() { @board.snap_tight() }
  for _ in 0..passes_a_frame {
    if not @board.tighten(so_far.to_int_clamped(0, full_reach)) { @reach = none }
  }

  @board.sweep_up()
}
