// The switch between drawing bands and reshaping them, and the one for Guides.
import ../state/hand { Mode }
import ../state/studio

table label(mode: Mode) -> Str {
  :draw    => "Draw"
  :reshape => "Reshape"
}

// This is the line under the title.
pub table advice(mode: Mode) -> Str {
  :draw    => "Draw a loose loop among the pegs, and let go. Drag a peg to move it. Tap to add one, or to pull one out."
  :reshape => "Drag a band onto a peg, and let go to hook it on. To lift it off, tap the band and then one of its pegs."
}

pub view Modes() {
  <div class="switches">
    <div class="segmented" role="group" aria-label="Mode" inert={hand.is_busy}>
      for mode in Mode.all {
        <button aria-pressed={hand.mode == mode} on.click={hand.choose_mode(mode)}>
          {label(mode)}
        </button>
      }
    </div>
    <label inert={hand.is_busy}>
      <input
        type="checkbox"
        role="switch"
        checked={studio.has_guides}
        on.change={studio.choose_guides(checked)}
      />
      "Guides"
    </label>
  </div>
}
