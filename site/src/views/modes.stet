// The switch between drawing bands and reshaping them.
import ../state/hand { Mode }

pub view Modes() {
  <div class="segmented" role="group" aria-label="Mode" inert={hand.is_busy}>
    for mode in Mode.all {
      <button aria-pressed={hand.mode == mode} on.click={hand.choose_mode(mode)}>
        {mode.label}
      </button>
    }
  </div>
}
