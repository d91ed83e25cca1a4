// The switch between drawing bands and reshaping them, and the one for Guides.
import ../state/hand { Mode }
import ../state/studio

pub view Modes() {
  <div class="switches">
    <div class="segmented" role="group" aria-label="Mode" inert={hand.is_busy}>
      for mode in Mode.all {
        <button aria-pressed={hand.mode == mode} on.click={hand.choose_mode(mode)}>
          {mode.label}
        </button>
      }
    </div>
    <label inert={hand.is_busy}>
      <input
        type="checkbox"
        role="switch"
        checked={studio.has_guides}
        on.change={studio.choose_guides(checked)}
      />
      "Guides"
    </label>
  </div>
}
