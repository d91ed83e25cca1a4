// The ways to begin again.
import ../design/layouts { Layout }
import ../state/desk
import ../state/studio

import icons { Icon }
import widgets/menus

pub view Starts(on.browse) {
  <div class="starts">
    <button class="primary" on.click={studio.surprise()}>
      <Icon name={icons.sparkles}/>"Surprise me"
    </button>
    <menus.Menu>
      view label() { "New board" }
      for layout in Layout.all {
        <menus.MenuItem on.click={studio.lay_out(layout)}>{layout.label}</menus.MenuItem>
      }
    </menus.Menu>
    <button
      data-tip="Take every band off"
      disabled={desk.board.bands.is_empty()}
      on.click={studio.clear()}
    >
      "Clear"
    </button>
    <button aria-haspopup="dialog" on.click={on.browse()}>
      <Icon name={icons.images}/>"Earlier designs"
    </button>
  </div>
}
