// One band, with its glow and its twang.
import ../design/twang { span_count, swing_after, swung_path, twang_ms }
import ../design/warmth { warmth }
import ../rules/band { Band }
import ../rules/geometry { perimeter }
import ../state/desk
import ../state/sound
import ./warm { Warm }

pub view Rubber(band: Band, is_in_hand: Bool = false) {
  var swing = 0.0

  live length = perimeter(band.corners)
  live is_slack = not is_in_hand and band.is_slack(desk.board.pegs)
  live spans = span_count(band.corners)
  live path = swung_path(band.corners, desk.board.pegs, if @is_slack { 0.0 } else { @swing })

  task quiver {
    run while not @is_slack
    restart on @spans

    sound.pluck(warmth(@length))
    if desk.prefers_stillness() { return }

    start = await Window.next_frame()
    var elapsed = 0.0
    while elapsed < twang_ms {
      elapsed = await Window.next_frame() - start
      @swing = swing_after(elapsed)
    }
  }

  // The glow is two wide, faint strokes, since a blur would be too slow to drag.
  <Warm length={@length} class="band" class.slack={@is_slack}>
    <path class="halo" d={@path}/>
    <path class="glow" d={@path}/>
    <path class="rubber" d={@path}/>
  </Warm>
}
