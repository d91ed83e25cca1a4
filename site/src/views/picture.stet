// The board, drawn in its own units.
import ../design/marks { marks }
import ../design/paths { closed_path, open_path }
import ../design/plane { Spot, half_width, view_box }
import ../rules/band { Band }
import ../rules/clearance { peg_radius }
import ../state/clicks
import ../state/cursor
import ../state/desk
import ../state/draw
import ../state/hand
import ../state/highlights
import ../state/reshape
import ../state/studio
import ../state/touch { Touch }
import ./rubber { Rubber }
import ./windings { Windings }

import browser

fn touch_of(event: PointerEvent) -> Touch {
  edge = F64(half_width)
  pixel = 2.0 * edge / event.width
  Touch {
    device: :pointer(event.id),
    spot: Spot { x: event.x * pixel - edge, y: event.y * pixel - edge },
    tolerance: pixel * if event.touch { 8.0 } else { 5.0 },
    time: event.time_stamp,
  }
}

// A busy browser hands over several moves as one event. An old one can't say what they were.
fn moves_in(event: PointerEvent) -> List<Touch> {
  whole = browser.event_of(event.handle)?.as<browser.PointerEvent>() else return [touch_of(event)]
  parts = whole.get_coalesced_events() catch _ { [] }
  if parts.size < 2 { return [touch_of(event)] }

  (left, top) = (event.client_x - event.x, event.client_y - event.y)
  parts.map(it => touch_of(PointerEvent { ..event, x: it.client_x - left, y: it.client_y - top }))
}

fn press(event: PointerEvent) {
  if event.button != 0 { return }
  cursor.put_away()

  // The page notes every press too, but the board hears it first.
  clicks.note_press(event)
  hand.press(touch_of(event))
}

pub view Picture() {
  // Any copy of the picked band can be reshaped, so they all stand out from the rest.
  live reshaped_id = if hand.mode == :reshape { studio.picked?.id } else { none }

  <svg
    id="board"
    viewBox={view_box}
    role="application"
    aria-label="Pegboard. The arrow keys move, and Space presses or lets go."
    tabindex="0"
    class.reshaping={hand.mode == :reshape}
    class.on-peg={not highlights.pegs.is_empty()}
    class.on-band={highlights.grasp is not none or not reshape.bands_in_hand.is_empty()}
    on.keydown={cursor.hear(event)}
    on.blur={cursor.put_away()}
    on.pointerleave={hand.leave()}
    on.pointerdown={press(event)}
    on.pointermove={hand.move_through(moves_in(event))}
    on.pointerup={hand.release(touch_of(event))}
    on.pointercancel={hand.interrupt(:pointer(event.id))}
  >
    <Backdrop/>
    if studio.has_guides and hand.mode == :draw { <Marks/> }
    <g class="bands" class.dimmed={studio.picked is not none or not draw.line.is_empty()}>
      for at, band in desk.board.bands key at {
        if band.family.dye != :clear { <Fill band={reshape.bands_in_hand.get(at) else band}/> }
      }
      for at, band in desk.board.bands key at {
        if band.family.id != @reshaped_id { <Rubber band={band}/> }
      }
    </g>
    if hand.mode == :draw and studio.picked is some(bundle) { <Rubber band={bundle.bands[0]}/> }
    <g class="reshaped">
      for at, band in desk.board.bands key at {
        if band.family.id != @reshaped_id { continue }
        <Rubber
          band={reshape.bands_in_hand.get(at) else band}
          is_in_hand={reshape.bands_in_hand.has(at)}
        />
      }
    </g>
    if highlights.grasp is some(grasp) {
      <path class="in-reach" d={closed_path(desk.board.bands[grasp.band].corners)}/>
      <circle class="grasp" cx={grasp.point.x} cy={grasp.point.y} r="45"/>
    }
    if not draw.line.is_empty() {
      <path class="pen" d={open_path(draw.line)}/>
      <path class="pen way-home" d={open_path(draw.way_home)}/>
    }
    for at, peg in desk.board.pegs key at {
      if highlights.pegs.has(at) { <circle class="lit" cx={peg.x} cy={peg.y} r="140"/> }
      <circle class="peg" cx={peg.x} cy={peg.y} r={peg_radius} fill="url(#brass)"/>
    }
    // It's a ring, and on top, since the peg in hand is often over it.
    if highlights.mark is some(mark) {
      <circle class="lit-mark" cx={mark.x} cy={mark.y} r="85"/>
    }
    <Windings/>
    if cursor.is_shown {
      <circle class="cursor" cx={cursor.place.x} cy={cursor.place.y} r="95"/>
    }
  </svg>
}

view Backdrop() {
  <defs>
    <radialGradient id="felt">
      <stop offset="0" stop-color="#1b1a2e"/>
      <stop offset="1" stop-color="#100f1c"/>
    </radialGradient>
    <radialGradient id="brass" cx="0.36" cy="0.32" r="0.75">
      <stop offset="0" stop-color="#fffaf0"/>
      <stop offset="0.5" stop-color="#d9c9a6"/>
      <stop offset="1" stop-color="#7d6c4e"/>
    </radialGradient>
  </defs>
  <circle class="rim" r="3070" fill="url(#felt)"/>
}

view Marks() {
  <g class="marks">
    for at, mark in marks(desk.repeat) key at { <circle cx={mark.x} cy={mark.y} r="26"/> }
  </g>
}

view Fill(band: Band) {
  <path
    class="fill"
    d={closed_path(band.corners)}
    fill={band.family.dye.color}
    fill-opacity={band.family.opacity()}
  />
}
