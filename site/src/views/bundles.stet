// The list of the bands that are on the board.
import icons { Icon }
import ../design/paths { closed_path }
import ../design/summary { Bundle }
import ../design/warmth { hue }
import ../rules/geometry { perimeter }
import ../state/desk
import ../state/studio

pub view Bundles() {
  <section tabindex="-1">
    <header>
      <h2>"Bands"</h2>
      <small class="muted">"short" <span class="scale"></span> "stretched"</small>
    </header>
    <ul>
      for at, bundle in studio.bundles { <Row bundle={bundle} number={at + 1}/> }
    </ul>
    <small class="muted hint">
      if studio.bundles.is_empty() {
        "None yet. Try a figure of eight, or go twice round a peg."
      } else if studio.selected is none {
        "Pick one to see its windings, or to change it."
      } else {
        "Numbers count its turns round each peg: + is clockwise. Repeat and Fill now change this band."
      }
    </small>
  </section>
}

view Row(bundle: Bundle, number: Int) {
  live is_selected = studio.selected?.id == bundle.id

  <li class.selected={@is_selected}>
    <button
      class="plain pick"
      aria-pressed={@is_selected}
      on.click={studio.select(if @is_selected { none } else { bundle.id })}
    >
      <Thumbnail bundle={bundle}/>
      <span class="name">
        "Band {number}" if bundle.bands.size > 1 { " × {bundle.bands.size}" }
      </span>
      <small class="muted measures">{bundle.measures(desk.board)}</small>
    </button>
    <button
      class="ghost icon small"
      aria-label="Take off band {number}"
      data-tip="Take off"
      on.click={studio.take_off(bundle.id)}
    >
      <Icon name={icons.x}/>
    </button>
  </li>
}

view Thumbnail(bundle: Bundle) {
  <svg
    class="thumbnail"
    viewBox="-3100 -3100 6200 6200"
    aria-hidden="true"
    fill={bundle.family.dye.color}
  >
    for at, band in bundle.bands key at {
      <path d={closed_path(band.corners)} stroke="hsl({hue(perimeter(band.corners))} 100% 66%)"/>
    }
  </svg>
}
