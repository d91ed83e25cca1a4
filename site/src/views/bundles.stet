// The list of the bands that are on the board.
import icons { Icon }
import ../design/summary { Bundle }
import ../state/desk
import ../state/studio
import ./miniature { Miniature }

pub view Bundles() {
  <section tabindex="-1">
    <header>
      <h2>"Bands"</h2>
      <small class="muted">"short" <span class="scale"></span> "stretched"</small>
    </header>
    <ul>
      for at, bundle in studio.bundles { <Row bundle={bundle} number={at + 1}/> }
    </ul>
    <small class="muted hint">
      if studio.bundles.is_empty() {
        "None yet. Try a figure of eight, or go twice round a peg."
      } else if studio.picked is none {
        "Pick one to see its windings, or to change it."
      } else {
        "Numbers count its turns round each peg: + is clockwise. Repeat and Fill now change this band."
      }
    </small>
  </section>
}

view Row(bundle: Bundle, number: Int) {
  live is_picked = studio.picked?.id == bundle.id

  <li class.picked={@is_picked}>
    <button
      class="plain pick"
      aria-pressed={@is_picked}
      on.click={if @is_picked { studio.unpick() } else { studio.pick_row(bundle.id) }}
    >
      <Miniature class="thumbnail" bands={bundle.bands} fill={bundle.family.dye.color}/>
      <span class="name">
        "Band {number}" if bundle.bands.size > 1 { " × {bundle.bands.size}" }
      </span>
      <small class="muted measures">{bundle.measures(desk.board)}</small>
    </button>
    <button
      class="ghost icon small"
      aria-label="Take off band {number}"
      data-tip="Take off"
      on.click={studio.take_off(bundle.id)}
    >
      <Icon name={icons.x}/>
    </button>
  </li>
}
