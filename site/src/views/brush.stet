// The choices that apply to whatever is done next, and to the band that's picked.
import ../design/plane { polar }
import ../design/symmetry { is_symmetric }
import ../rules/family { Dye, Repeat }
import ../state/desk
import ../state/studio

const repeats: List<Repeat> = [1, 2, 3, 4, 5, 6, 8, 12]

pub view Repeats() {
  <fieldset>
    <legend>"Repeat by rotation"</legend>
    <div class="choices">
      for repeat in repeats {
        <button
          class="plain repeat"
          aria-label={if repeat == 1 { "Don't repeat" } else { "Repeat {repeat} times" }}
          aria-pressed={desk.repeat == repeat}
          on.click={studio.choose_repeat(repeat)}
        >
          <svg viewBox="-120 -120 240 240" aria-hidden="true"><path d={spokes(repeat)}/></svg>
          "{repeat}"
        </button>
      }
    </div>
    if not is_symmetric(desk.board.pegs, desk.repeat) {
      <small class="muted">
        "These pegs don't repeat {desk.repeat} times, so copies may differ."
      </small>
    }
  </fieldset>
}

fn spokes(count: Repeat) -> Text {
  List
    .filled_by(count, at => polar(100.0, F64(at) / F64(count)))
    .map(tip => "M0 0L{tip.x} {tip.y}")
    .join("")
}

pub view Dyes() {
  <fieldset>
    <legend>"Fill"</legend>
    <div class="choices">
      for dye in Dye.all {
        <button
          class="plain"
          aria-label={dye.label}
          data-tip={dye.label}
          aria-pressed={studio.dye == dye}
          on.click={studio.choose_dye(dye)}
        >
          <svg class="swatch" viewBox="-12 -12 24 24" aria-hidden="true">
            <circle r="10" fill={dye.color}/>
            if dye == :clear { <path d="M-7 7L7 -7"/> }
          </svg>
        </button>
      }
    </div>
  </fieldset>
}
