// A small picture of some bands, for a band's row or an earlier design. Its caller's class gives it
// a size, and the width of its lines.
import ../design/paths { closed_path }
import ../design/plane { view_box }
import ../rules/band { Band }
import ../rules/geometry { Point, perimeter }
import ./warm { Warm }

pub view Miniature(bands: [Band], pegs: [Point] = [], ...svg) {
  <svg viewBox={view_box} aria-hidden="true" ...>
    for at, band in bands key at {
      <Warm length={perimeter(band.corners)}>
        <path
          d={closed_path(band.corners)}
          fill={band.family.dye.color}
          fill-opacity={band.family.opacity()}
        />
      </Warm>
    }
    if not pegs.is_empty() {
      <path class="dots" d={pegs.map(peg => "M{peg.x} {peg.y}h0").join("")}/>
    }
  </svg>
}
