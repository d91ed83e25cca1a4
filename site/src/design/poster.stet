// A design as an SVG file of its own.
import ../rules/band { Band }
import ../rules/board { Board }
import ../rules/clearance { peg_radius }
import ../rules/geometry { Point, perimeter }
import ./paths { closed_path }
import ./warmth { portable_color }

import markup

pub fn poster(board: Board) -> Text {
  bands = board.settled().bands
  picture: Html = """
    <svg xmlns="http://www.w3.org/2000/svg" viewBox="-3200 -3200 6400 6400">
    <rect x="-3200" y="-3200" width="6400" height="6400" fill="#100f1c"/>
    {bands.filter(band => band.family.dye != :clear).map(fill)}
    <g fill="none" stroke-linejoin="round">{bands.map(rubber)}</g>
    <g fill="#d9c9a6">{board.pegs.map(peg)}</g>
    </svg>
    """
  picture.text()
}

fn fill(band: Band) -> Html {
  """
    <path d="{closed_path(band.corners)}" fill="{band.family.dye.color}"
    fill-opacity="{band.family.opacity()}" style="mix-blend-mode: screen"/>
    """
}

fn rubber(band: Band) -> Html {
  path = closed_path(band.corners)
  """
    <g stroke="{portable_color(perimeter(band.corners))}">
    <path d="{path}" stroke-width="66" stroke-opacity="0.18"/>
    <path d="{path}" stroke-width="22"/>
    </g>
    """
}

fn peg(place: Point) -> Html {
  "<circle cx=\"{place.x}\" cy=\"{place.y}\" r=\"{peg_radius}\"/>"
}
