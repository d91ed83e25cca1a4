// Lines, as SVG writes them.
import ../rules/geometry { Point }

pub fn open_path(line: [Point]) -> Text {
  var path = ""
  for at, point in line {
    path.add("{if at == 0 { "M" } else { "L" }}{point.x} {point.y}")
  }

  path
}

pub fn closed_path(corners: [Point]) -> Text {
  if corners.is_empty() { "" } else { "{open_path(corners)}Z" }
}

expect closed_path([Point(1, 2), Point(3, -4), Point(0, 9)]) == "M1 2L3 -4L0 9Z"
