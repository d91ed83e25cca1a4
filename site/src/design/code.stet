// A board at rest, as text that can be saved or put in a link.
//
// It's base64 of a version, the pegs, and then each band's number, repeat, dye and corners. A list
// of points begins with its size.
import ../rules/band { Band }
import ../rules/board { Board }
import ../rules/family { Dye, Family, Repeat }
import ../rules/geometry { Coordinate, Point }
import ./summary { bundles }

import codec

const version: u8 = 1
const untouched_mark = "untouched."

// It's worked on once the person has changed it in any way.
pub data Design { board: Board, is_worked_on: Bool }

pub fn encode(board: Board) -> Text {
  var bytes: List<u8> = [version]
  put_points(edit bytes, board.pegs)
  for at, bundle in bundles(board.settled()) {
    for band in bundle.bands {
      bytes.extend([u8(at + 1), u8(band.family.repeat), u8(Int(band.family.dye))])
      put_points(edit bytes, band.corners)
    }
  }

  codec.base64_url(bytes)
}

fn put_points(edit bytes: List<u8>, points: [Point]) {
  bytes.put_be32(u32(points.size))
  for point in points {
    bytes.put_be16(u16.wrap(point.x))
    bytes.put_be16(u16.wrap(point.y))
  }
}

// The text may come from anyone, so the board is built by the same rules as any other.
pub fn decode(text: Str) -> Board? {
  var reader = Reader { bytes: try codec.from_base64_exact(text, codec.base64_url_safe) }
  var board = Board()
  if reader.byte() != version { return none }
  for peg in try reader.points() {
    board.add_peg(peg) catch _ { return none }
  }

  while reader.at < reader.bytes.size {
    band = try reader.band()
    if not is_at_rest(band, board.pegs) { return none }
    board.add_band(band) catch _ { return none }
  }

  board
}

// A link can be cut short on its way, so it begins with the design's size.
pub fn to_link(board: Board) -> Text {
  design = encode(board)
  "{design.size}.{design}"
}

pub fn from_link(link: Str) -> Board? {
  // The earliest links have no size.
  (size, some(design)) = link.cut('.') else return decode(link)
  if size.to_int() == design.size { decode(design) } else { none }
}

// The earliest saves have no mark, and count as worked on.
pub fn to_saved(design: Design) -> Text {
  if design.is_worked_on { encode(design.board) } else { "{untouched_mark}{encode(design.board)}" }
}

pub fn from_saved(saved: Str) -> Design? {
  untouched = saved.strip_prefix(untouched_mark)
  Design { board: try decode(untouched else saved), is_worked_on: untouched is none }
}

fn is_at_rest(band: Band, pegs: [Point]) -> Bool {
  not band.corners.is_empty() and not band.is_slack(pegs)
}

type Reader { bytes: List<u8>, at: Int = 0 }

fn Reader.byte(edit self) -> u8? {
  @at += 1
  @bytes.get(@at - 1)
}

fn Reader.coordinate(edit self) -> Coordinate? {
  @at += 2
  Coordinate.of(i16.wrap(try @bytes.be16(@at - 2)))
}

fn Reader.points(edit self) -> List<Point>? {
  count = try @bytes.be32(@at)
  @at += 4
  var points = List<Point>()
  for _ in 0..count { points.push(Point(try @coordinate(), try @coordinate())) }
  points
}

fn Reader.band(edit self) -> Band? {
  family = Family {
    id: try @byte(),
    repeat: try Repeat.of(try @byte()),
    dye: try Dye.all.get(try @byte()),
  }

  Band(try @points(), family)
}
