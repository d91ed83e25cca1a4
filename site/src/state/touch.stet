// Where a mouse, a finger or the keys' pointer is on the board, at one event.
import ../design/plane { Spot }
import ../rules/collar { collar_radius }
import ../rules/geometry { Point, distance, squared_distance }
import ./desk

pub type Device = keys | pointer(id: Int)

// `tolerance` is how far this pointer may be from what it means, which is more for a finger.
// `time` is its event's stamp.
pub data Touch { device: Device, spot: Spot, tolerance: F64, time: F64 }

pub fn Touch.place(self) -> Point { @spot.point() }

// A peg or a band that's this near is touched.
pub fn Touch.reach(self) -> F64 { F64(collar_radius) + @tolerance }

pub fn peg_under(touch: Touch) -> Point? {
  peg = try desk.board.pegs.min_by(peg => squared_distance(peg, touch.place()))
  if distance(peg, touch.place()) <= touch.reach() { peg } else { none }
}

// What a mode hears of a gesture. After `press` comes either `tap`, or else `set_off` and some
// moves and `let_go`. The first of those moves has the whole path since the press. `cancel` can
// come at any time. A mode ignores a move or a `let_go` while it has nothing in hand.
pub type Stage = press | tap(Touch) | set_off(from: Touch) | move(List<Touch>) | let_go | cancel
