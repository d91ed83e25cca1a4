// Where a mouse, a finger or the keys' pointer is on the board, at one event.
import ../design/plane { Spot }
import ../rules/collar { collar_radius }
import ../rules/geometry { Point, distance, squared_distance }
import ./desk

pub type Device = keys | pointer(id: Int)

// `tolerance` is how far this pointer may be from what it means, which is more for a finger.
// `time` is its event's stamp.
pub data Touch { device: Device, spot: Spot, tolerance: F64, time: F64 }

pub fn Touch.place(self) -> Point { @spot.point() }

// A peg or a band that's this near is touched.
pub fn Touch.reach(self) -> F64 { F64(collar_radius) + @tolerance }

pub fn peg_under(touch: Touch) -> Point? {
  peg = try desk.board.pegs.min_by(peg => squared_distance(peg, touch.place()))
  if distance(peg, touch.place()) <= touch.reach() { peg } else { none }
}
