// The wheel's geometry. Angles are degrees clockwise from the top, and a notch is a sixth of a
// turn.
import ./neighbors { Neighbor }

pub const notch_degrees = 60.0
const degrees_per_radian = 57.29577951308232

// Notches count on past a full turn, so that the wheel never spins back to get from Fitz to Agnes.
pub fn start_at(notch: Int) -> Neighbor {
  claim Int(result) == notch.floor_mod(6)

  Neighbor.agnes.after(notch)
}

pub fn nearest_notch(from: Int, start: Neighbor) -> Int {
  claim start_at(result) == start and -3 <= result - from <= 3

  from + (Int(start) - from + 2).floor_mod(6) - 2
}

pub fn to_notches(degrees: F64) -> Int {
  (degrees / notch_degrees).round().to_int() else panic("an angle is always finite")
}

// Where a neighbor sits on the wheel before it's turned.
pub fn seat_angle(who: Neighbor) -> F64 { F64(Int(who)) * notch_degrees }

pub fn angle_of(right: F64, down: F64) -> F64 { right.atan2(-down) * degrees_per_radian }

// The shorter way round from one angle to another.
pub fn turn_between(from: F64, to: F64) -> F64 { to - from - 360.0 * ((to - from) / 360.0).round() }

// A point as SVG writes one.
pub fn point(radius: F64, degrees: F64) -> Text {
  radians = degrees / degrees_per_radian
  "{(radius * radians.sin()).to_fixed(1)} {(-radius * radians.cos()).to_fixed(1)}"
}

expect turn_between(170.0, -170.0) == 20.0
expect to_notches(angle_of(-10.0, -6.0)) == -1
expect point(10.0, 30.0) == "5.0 -8.7"
