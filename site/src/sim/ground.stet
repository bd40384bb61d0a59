// The simulation works in meters, as floats, and the rules in whole millimeters. This joins the
// two.
import vectors { Vec2, vec2 }
import ../rules/geometry { Point, Segment, farthest, point }

pub type Vec = Vec2<F64>

pub const still: Vec = vec2(0.0, 0.0)
pub const eastward: Vec = vec2(1.0, 0.0)

pub const ticks_per_second = 20
pub const tick_seconds = 1.0 / F64(ticks_per_second)

pub fn meters(millimeters: Int) -> F64 { F64(millimeters) / 1000 }

pub spec fn is_on_the_ground(at: Vec) -> Bool { at.x.abs() < 101 and at.y.abs() < 101 }

pub fn to_vec(spot: Point) -> Vec {
  claim is_on_the_ground(result)
  claim (result.x * 1000 - F64(spot.x)).abs() <= 1e-6
  claim (result.y * 1000 - F64(spot.y)).abs() <= 1e-6

  vec2(meters(spot.x), meters(spot.y))
}

pub fn to_point(at: Vec) -> Point { point(to_millimeters(at.x), to_millimeters(at.y)) }

fn to_millimeters(length: F64) -> Int {
  (length * 1000).round().to_int_clamped(-farthest, farthest)
}

pub fn distance(a: Vec, b: Vec) -> F64 { (b - a).length_squared().sqrt() }

pub fn direction(from: Vec, to: Vec) -> Vec { (to - from).normalize_or_zero() }

pub fn limited(vector: Vec, longest: F64) -> Vec {
  length = vector.length()
  if length > longest { vector * (longest / length) } else { vector }
}

pub fn turned_toward(heading: Vec, wanted: Vec, most_radians: F64) -> Vec {
  angle = heading.cross(wanted).atan2(heading.dot(wanted)).clamp(-most_radians, most_radians)
  heading.rotate(vec2(angle.cos(), angle.sin()))
}

pub fn nearest_on(rail: Segment, at: Vec) -> Vec {
  start = to_vec(rail.from)
  along = to_vec(rail.to) - start
  start + along * ((at - start).dot(along) / along.length_squared()).clamp(0.0, 1.0)
}

pub fn distance_to(rail: Segment, at: Vec) -> F64 { distance(nearest_on(rail, at), at) }

// This goes from 0 at `from` to 1 at `to`, and is level beyond them.
pub fn ramp(value: F64, from: F64, to: F64) -> F64 {
  ((value - from) / (to - from)).clamp(0.0, 1.0)
}
