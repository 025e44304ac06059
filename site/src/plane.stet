// Points in the orchard are in meters from the foot of the trunk, with y pointing up.
import vectors { Vec2 }

pub type Vector = Vec2<F64>

pub const gravity = 9.81
pub const zero = xy(0.0, 0.0)

pub fn xy(x: F64, y: F64) -> Vector { vectors.vec2(x, y) }

// The unit vector at an angle, in radians counterclockwise from straight up.
pub fn direction(angle: F64) -> Vector { xy(-angle.sin(), angle.cos()) }

pub fn angle_of(vector: Vector) -> F64 { (-vector.x).atan2(vector.y) }

pub fn limited(vector: Vector, length: F64) -> Vector {
  if vector.length() <= length { vector } else { vector * (length / vector.length()) }
}

pub fn mix(from: F64, to: F64, share: F64) -> F64 { from + (to - from) * share }
