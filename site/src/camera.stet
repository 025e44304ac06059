// Fits the orchard into a canvas of any size.
import ./plane { Vector, xy }

// This much of the orchard is always in view, in meters.
pub const half_width = 4.0
pub const top = 5.75
pub const bottom = -1.0

// The canvas's size, in CSS pixels.
pub data Camera { width: F64, height: F64 }

// Pixels to a meter.
pub fn Camera.scale(self) -> F64 { min(@width / (2.0 * half_width), @height / (top - bottom)) }

// The pixel at the foot of the trunk. Most of any spare height goes to the sky.
pub fn Camera.origin(self) -> Vector {
  spare = @height - (top - bottom) * @scale()
  xy(@width / 2.0, top * @scale() + spare * 0.75)
}

pub fn Camera.to_pixel(self, point: Vector) -> Vector {
  @origin() + xy(point.x, -point.y) * @scale()
}

pub fn Camera.to_point(self, pixel: Vector) -> Vector {
  offset = (pixel - @origin()) / @scale()
  xy(offset.x, -offset.y)
}

pub fn Camera.top_right(self) -> Vector { @to_point(xy(@width, 0.0)) }
pub fn Camera.bottom_left(self) -> Vector { @to_point(xy(0.0, @height)) }
