// Strokes and shapes that the painters share. They all work in the orchard's meters.
import browser
import math { tau }
import ../camera { Camera }
import ../plane { Vector }

pub type Pen = CanvasRenderingContext2D

// A finer canvas than this costs more to paint than it adds to the picture.
const finest_pixel_ratio = 2.0

// Gives a canvas a pixel for each one that it covers on the screen.
pub fn fit(canvas: HTMLCanvasElement) -> Camera {
  camera = Camera {
    width: F64(max(canvas.client_width, 1)),
    height: F64(max(canvas.client_height, 1)),
  }

  ratio = min(window.device_pixel_ratio, finest_pixel_ratio)
  width = (camera.width * ratio).round().to_int_clamped(1, 16_384)
  height = (camera.height * ratio).round().to_int_clamped(1, 16_384)
  if canvas.width != width { canvas.width = width }
  if canvas.height != height { canvas.height = height }
  camera
}

// Wipes the canvas, and sets the pen to draw in meters with y pointing up.
pub fn begin(pen: Pen, camera: Camera) {
  pen.reset_transform()
  pen.clear_rect(0, 0, pen.canvas.width, pen.canvas.height)
  ratio = F64(pen.canvas.width) / camera.width
  (scale, origin) = (camera.scale() * ratio, camera.origin() * ratio)
  pen.set_transform(scale, 0, 0, -scale, origin.x, origin.y)
  pen.line_cap = :round
  pen.line_join = :round
}

// Runs `draw` with the pen moved to `origin` and turned counterclockwise by `angle`.
pub fn placed(pen: Pen, origin: Vector, angle: F64, draw: fn()) {
  pen.save()
  pen.translate(origin.x, origin.y)
  pen.rotate(angle)
  draw()
  pen.restore()
}

pub fn oval(pen: Pen, color: Str, center: Vector, across: F64, up: F64, angle: F64 = 0.0) {
  pen.fill_style = color
  pen.begin_path()
  pen.ellipse(center.x, center.y, across, up, angle, 0, tau)
  pen.fill()
}

pub fn disc(pen: Pen, color: Str, center: Vector, radius: F64) {
  oval(pen, color, center, radius, radius)
}

pub fn ring(pen: Pen, color: Str, width: F64, center: Vector, radius: F64) {
  pen.stroke_style = color
  pen.line_width = width
  pen.begin_path()
  pen.arc(center.x, center.y, radius, 0, tau)
  pen.stroke()
}

pub fn line(pen: Pen, color: Str, width: F64, points: [Vector]) {
  pen.stroke_style = color
  pen.line_width = width
  pen.begin_path()
  for point in points { pen.line_to(point.x, point.y) }
  pen.stroke()
}

pub fn polygon(pen: Pen, color: Str, points: [Vector]) {
  pen.fill_style = color
  pen.begin_path()
  for point in points { pen.line_to(point.x, point.y) }
  pen.fill()
}
