// Paints apples, whose color tells how ripe they are.
import browser
import ../apple { Apple, Ripeness }
import ../plane { Vector, mix, xy }
import ./brush { Pen }

pub fn paint(pen: Pen, apple: Apple, center: Vector, angle: F64) {
  brush.placed(pen, center, angle, () => {
    radius = mix(0.078, 0.09, F64(apple.grams - 100) / 20.0)
    pen.scale(radius, radius)
    brush.line(pen, "#3d2a1c", 0.17, [xy(0.0, 0.5), xy(0.06, 1.1), xy(0.0, 1.5)])
    trace_outline(pen)
    pen.fill_style = skin(pen, apple.ripeness)
    pen.fill()
    pen.stroke_style = "rgb(50 25 10 / 0.55)"
    pen.line_width = 0.1
    pen.stroke()
    brush.oval(pen, "rgb(255 255 240 / 0.6)", xy(-0.5, 0.33), 0.14, 0.27, angle: -0.5)
  })
}

fn trace_outline(pen: Pen) {
  pen.begin_path()
  pen.move_to(0, 0.72)
  pen.bezier_curve_to(0.5, 1.15, 1.15, 0.8, 1.03, 0.0)
  pen.bezier_curve_to(0.95, -0.65, 0.5, -1.12, 0, -0.92)
  pen.bezier_curve_to(-0.5, -1.12, -0.95, -0.65, -1.03, 0.0)
  pen.bezier_curve_to(-1.15, 0.8, -0.5, 1.15, 0, 0.72)
}

// A red blush starts on the sunny shoulder of a green apple, and spreads as it ripens.
fn skin(pen: Pen, ripeness: Ripeness) -> CanvasGradient {
  blush = mix(0.05, 9.5, (F64(ripeness) / 100.0).powi(2))
  gradient = pen.create_radial_gradient(-0.45, 0.5, 0, -0.45, 0.5, blush)
  for (stop, color) in [(0.0, "#f2543d"), (0.45, "#cf2428"), (0.75, "#e2a23a"), (1.0, "#b9d648")] {
    gradient.add_color_stop(stop, color)
  }

  gradient
}
