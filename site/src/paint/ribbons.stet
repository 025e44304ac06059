// The bows that tell the branches apart.
import browser
import math { pi }
import ../plane { Vector, direction, xy }
import ../tree { Curve, Ribbon }
import ./brush { Pen }

// How far along its branch a ribbon is tied.
const knot_along = 0.36

pub fn paint(pen: Pen, ribbon: Ribbon, branch: Curve, seconds: F64) {
  knot = branch.point(knot_along)
  for (color, edge) in [("rgb(30 25 15 / 0.6)", 0.012), (ribbon.color, 0.0)] {
    for side in [-1.0, 1.0] {
      brush.line(pen, color, 0.04 + 2.0 * edge, tail(knot, side, seconds + F64(Int(ribbon))))
      brush.oval(
        pen,
        color,
        knot + xy(side * 0.085, 0.03),
        0.08 + edge,
        0.045 + edge,
        angle: side * 0.4,
      )
    }
  }

  brush.disc(pen, "rgb(30 25 15 / 0.35)", knot, 0.045)
  brush.disc(pen, ribbon.color, knot, 0.035)
}

// Lights up the length of a branch that's swinging alone.
pub fn paint_glow(pen: Pen, ribbon: Ribbon, branch: Curve) {
  points = List.filled_by(9, i => branch.point(F64(i) / 8.0))
  pen.global_alpha = 0.3
  for width in [0.24, 0.15] { brush.line(pen, ribbon.color, width, points) }
  pen.global_alpha = 1
}

// Marks the ordered branch with bands of its color, and a star at its tip.
pub fn paint_mark(pen: Pen, ribbon: Ribbon, branch: Curve) {
  tip = branch.point(1.0)
  star = List.filled_by(
    11,
    i => tip + direction(F64(i) * pi / 5.0) * (if i % 2 == 0 { 0.24 } else { 0.11 }),
  )
  for (color, edge) in [("rgb(30 25 15 / 0.75)", 0.04), (ribbon.color, 0.0)] {
    for band in 0..8 {
      along = 0.06 + 0.12 * F64(band)
      brush.line(pen, color, 0.07 + edge, [branch.point(along), branch.point(along + 0.04)])
    }

    brush.line(pen, color, 0.02 + edge, star)
  }

  brush.polygon(pen, ribbon.color, star)
}

fn tail(knot: Vector, side: F64, seconds: F64) -> List<Vector> {
  [0.0, 0.2, 0.4, 0.6, 0.8, 1.0].map(along => {
    flutter = 0.035 * (seconds * 3.0 - along * 5.0 + side).sin()
    knot + xy(side * 0.08 + flutter, -0.27) * along
  })
}
