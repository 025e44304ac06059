// Shows where the tree is held, or could be.
import browser
import math { tau }
import ../plane { Vector, angle_of, xy }
import ./brush { Pen }

const leather = "#fff3d6"
const seam = "#5b4026"

// A gardener's glove, which pulls on a loop of rope round the limb.
pub fn paint(pen: Pen, grip: Vector, pull: Vector) {
  for (color, width) in [(seam, 0.05), ("#ecca8a", 0.028)] {
    brush.line(pen, color, width, [grip, grip + pull])
    brush.ring(pen, color, width, grip, 0.075)
  }

  brush.placed(pen, grip + pull, -pull.x * 0.6, () => {
    for (color, edge) in [(seam, 0.028), (leather, 0.0)] {
      brush.line(pen, color, 0.17 + edge, [xy(-0.02, 0.0), xy(0.02, 0.0)])
      brush.line(pen, color, 0.06 + edge, [xy(-0.09, -0.04), xy(-0.13, 0.02)])
      for x in [-0.075, -0.025, 0.025, 0.075] {
        brush.disc(pen, color, xy(x, 0.08), 0.03 + edge / 2.0)
      }
    }

    for x in [-0.05, 0.0, 0.05] { brush.line(pen, seam, 0.01, [xy(x, 0.1), xy(x, 0.045)]) }
    brush.line(pen, "#c9402f", 0.06, [xy(-0.06, -0.11), xy(0.06, -0.11)])
  })
}

// A ring round a place to hold, with arrows for the way to shake it.
pub fn paint_invitation(pen: Pen, grip: Vector, across: Vector, seconds: F64) {
  nudge = 0.03 * (seconds * tau).sin()
  brush.placed(pen, grip, angle_of(across), () => {
    for (color, width) in [("rgb(40 30 15 / 0.55)", 0.065), ("white", 0.035)] {
      brush.ring(pen, color, width, plane.zero, 0.16)
      for side in [-1.0, 1.0] {
        (back, point) = (side * (0.29 + nudge), side * (0.37 + nudge))
        brush.line(pen, color, width, [xy(-0.08, back), xy(0.0, point), xy(0.08, back)])
      }
    }
  })
}
