// Paints the limbs along the curves that they're bent to.
import ../plane { Vector, direction, mix, xy }
import ../tree { Curve, Limb, Tree }
import ./brush { Pen }

const bark = "#54392a"
const sunlit_bark = "#86603f"
const samples = [0.0, 0.04, 0.1, 0.2, 0.3, 0.4, 0.5, 0.6, 0.7, 0.8, 0.9, 1.0]

// Where each furrow in the bark begins, as a place across the limb and a place along it.
const furrows = [(-0.55, 0.14), (0.15, 0.18), (0.65, 0.3), (-0.25, 0.38), (0.3, 0.58), (-0.6, 0.62)]

pub fn paint_shoots(pen: Pen, tree: Tree, curves: [Curve]) {
  for i, limb in tree.limbs {
    if limb.rank is not :shoot | :twig { continue }
    brush.line(pen, bark, limb.radius * 1.5, [0.0, 0.5, 1.0].map(along => curves[i].point(along)))
  }
}

// Paints the trunk, the boughs and the branches.
pub fn paint_frame(pen: Pen, tree: Tree, curves: [Curve]) {
  for i, limb in tree.limbs {
    if limb.rank is :shoot | :twig { continue }
    brush.polygon(pen, bark, outline(limb, curves[i]))
    brush.disc(pen, bark, curves[i].point(1.0), radius_at(limb, 1.0))
  }

  // The light goes on after all the bark, so that no fork cuts it off.
  for i, limb in tree.limbs {
    if limb.rank is :shoot | :twig { continue }
    brush.polygon(pen, sunlit_bark, highlight(limb, curves[i]))
    if limb.rank != :branch { paint_furrows(pen, limb, curves[i]) }
  }

  paint_long_grass(pen)
}

// The mower misses the grass at the foot of the trunk.
fn paint_long_grass(pen: Pen) {
  for i in 0..56 {
    n = F64(i)
    root = xy(n * 0.018 - 0.5, -0.085 + 0.025 * (n * 2.1).sin())
    tip = root + xy(
      0.05 * (n * 1.3).sin() + root.x * 0.1,
      0.18 + 0.05 * (n * 3.7).sin() - root.x * root.x * 0.3,
    )
    color = ["#5f8c41", "#7ba24e", "#6d9648"][i % 3]
    brush.polygon(pen, color, [root - xy(0.025, 0.0), tip, root + xy(0.025, 0.0)])
  }
}

fn paint_furrows(pen: Pen, limb: Limb, curve: Curve) {
  for (across, from) in furrows {
    points = [0.0, 0.1, 0.2, 0.28].map(step => surface(limb, curve, from + step, across))
    brush.line(pen, "rgb(40 24 16 / 0.3)", limb.radius * 0.08, points)
  }
}

fn outline(limb: Limb, curve: Curve) -> List<Vector> {
  samples.map(along => surface(limb, curve, along, -1.0))
    + samples.map(along => surface(limb, curve, along, 1.0)).reversed()
}

// A sliver of light along one side, which is widest in the middle. It starts clear of the fork.
fn highlight(limb: Limb, curve: Curve) -> List<Vector> {
  side = if limb.curve.heading_at(0.5) > 0.5 { -1.0 } else { 1.0 }
  start = if limb.rank == :bough { 0.17 } else { 0.0 }
  outer = samples.map(t => surface(limb, curve, mix(start, 1.0, t), side * 0.9))
  inner = samples.map(t => {
    surface(limb, curve, mix(start, 1.0, t), side * (0.9 - 2.8 * t * (1.0 - t)))
  })

  outer + inner.reversed()
}

// A point on the bark, where `across` runs from -1 at the right edge to 1 at the left.
fn surface(limb: Limb, curve: Curve, along: F64, across: F64) -> Vector {
  gnarl = (along * 9.0 + curve.length * 90.0).sin() * along * (1.0 - along) * 0.1
  sideways = direction(curve.heading_at(along)).perpendicular()
  curve.point(along) + sideways * (radius_at(limb, along) * across + gnarl)
}

fn radius_at(limb: Limb, along: F64) -> F64 {
  if limb.rank == :trunk {
    return limb.radius * (mix(1.0, 0.8, along) + 0.6 * (1.0 - along).powi(12))
  }

  limb.radius * mix(1.05, 0.38, along)
}
