// A small, plain picture of a tree at rest.
import ../camera { Camera }
import ../plane { xy }
import ../tree { Tree }
import ./brush { Pen }
import ./wood

pub fn paint(pen: Pen, camera: Camera, tree: Tree) {
  brush.begin(pen, camera)
  brush.oval(pen, "#7ba24e", xy(0.0, -1.2), 7.0, 1.5)
  for (color, radius, every_nth) in [("#2f5d38", 0.27, 1), ("#558544", 0.19, 2)] {
    for i, limb in tree.limbs {
      if limb.rank == :twig and i % every_nth == 0 {
        brush.disc(pen, color, limb.curve.point(0.5), radius)
      }
    }
  }

  wood.paint_frame(pen, tree, tree.limbs.map(limb => limb.curve))
  for fruit in tree.fruit { brush.disc(pen, "#e8442f", tree.point(fruit.spur()), 0.09) }
}
