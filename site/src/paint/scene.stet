// Paints one frame of all that moves, from the back to the front.
import ../camera { Camera }
import ../hand { Hand }
import ../harvest { Harvest }
import ../litter { Leaf }
import ../tree { Ribbon, Spot }
import ./bicycle
import ./brush { Pen }
import ./fruit
import ./glove
import ./leaves { Foliage }
import ./ribbons
import ./wood

pub type Painter { pen: Pen, shaded: Foliage, sunlit: Foliage }

pub fn Painter.new(pen: Pen) -> Painter {
  Painter { pen, shaded: Foliage(:shaded), sunlit: Foliage(:sunlit) }
}

// While the tree isn't held, `grip` is marked as a place to take hold.
pub fn Painter.paint(self, camera: Camera, harvest: Harvest, loose_leaves: [Leaf], grip: Spot) {
  brush.begin(@pen, camera)
  @paint_tree(harvest)
  for leaf in loose_leaves { leaves.paint_loose(@pen, leaf) }
  for id, body in harvest.apples.bodies {
    apple = harvest.crop.apples[id]
    if apple.place != :gathered(:basket) { fruit.paint(@pen, apple, body.center, body.angle) }
  }

  caught = harvest.apples.caught.map(id => harvest.crop.apples[id])
  bicycle.paint(@pen, harvest.cyclist, caught, harvest.seconds)
  if harvest.hand is some(hand) {
    glove.paint(@pen, harvest.point(hand.spot), hand.pull)
  } else {
    across = Hand(harvest.tree, grip).across
    glove.paint_invitation(@pen, harvest.point(grip), across, harvest.seconds)
  }
}

fn Painter.paint_tree(self, harvest: Harvest) {
  @shaded.paint(@pen, harvest.tree, harvest.curves)
  wood.paint_shoots(@pen, harvest.tree, harvest.curves)
  @sunlit.paint(@pen, harvest.tree, harvest.curves)
  if harvest.ear.soloist is some(ribbon) {
    ribbons.paint_glow(@pen, ribbon, harvest.curve_of(ribbon))
  }

  wood.paint_frame(@pen, harvest.tree, harvest.curves)
  if harvest.ordered() is some(ribbon) {
    ribbons.paint_mark(@pen, ribbon, harvest.curve_of(ribbon))
  }

  for ribbon in Ribbon.all {
    ribbons.paint(@pen, ribbon, harvest.curve_of(ribbon), harvest.seconds)
  }
}
