// The figures that the page gives for each branch.
import ./crop { Crop }
import ./sway { pose }
import ./tree { Ribbon, Tree }

// `rise` is how many meters higher its tip now rests than it did under the full crop.
pub data Branch { key ribbon: Ribbon, hanging: Int, grams: Int, rise: F64 }

pub fn survey(tree: Tree, crop: Crop, resting_bends: [F64]) -> List<Branch> {
  resting = pose(tree, resting_bends)
  Ribbon.all.map(ribbon => {
    limb = tree.branches[Int(ribbon)]
    hanging = tree.apples_on(ribbon).count(id => crop.apples[id].place == :hanging)
    rise = resting[limb].point(1.0).y - tree.limbs[limb].curve.point(1.0).y
    Branch { ribbon, hanging, grams: crop.loads[limb], rise }
  })
}
