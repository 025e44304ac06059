// Gives each limb the thickness at which it swings at a chosen rate, under all that it carries.
// Nothing else is told those rates. They come back out of each limb's thickness and load.
import math { tau }
import random { Rng }
import ./dice { between }
import ./tree { Spot, Tree, foliage, lumps }

// The branches' rates, in swings a second. They're far enough apart for one to answer alone.
const branch_rates = [1.25, 1.56, 1.94, 2.4, 2.95]

pub fn tune(edit tree: Tree, edit rng: Rng) {
  var rates = branch_rates
  rng.shuffle(edit rates)
  pitch = between(edit rng, 0.94, 1.06)

  // What each limb has to swing is known once the limbs beyond it are done, so go from the tips.
  var inertias = List.filled(tree.limbs.size, 0.0)
  for fruit in tree.fruit {
    tree.add_inertia(edit inertias, fruit.spur(), F64(fruit.apple.grams) / 1000.0)
  }

  for i in reverse 0..tree.limbs.size {
    rate = match (tree.limbs[i].rank, tree.limbs[i].ribbon) {
      (:trunk, _) => 0.48 * pitch
      (:bough, _) => 9.5
      (:branch, some(ribbon)) => rates[Int(ribbon)] * pitch
      (:twig, _) => between(edit rng, 4.7, 5.5)
      else => 9.0
    }

    tree.limbs[i].radius = radius_for(tree, i, inertias[i], rate)
    tree.limbs[i].friction =
      2.0 * tree.limbs[i].rank.damping * tree.limbs[i].stiffness() / (tau * rate)
    kilograms = F64(tree.limbs[i].grams()) / 1000.0
    for (along, share) in lumps {
      tree.add_inertia(edit inertias, Spot { limb: i, along }, kilograms * share)
    }
  }
}

// Stiffness grows with the radius to the fourth power, and the limb's own mass with its square. So
// asking for a rate gives a quadratic equation in the square of the radius.
fn radius_for(tree: Tree, index: Size, carried_inertia: F64, rate: F64) -> F64 {
  limb = tree.limbs[index]
  var inertia_per_kilogram = 0.0
  for (along, share) in lumps {
    inertia_per_kilogram += share
      * tree.levers(Spot { limb: index, along })[0].shift.length_squared()
  }

  a = limb.rank.modulus / limb.curve.length / (tau * rate).powi(2)
  b = inertia_per_kilogram * limb.rank.density * limb.curve.length
  c = inertia_per_kilogram * foliage + carried_inertia
  ((b + (b * b + 4.0 * a * c).sqrt()) / (2.0 * a)).sqrt()
}
