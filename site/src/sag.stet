// How gravity bends each limb, going by the loads in the ledger.
import ./crop { Crop }
import ./plane { gravity }
import ./tree { Spot, Tree }

// Running totals for each limb. An overhang is mass times its distance to the right of the base.
type Balance { overhangs: List<F64>, torques: List<F64> }

// The torque of gravity on each limb, counterclockwise.
pub fn torques(tree: Tree, crop: Crop) -> List<F64> {
  zeros = List.filled(tree.limbs.size, 0.0)
  var balance = Balance { overhangs: zeros, torques: zeros }
  for mass in tree.masses(crop) { balance.hang(tree, mass.spot, mass.kilograms, 0.0) }
  for i, limb in reverse tree.limbs {
    fork = limb.fork else continue
    balance.hang(tree, fork, F64(crop.loads[i]) / 1000.0, balance.overhangs[i])
  }

  balance.torques
}

// Puts a load on a limb, where the load has an `overhang` of its own beyond that spot.
fn Balance.hang(edit self, tree: Tree, spot: Spot, kilograms: F64, overhang: F64) {
  reach = tree.point(spot).x - tree.limbs[spot.limb].curve.base.x
  @overhangs[spot.limb] += overhang + kilograms * reach
  @torques[spot.limb] -= gravity * spot.along * (overhang + kilograms * reach / 2.0)
}
