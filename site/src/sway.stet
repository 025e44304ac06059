// The tree in motion. Each limb is a damped spring with one bend, which is zero in the shape that
// the tree has at rest under its full crop.
import math { tau }
import ./crop { Crop, has_lost_none }
import ./inertia { Inertia, Solver }
import ./plane { Vector, mix }
import ./sag
import ./tree { Curve, Spot, Tree }

// The seconds in one step of the simulation.
pub const tick = 1.0 / 120.0

// A real branch would rise by only a pixel or two as its fruit fell, so that's exaggerated. It's
// spread over a moment, or the jolt would be exaggerated too, and throw off the other apples.
const relief_gain = 9.0
const relief_seconds = 0.2

// A force on the tree, in newtons.
pub data Push { spot: Spot, force: Vector }

// `laden_torque` is what gravity put on the limb under the full crop.
type Spring { stiffness: F64, friction: F64, laden_torque: F64 }

pub type Sway {
  springs: List<Spring>,
  solver: Solver,
  // The bends at which the springs don't pull.
  slacks: List<F64>,
  pub readonly speeds: List<F64>,
  pub readonly bends: List<F64>,
  // The bends at which the tree would come to rest, with the fruit that it has left.
  pub readonly resting_bends: List<F64>,
  // The swings a second of each ribboned branch, if it were left to ring with that fruit.
  pub readonly branch_rates: List<F64>,
  // The ledger as it stood when the solver, the resting bends and the rates were worked out.
  weighed: ProofOnly<Crop>,
}

// Whether the inertia, the sag and the rates are those of the fruit that hangs in `crop`.
pub spec fn Sway.bears(self, tree: Tree, crop: Crop) -> Bool {
  has_lost_none(@weighed, crop)
    and identical(@solver, solver_for(tree, @weighed, @springs))
    and identical(@resting_bends, resting_bends_for(tree, @weighed, @springs))
    and identical(@branch_rates, branch_rates_for(tree, @weighed))
}

pub fn Sway.new(tree: Tree, crop: Crop) -> Sway {
  claim result.bears(tree, crop)

  zeros = List.filled(tree.limbs.size, 0.0)
  laden = sag.torques(tree, crop)
  springs = List.filled_by(tree.limbs.size, i => {
    limb = tree.limbs[i]
    Spring { stiffness: limb.stiffness(), friction: limb.friction, laden_torque: laden[i] }
  })

  Sway {
    solver: solver_for(tree, crop, springs),
    resting_bends: resting_bends_for(tree, crop, springs),
    branch_rates: branch_rates_for(tree, crop),
    weighed: proof_only(crop),
    springs,
    slacks: zeros,
    speeds: zeros,
    bends: zeros,
  }
}

// Steps go by the trapezoid rule, which is stable for the stiffest limb and takes no energy from a
// swing. That adds a share of each spring to its limb's inertia.
fn solver_for(tree: Tree, crop: Crop, springs: [Spring]) -> Solver {
  diagonal = springs.map(spring => (spring.friction + spring.stiffness * tick / 2.0) * tick / 2.0)
  var matrix = Inertia(tree, diagonal)
  for mass in tree.masses(crop) { matrix.add_mass(tree, mass.spot, mass.kilograms) }
  Solver(matrix)
}

fn resting_bends_for(tree: Tree, crop: Crop, springs: [Spring]) -> List<F64> {
  torques = sag.torques(tree, crop)
  List.filled_by(
    springs.size,
    i => relief_gain * (torques[i] - springs[i].laden_torque) / springs[i].stiffness,
  )
}

fn branch_rates_for(tree: Tree, crop: Crop) -> List<F64> {
  var inertias = List.filled(tree.limbs.size, 0.0)
  for mass in tree.masses(crop) { tree.add_inertia(edit inertias, mass.spot, mass.kilograms) }
  tree.branches.map(limb => (tree.limbs[limb].stiffness() / inertias[limb]).sqrt() / tau)
}

// Takes account of fruit that has fallen. The limbs that bore it rise, and swing a little faster.
pub fn Sway.relieve(edit self, tree: Tree, crop: Crop) {
  claim @bears(tree, crop) and identical(@bends, old @bends)

  @solver = solver_for(tree, crop, @springs)
  @resting_bends = resting_bends_for(tree, crop, @springs)
  @branch_rates = branch_rates_for(tree, crop)
  @weighed = proof_only(crop)
}

pub fn Sway.step(edit self, tree: Tree, pushes: [Push]) {
  for i, bend in @resting_bends { @slacks[i] = mix(@slacks[i], bend, tick / relief_seconds) }

  var torques = List.filled_by(@springs.size, i => {
    strain = @bends[i] + @speeds[i] * tick / 2.0 - @slacks[i]
    -@springs[i].stiffness * strain - @springs[i].friction * @speeds[i]
  })

  for push in pushes {
    for lever in tree.levers(push.spot) { torques[lever.limb] += lever.shift.dot(push.force) }
  }

  for i, acceleration in @solver.accelerations(torques) {
    @bends[i] += (@speeds[i] + acceleration * tick / 2.0) * tick
    @speeds[i] += acceleration * tick
  }
}

// The curve of each limb when it has the given bend, and is carried along by its parent.
pub fn pose(tree: Tree, bends: [F64]) -> List<Curve> {
  var curves = List<Curve>()
  for i, limb in tree.limbs {
    var curve = Curve { ..limb.curve, curl: limb.curve.curl + bends[i] }
    if limb.fork is some(fork) {
      (parent, unbent) = (curves[fork.limb], tree.limbs[fork.limb].curve)
      curve.base = parent.point(fork.along)
      curve.heading += parent.heading_at(fork.along) - unbent.heading_at(fork.along)
    }

    curves.push(curve)
  }

  curves
}
