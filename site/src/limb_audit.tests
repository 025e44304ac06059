// Watches a harvest from outside, and checks that each limb obeys Newton's law with just the wood
// and the fruit that the ledger has. It measures leverage from the pose that's drawn, and uses none
// of the simulation's levers, masses, torques or solver.
import ./apple { Apple }
import ./crop { Crop }
import ./plane { Vector }
import ./sway { Push, Sway, pose, tick }
import ./tree { Curve, Lever, Spot, Tree }

const nudge = 1e-4

// A lump of wood, or the apple with that id.
type Weight { kilograms: F64, levers: List<Lever>, id: Size? = none }

// The last four are as they were after the last tick.
pub type LimbAudit {
  tree: Tree,
  // The poses with just one limb bent a little, one way and the other.
  nudged: List<(List<Curve>, List<Curve>)>,
  weights: List<Weight> = [],
  apples: List<Apple>,
  bends: List<F64>,
  speeds: List<F64>,
  slacks: List<F64>,
}

pub fn LimbAudit.new(tree: Tree) -> LimbAudit {
  zeros = List.filled(tree.limbs.size, 0.0)
  nudged = List.filled_by(zeros.size, i => (bent(tree, i, nudge), bent(tree, i, -nudge)))
  apples = tree.fruit.map(fruit => fruit.apple)
  var audit = LimbAudit { tree, nudged, apples, bends: zeros, speeds: zeros, slacks: zeros }
  for limb, wood in tree.limbs {
    for (along, share) in [(0.25, 0.6), (0.8, 0.4)] {
      levers = audit.levers(Spot { limb, along })
      audit.weights.push(Weight { kilograms: share * F64(wood.grams()) / 1000.0, levers })
    }
  }

  for id, fruit in tree.fruit {
    levers = audit.levers(fruit.spur())
    audit.weights.push(Weight { kilograms: F64(fruit.apple.grams) / 1000.0, levers, id })
  }

  audit
}

fn bent(tree: Tree, limb: Size, bend: F64) -> List<Curve> {
  pose(tree, List.filled_by(tree.limbs.size, i => if i == limb { bend } else { 0.0 }))
}

// Each limb whose bend is seen to move a spot.
fn LimbAudit.levers(self, spot: Spot) -> List<Lever> {
  var levers = List<Lever>()
  for limb in 0..=spot.limb {
    (ahead, behind) = @nudged[limb]
    shift = ahead[spot.limb].point(spot.along) - behind[spot.limb].point(spot.along)
    if shift != plane.zero { levers.push(Lever { limb, shift: shift / (2.0 * nudge) }) }
  }

  levers
}

// Takes the tree a tick later, and the pushes that were on it in that tick.
pub fn LimbAudit.check(edit self, sway: Sway, crop: Crop, pushes: [Push]) {
  var unspent = @spring_torques(sway)
  for push in pushes { apply(edit unspent, @levers(push.spot), push.force) }
  for weight in @weights {
    if @has_fallen(weight) { continue }
    var acceleration = plane.zero
    for lever in weight.levers {
      acceleration += lever.shift * ((sway.speeds[lever.limb] - @speeds[lever.limb]) / tick)
    }

    apply(edit unspent, weight.levers, acceleration * -weight.kilograms)
  }

  // One apple too many or too few would leave about a newton meter.
  expect unspent.all(torque => torque.abs() < 1e-4)
  (@apples, @bends, @speeds) = (crop.apples, sway.bends, sway.speeds)
}

// Each spring eases, in a fifth of a second, toward nine times the rise that lost fruit would give.
fn LimbAudit.spring_torques(edit self, sway: Sway) -> List<F64> {
  var relief = List.filled(@slacks.size, 0.0), torques = List<F64>()
  for weight in @weights {
    if @has_fallen(weight) {
      apply(edit relief, weight.levers, plane.xy(0.0, 9.81 * weight.kilograms))
    }
  }

  for i, limb in @tree.limbs {
    @slacks[i] += (9.0 * relief[i] / limb.stiffness() - @slacks[i]) * tick / 0.2
    (bend, speed) = ((@bends[i] + sway.bends[i]) / 2.0, (@speeds[i] + sway.speeds[i]) / 2.0)
    expect (sway.bends[i] - @bends[i]).is_near(speed * tick, 1e-12)
    torques.push(-limb.stiffness() * (bend - @slacks[i]) - limb.friction * speed)
  }

  torques
}

fn LimbAudit.has_fallen(self, weight: Weight) -> Bool {
  weight.id is some(id) and @apples[id].place != :hanging
}

fn apply(edit torques: [F64], levers: [Lever], force: Vector) {
  for lever in levers { torques[lever.limb] += lever.shift.dot(force) }
}
