// A hand on the tree, and the force that it puts there.
import ./plane { Vector, limited }
import ./sway { Push, Sway, tick }
import ./tree { Curve, Spot, Tree }

// A pointer within this many meters of a limb can take hold of it.
const grab_range = 0.85

// A pull of this many meters takes all the hand's strength.
pub const full_pull = 0.3

// Finds the nearest place to hold, which is on the trunk, a bough or a branch.
pub fn grip_near(tree: Tree, curves: [Curve], point: Vector) -> Spot? {
  var nearest: Spot? = none, least = grab_range
  for i, limb in tree.limbs {
    if limb.rank is :shoot | :twig { continue }
    for twentieth in 7..=20 {
      along = F64(twentieth) / 20.0
      distance = (curves[i].point(along) - point).length()
      if distance < least { (nearest, least) = (Spot { limb: i, along }, distance) }
    }
  }

  nearest
}

pub type Hand {
  pub readonly spot: Spot,
  // The direction in which the limb gives.
  pub readonly across: Vector,
  // How far the hand is being pulled from where it would rest, in meters.
  pub pull: Vector = plane.zero,
  strength: F64,
  // The seconds that the limb needs to take up a pull, and how much the hand resists its swing.
  lag: F64 = tick,
  drag: F64 = 0.0,
  effort: Vector = plane.zero,
}

// A hand pulls no harder than it takes to lean the trunk a little, or to bow the branch that it
// holds. So it's rhythm that brings fruit down, and not force.
pub fn Hand.new(tree: Tree, spot: Spot) -> Hand {
  (limb, levers) = (tree.limbs[spot.limb], tree.levers(spot))
  var strength = F64.infinity()
  for lever in levers {
    bearer = tree.limbs[lever.limb]
    most_bend = if bearer.rank == :branch { 0.3 } else { 0.095 }
    strength = min(strength, bearer.stiffness() * most_bend / lever.shift.length())
  }

  shift = levers[0].shift
  hand = Hand { spot, across: shift.normalize_or_zero(), strength }
  if limb.rank != :branch { return hand }

  // A branch is too springy to pass on a sharp tug, and a hand muffles it as a finger does a
  // string.
  Hand { ..hand, lag: 0.25, drag: 2.5 * limb.friction / shift.length() }
}

// Follows a move of the pointer. Any slack beyond a full pull is soon let out, so that a shake
// which wanders from where it began still pulls both ways.
pub fn Hand.move_by(edit self, move: Vector) { @pull = limited(@pull + move, 1.5 * full_pull) }

// The hand's force for the next tick.
pub fn Hand.push(edit self, sway: Sway) -> Push {
  @effort = @effort.mix(limited(@pull / full_pull, 1.0), tick / @lag)
  Push { spot: @spot, force: @effort * @strength - @across * (@drag * sway.speeds[@spot.limb]) }
}
