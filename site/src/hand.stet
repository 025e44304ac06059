// A hand on the tree, and the force that it puts there.
import math { tau }
import ./plane { Vector, limited }
import ./sway { Push, Sway, tick }
import ./tempo { Meter, Notch, notch_near, rate_of }
import ./tree { Curve, Spot, Tree }

// A pointer within this many meters of a limb can take hold of it.
const grab_range = 0.85

// A pull of this many meters takes all the hand's strength.
pub const full_pull = 0.3

// Finds the nearest place to hold, which is on the trunk, a bough or a branch.
pub fn grip_near(tree: Tree, curves: [Curve], point: Vector) -> Spot? {
  var nearest: Spot? = none, least = grab_range
  for i, limb in tree.limbs {
    if limb.rank is :shoot | :twig { continue }
    for twentieth in 7..=20 {
      along = F64(twentieth) / 20.0
      distance = (curves[i].point(along) - point).length()
      if distance < least { (nearest, least) = (Spot { limb: i, along }, distance) }
    }
  }

  nearest
}

// The grip that follows one on `limb`, going round the boughs and then back to the trunk.
pub fn grip_after(tree: Tree, limb: Size) -> Spot {
  for next in limb + 1..tree.limbs.size {
    if tree.limbs[next].rank == :bough { return Spot { limb: next, along: 0.7 } }
  }

  Spot { limb: 0, along: 0.7 }
}

// A hand works up to its full strength, since a sudden start would set every branch ringing.
const warm_up_seconds = 3.0

// The most that a hand can twist a branch with, in newton meters. Bowing a stiff one as far as a
// limp one would take so much that even a shiver threw its fruit off.
const most_torque_on_a_branch = 200.0

// A hand either follows a pointer, or keeps time by itself.
type Drive = guided(Arm) | steady(Beat)
type Beat { notch: Notch, phase: F64 = 0.0 }

// A shake that takes this long is a heave. Every branch is quicker, and a heave of 30 a minute is
// slower, even if a hook at the end of each stroke gets it counted twice.
const heave_seconds = 1.0

// An arm leans into a pull by way of a lag and then a damped spring, both at this rate in radians a
// second. That passes on nine tenths of a heave, but under a fifth of the slowest branch's rhythm.
const arm_rate = tau * 0.65

// `aim` and `lean` are shares of a full pull.
type Arm {
  // How far the pointer has gone since it took hold. The meter times this and not the pull, whose
  // limit bends a wide, arched stroke into a figure of eight.
  travel: Vector = plane.zero,
  // A shake that follows a long drag may run across it, and never come back along it.
  meter: Meter = Meter(least_swerve: 0.1),
  aim: Vector = plane.zero,
  lean: Vector = plane.zero,
  speed: Vector = plane.zero,
}

// Takes the pointer's pull in the next tick, and returns the share of a full pull that's passed on.
fn Arm.follow(edit self, pull: Vector) -> Vector {
  @meter.observe(@travel)
  asked = limited(pull / full_pull, 1.0)
  @aim = @aim.mix(asked, arm_rate * tick)
  @speed = @speed.mix((@aim - @lean) * arm_rate, arm_rate * tick)
  @lean += @speed * tick

  // The wrist makes up the rest at once, but only in a shake, and only by about as far as it's
  // already shaking. So a tremor doesn't let the jerk of a long stroke through.
  stroke = @meter.stroke_within(heave_seconds) else return @lean
  @lean + limited(asked - @lean, 0.75 * stroke / full_pull)
}

pub type Hand {
  pub readonly spot: Spot,
  // The direction in which the limb gives.
  pub readonly across: Vector,
  // How far the hand is being pulled from where it would rest, in meters.
  pub readonly pull: Vector = plane.zero,
  drive: Drive = :guided(Arm {}),
  strength: F64,
  // The seconds that the limb needs to take up a pull, and how much the hand resists its swing.
  lag: F64 = 0.02,
  drag: F64 = 0.0,
  effort: Vector = plane.zero,
  warmth: F64 = 0.0,
}

// A hand pulls no harder than it takes to lean the trunk a little, or to bow the branch that it
// holds. Fruit comes down when a branch is set swinging, and that takes its rhythm.
pub fn Hand.new(tree: Tree, spot: Spot) -> Hand {
  (limb, levers) = (tree.limbs[spot.limb], tree.levers(spot))
  var strength = F64.infinity()
  for lever in levers {
    bearer = tree.limbs[lever.limb]
    most_bend = if bearer.rank == :branch { 0.3 } else { 0.095 }
    strength = min(strength, bearer.stiffness() * most_bend / lever.shift.length())
  }

  shift = levers[0].shift
  hand = Hand { spot, across: shift.normalize_or_zero(), strength }
  if limb.rank != :branch { return hand }

  strength = min(strength, most_torque_on_a_branch / shift.length())

  // A branch is too springy to pass on a sharp tug, and a hand muffles it as a finger does a
  // string.
  Hand { ..hand, strength, lag: 0.25, drag: 2.5 * limb.friction / shift.length() }
}

// Follows a move of the pointer. Any slack beyond a full pull is soon let out, so that a shake
// which wanders from where it began still pulls both ways.
pub fn Hand.move_by(edit self, move: Vector) {
  @pull = limited(@pull + move, 1.5 * full_pull)
  if edit @drive is :guided(arm) { arm.travel += move }
}

// Shakes at this rhythm from now on, without missing a beat if it already was.
pub fn Hand.keep_time(edit self, notch: Notch) {
  if edit @drive is :steady(beat) { beat.notch = notch } else { @drive = :steady(Beat { notch }) }
}

pub fn Hand.is_steady(self) -> Bool { @drive is :steady(_) }

// Whether it has yet to push on the tree.
pub fn Hand.is_new(self) -> Bool { @warmth == 0.0 }

// The rhythm that the hand is shaking at, if it is.
pub fn Hand.notch(self) -> Notch? {
  match @drive {
    :guided(arm) => arm.meter.rate().map(notch_near)
    :steady(beat) => beat.notch
  }
}

// The hand's force for the next tick.
pub fn Hand.push(edit self, sway: Sway) -> Push {
  @warmth = min(@warmth + tick / warm_up_seconds, 1.0)
  wanted = match edit @drive {
    // A person spends more of each stroke at full pull than the steady hand, so needs less of it.
    :guided(arm) => arm.follow(@pull) * plane.mix(0.45, 0.88, @warmth)
    :steady(beat) => {
      beat.phase += tau * rate_of(beat.notch) * tick
      @pull = @across * (full_pull * @warmth * beat.phase.sin())
      @pull / full_pull
    }
  }

  @effort = @effort.mix(wanted, tick / @lag)
  Push { spot: @spot, force: @effort * @strength - @across * (@drag * sway.speeds[@spot.limb]) }
}
