// The grips and the steps that tests share, when they play a harvest without the page.
import random { Rng }
import ./dice
import ./hand { Hand }
import ./happening { Happening }
import ./harvest { Harvest }
import ./orchard { TreeNumber, orders_at }
import ./plane { Vector }
import ./round { Round }
import ./sway { Push, Sway, tick }
import ./tempo { Notch, notch_near }
import ./tree { Ribbon, Spot, Tree }

// These are two of the grips that Next bough goes round, and the page starts with the second.
pub const trunk = Spot { limb: 0, along: 0.7 }
pub const first_bough = Spot { limb: 1, along: 0.7 }

// These are a little further out on the same limbs.
pub const upper_trunk = Spot { limb: 0, along: 0.8 }
pub const outer_first_bough = Spot { limb: 1, along: 0.8 }

pub fn on_branch(tree: Tree, ribbon: Ribbon, along: F64) -> Spot {
  Spot { limb: tree.branches[Int(ribbon)], along }
}

// These places along each limb that can be held.
pub fn grips_on(tree: Tree, alongs: [F64]) -> List<Spot> {
  var grips = List<Spot>()
  for limb, wood in tree.limbs {
    if wood.rank is :trunk | :bough | :branch { grips += alongs.map(along => Spot { limb, along }) }
  }

  grips
}

pub fn random_grip(tree: Tree, edit rng: Rng) -> Spot {
  grips = grips_on(tree, [dice.between(edit rng, 0.35, 1.0)])
  grips[rng.below(grips.size)]
}

pub fn with_orders(number: TreeNumber) -> Harvest { Harvest(number, orders: orders_at(number)) }

// Each branch's own rhythm, with the fruit that it has now.
pub fn own_rates(harvest: Harvest) -> List<F64> { Sway(harvest.tree, harvest.crop).branch_rates }
pub fn own_notches(harvest: Harvest) -> List<Notch> { own_rates(harvest).map(notch_near) }

pub fn take_hold(edit harvest: Harvest, grip: Spot) { harvest.hand = Hand(harvest.tree, grip) }

pub fn move_by(edit harvest: Harvest, move: Vector) {
  if edit harvest.hand is some(holding) { holding.move_by(move) }
}

pub fn pull_to(edit harvest: Harvest, pull: Vector) {
  if edit harvest.hand is some(holding) { holding.move_by(pull - holding.pull) }
}

// Makes the hand a steady one, or changes its tempo. No time passes.
pub fn keep_time(edit harvest: Harvest, notch: Notch) {
  if edit harvest.hand is some(holding) { holding.keep_time(notch) }
}

// Runs the steady hand from the hold that it has, and keeps hold.
pub fn shake(edit harvest: Harvest, notch: Notch, seconds: F64) -> List<Happening> {
  keep_time(edit harvest, notch)
  harvest.advance(seconds)
}

// Shakes for `seconds` at each notch from `first` to `last`, going up or down.
pub fn sweep(edit harvest: Harvest, first: Notch, last: Notch, seconds: F64) -> List<Happening> {
  var happenings = List<Happening>()
  for step in 0..=(last - first).abs() {
    happenings += shake(
      edit harvest,
      if first < last { first + step } else { first - step },
      seconds,
    )
  }

  happenings
}

// Takes hold, shakes for ten seconds and rests for three, as the page's step of this name does.
pub fn shake_at(
  edit harvest: Harvest,
  per_minute: Int,
  grip: Spot = first_bough,
) -> List<Happening> {
  take_hold(edit harvest, grip)
  happenings = shake(edit harvest, notch_near(F64(per_minute) / 60.0), 10.0)
  harvest.hand = none
  happenings + harvest.advance(3.0)
}

// Shake for me starts from the same grip, unless Next bough was pressed first.
pub type Ending = let_go | shake_for_me | shake_next_bough

// Ends the hold on a copy of the harvest, and counts all that has fallen once the worst is over.
pub fn fallen_after(take harvest: Harvest, ending: Ending) -> Int {
  grip = harvest.hand?.spot else panic("the tree isn't held")
  match ending {
    :let_go => harvest.hand = none
    :shake_for_me => take_hold(edit harvest, grip)
    :shake_next_bough => take_hold(edit harvest, hand.grip_after(harvest.tree, grip.limb))
  }

  _ = shake(edit harvest, 0, 2.0)
  harvest.crop.original_size - harvest.crop.tally().hanging
}

// `reach` goes from the middle to one end, and `arch` is how far the ends bend away, as a share of
// that.
pub data Stroke { reach: Vector, arch: F64 }

// `side` runs from -1 to 1.
pub fn Stroke.point(self, side: F64) -> Vector {
  @reach * side + @reach.perpendicular() * (@arch * side * side)
}

// Moves the pointer along a stroke for a tick. `side_at` takes the seconds since the harvest began.
pub fn follow(edit harvest: Harvest, stroke: Stroke, side_at: fn(F64) -> F64) {
  move = stroke.point(side_at(harvest.seconds + tick)) - stroke.point(side_at(harvest.seconds))
  move_by(edit harvest, move)
  _ = harvest.advance(tick)
}

// How many times a second a branch swings when it's tapped, with the fruit that it has now.
pub fn ringing_rate(harvest: Harvest, ribbon: Ribbon) -> F64 {
  limb = harvest.tree.branches[Int(ribbon)]
  var sway = Sway(harvest.tree, harvest.crop), turns = List<F64>()
  tip = Spot { limb, along: 1.0 }
  sway.step(harvest.tree, [Push { spot: tip, force: Hand(harvest.tree, tip).across * 100.0 }])
  for step in 0..360 {
    was_rising = sway.speeds[limb] > 0.0
    sway.step(harvest.tree, [])
    if was_rising and sway.speeds[limb] <= 0.0 { turns.push(F64(step) * tick) }
  }

  F64(turns.size - 1) / (turns[turns.size - 1] - turns[0])
}

// Swings a branch by its own tip, and lets it ring as the hand moves to the trunk.
pub fn set_ringing(edit harvest: Harvest, ribbon: Ribbon) {
  take_hold(edit harvest, on_branch(harvest.tree, ribbon, 0.9))
  _ = shake(edit harvest, notch_near(ringing_rate(harvest, ribbon)), 4.0)
  take_hold(edit harvest, trunk)
}

pub fn round_of(harvest: Harvest) -> Round { harvest.round else panic("it has no orders") }

// Whether the cyclist's basket is under a branch's fruit.
pub fn is_beneath(harvest: Harvest, ribbon: Ribbon) -> Bool {
  places =
    harvest.tree.apples_on(ribbon).map(id => harvest.tree.point(harvest.tree.fruit[id].spur()).x)
  places.any(x => x < harvest.cyclist.x) and places.any(x => x > harvest.cyclist.x)
}
