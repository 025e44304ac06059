// Grows a tree from a seed. The same seed always gives the same tree.
import random { Rng }
import ./apple { Apple }
import ./dice { between, jitter }
import ./plane { angle_of, direction, mix }
import ./thicken
import ./tree { Curve, Fruit, Limb, Rank, Ribbon, Spot, Tree }

// `fan` is the angle from the middle branch to the outermost, `droop` is how far the branches arch
// toward the ground, and `lean` is how far the whole tree has been blown over.
pub table Habit | label: Str  | trunk: F64 | fan: F64 | droop: F64 | lean: F64 {
  round         | "Round"     | 1.7        | 1.3      | -0.25      | 0.05
  spreading     | "Spreading" | 1.85       | 1.45     | -0.5       | 0.03
  upright       | "Upright"   | 1.55       | 1.0      | -0.8       | 0.04
  windswept     | "Windswept" | 1.8        | 1.08     | 0.0        | 0.33
  weeping       | "Weeping"   | 1.9        | 1.25     | 0.75       | 0.06
}

pub fn habit_of(seed: Int) -> Habit { Habit.all[(seed - 1).floor_mod(Habit.all.size)] }

// The ways to share five branches among the boughs.
const forkings: List<List<Int>> = [[2, 3], [3, 2], [2, 1, 2], [2, 1, 2], [1, 2, 2], [2, 2, 1]]

const shoots_on_a_branch = 6
const room_for_an_apple = 0.2

pub fn from_seed(seed: Int) -> Tree {
  var grower = Grower { tree: Tree { seed }, habit: habit_of(seed), rng: random.new(seed) }
  grower.add_trunk()
  grower.add_fruit()
  thicken.tune(edit grower.tree, edit grower.rng)
  grower.tree
}

type Grower { tree: Tree, habit: Habit, rng: Rng }

fn Grower.add_trunk(edit self) {
  lean = @habit.lean * (if @rng.chance(0.5) { 1.0 } else { -1.0 })
  crook = jitter(edit @rng, 0.14)
  length = @habit.trunk * between(edit @rng, 0.95, 1.08)
  curve = Curve { base: plane.zero, heading: crook, curl: lean - crook * 1.4, length }
  @tree.limbs.push(Limb { rank: :trunk, fork: none, ribbon: none, curve })

  var first = 0
  for count in forkings[@rng.below(forkings.size)] {
    @add_bough(Ribbon.all[first..first + count], lean)
    first += count
  }
}

// The branches share out the crown, so that each has its own patch of sky.
fn Grower.bearing(self, ribbon: Ribbon) -> F64 { @habit.fan * (1.0 - F64(Int(ribbon)) / 2.0) }

fn Grower.add_bough(edit self, ribbons: [Ribbon], lean: F64) {
  middle = (@bearing(ribbons[0]) + @bearing(ribbons[ribbons.size - 1])) / 2.0
  curl = jitter(edit @rng, 0.7) + middle * 0.3
  fork = Spot { limb: 0, along: 0.98 - 0.08 * middle.abs() }
  length = between(edit @rng, 1.1, 1.35)
  bough = @sprout(:bough, fork, none, lean + middle * 0.8 - curl / 2.0, curl, length)

  for ribbon in ribbons {
    // A branch that leaves the bough at a wide angle forks off before its tip.
    is_side_branch = ribbons.size == 3 and @bearing(ribbon).abs() > middle.abs() + 0.1
    @add_branch(Spot { limb: bough, along: if is_side_branch { 0.7 } else { 1.0 } }, ribbon, lean)
  }

  for side in [-1.0, 1.0] {
    @add_shoot(Spot { limb: bough, along: between(edit @rng, 0.6, 0.9) }, side * 0.75, 0.6)
  }
}

fn Grower.add_branch(edit self, fork: Spot, ribbon: Ribbon, lean: F64) {
  bearing = @bearing(ribbon) + lean + jitter(edit @rng, 0.07)
  curl = @habit.droop * bearing + lean + jitter(edit @rng, 0.5)
  tip = @tree.limbs[0].curve.point(1.0) + direction(bearing) * between(edit @rng, 2.55, 2.75)
  reach = tip - @tree.point(fork)
  branch = @sprout(:branch, fork, ribbon, angle_of(reach) - curl / 2.0, curl, reach.length())
  @tree.branches.push(branch)

  var side = if @rng.chance(0.5) { 1.0 } else { -1.0 }
  for i in 0..shoots_on_a_branch {
    along = mix(0.32, 1.0, F64(i) / F64(shoots_on_a_branch)) + jitter(edit @rng, 0.03)
    @add_shoot(Spot { limb: branch, along }, side * between(edit @rng, 0.65, 1.0), 0.62)
    side = -side
  }

  @add_shoot(Spot { limb: branch, along: 1.0 }, side * 0.2, 0.42)
}

fn Grower.add_shoot(edit self, fork: Spot, turn: F64, length: F64) {
  shoot = @add_offshoot(:shoot, fork, turn, length)
  side = turn.sign()
  for (along, twig_turn) in [(0.45, side * 0.85), (0.7, -side * 0.8), (1.0, 0.0)] {
    _ = @add_offshoot(:twig, Spot { limb: shoot, along }, twig_turn, 0.3)
  }
}

// Adds a limb that turns off its parent by about `turn`, and belongs to the same branch.
fn Grower.add_offshoot(edit self, rank: Rank, fork: Spot, turn: F64, length: F64) -> Size {
  parent = @tree.limbs[fork.limb]
  heading = parent.curve.heading_at(fork.along) + turn + jitter(edit @rng, 0.15)
  curl = jitter(edit @rng, 0.5) - turn * 0.3 + @habit.droop * heading.sin()
  @sprout(rank, fork, parent.ribbon, heading, curl, length * between(edit @rng, 0.8, 1.2))
}

// Adds a limb, and returns its number.
fn Grower.sprout(
  edit self,
  rank: Rank,
  fork: Spot,
  ribbon: Ribbon?,
  heading: F64,
  curl: F64,
  length: F64,
) -> Size {
  curve = Curve { base: @tree.point(fork), heading, curl, length }
  @tree.limbs.push(Limb { rank, fork, ribbon, curve })
  @tree.limbs.size - 1
}

fn Grower.add_fruit(edit self) {
  var wanted = List.filled_by(Ribbon.all.size, _ => @rng.between(7, 9))
  for (ribbon, spur) in @spurs() {
    if wanted[Int(ribbon)] == 0 or not @has_room(spur) { continue }
    wanted[Int(ribbon)] -= 1
    (grams, ripeness) = (@rng.between(100, 120), @rng.between(15, 70))
    @tree.fruit.push(Fruit { apple: Apple { limb: spur.limb, grams, ripeness }, along: spur.along })
  }
}

// The places that a branch swings far enough to throw an apple from, with the outer ones first.
fn Grower.spurs(edit self) -> List<(Ribbon, Spot)> {
  var ranked = List<(F64, Ribbon, Spot)>()
  for i, limb in @tree.limbs {
    if limb.rank != :shoot { continue }
    ribbon = limb.ribbon else continue
    for along in [0.1, 0.3, 0.5, 0.7, 0.9] {
      spur = Spot { limb: i, along: along + jitter(edit @rng, 0.1) }
      swing = @tree.levers(spur)[1].shift.length()
      if swing > 0.35 { ranked.push((swing + jitter(edit @rng, 0.2), ribbon, spur)) }
    }
  }

  ranked.sort_with((a, b) => a.0 > b.0)
  ranked.map(((_, ribbon, spur)) => (ribbon, spur))
}

fn Grower.has_room(self, spur: Spot) -> Bool {
  point = @tree.point(spur)
  @tree.fruit.all(fruit => (@tree.point(fruit.spur()) - point).length() >= room_for_an_apple)
}
