import ./grow
import ./harvest_steps { outer_first_bough }
import ./plane { xy }

test "the hand takes the nearest thick limb, and nothing from far off" {
  tree = grow.from_seed(1)
  curves = tree.limbs.map(limb => limb.curve)
  spot =
    each(Spot { limb: 0, along: 0.5 }, Spot { limb: 1, along: 0.7 }, Spot { limb: 2, along: 1.0 })
  expect grip_near(tree, curves, tree.point(spot)) == spot
  expect grip_near(tree, curves, xy(3.0, 0.0)) is none
}

fn settled_force(edit hand: Hand, sway: Sway) -> F64 {
  for _ in 0..1200 { _ = hand.push(sway) }
  hand.push(sway).force.x
}

test "a long drag pulls no harder than a full pull, and turns round as soon" {
  tree = grow.from_seed(1)
  sway = Sway(tree, tree.crop())
  var hand = Hand(tree, outer_first_bough)
  hand.move_by(xy(full_pull, 0.0))
  full = settled_force(edit hand, sway)
  expect full > 100.0
  hand.move_by(xy(50.0, 0.0))
  expect settled_force(edit hand, sway).is_near(full, 1e-6)
  hand.move_by(xy(-1.0, 0.0))
  expect settled_force(edit hand, sway).is_near(-full, 1e-6)
}

test "the next grip goes round every bough and the trunk" {
  tree = grow.from_seed(1)
  var limbs: List<Size> = [0]
  for _ in 0..4 { limbs.push(grip_after(tree, limbs[limbs.size - 1]).limb) }
  expect limbs.map(limb => tree.limbs[limb].rank) == [:trunk, :bough, :bough, :bough, :trunk]
}
