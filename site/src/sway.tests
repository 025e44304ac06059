import ./grow
import ./harvest_steps { upper_trunk }
import ./plane { gravity, xy }
import ./tree { Rank }

// The most that each limb bends, and the furthest that its tip strays, once a shake has settled.
type Reach { rank: Rank, bend: F64 = 0.0, travel: F64 = 0.0 }

fn shake_trunk(tree: Tree, rate: F64) -> List<Reach> {
  var sway = Sway(tree, tree.crop()), reaches = tree.limbs.map(limb => Reach { rank: limb.rank })

  // This is about as hard as a hand can pull.
  newtons = 0.17 * tree.limbs[0].stiffness()
  for step in 0..800 {
    force = xy(newtons * (tau * rate * F64(step) * tick).sin(), 0.0)
    sway.step(tree, [Push { spot: upper_trunk, force }])
    if step < 550 { continue }
    for i, curve in pose(tree, sway.bends) {
      travel = (curve.point(1.0) - tree.limbs[i].curve.point(1.0)).length()
      reaches[i].bend = max(reaches[i].bend, sway.bends[i].abs())
      reaches[i].travel = max(reaches[i].travel, travel)
    }
  }

  reaches
}

test "slow heaves rock the trunk, and bend it further than any twig" {
  reaches = shake_trunk(grow.from_seed(each(1..6)), 0.47)
  expect reaches[0].bend > 0.1
  expect reaches.all(reach => reach.rank != :twig or reach.bend < reaches[0].bend)
}

test "quick shivers reach only the twigs" {
  reaches = shake_trunk(grow.from_seed(each(1..6)), 5.0)
  expect reaches[0].bend < 0.002
  expect reaches.all(reach => reach.rank is :shoot | :twig or reach.travel < 0.02)
  expect reaches.count(reach => reach.rank == :twig and reach.bend > 0.1) > 60
}

test "a tree that's left alone doesn't move" {
  tree = grow.from_seed(1)
  var sway = Sway(tree, tree.crop())
  for _ in 0..100 { sway.step(tree, []) }
  expect pose(tree, sway.bends) == tree.limbs.map(limb => limb.curve)
}

fn bend_under_a_steady_pull(tree: Tree, limb: Size) -> F64 {
  var sway = Sway(tree, tree.crop())
  for _ in 0..6000 {
    sway.step(tree, [Push { spot: Spot { limb, along: 1.0 }, force: xy(0.0, -20.0) }])
  }

  sway.bends[limb]
}

test "a branch of twice the thickness bends a sixteenth as far" {
  var tree = grow.from_seed(1)
  thin = bend_under_a_steady_pull(tree, 2)
  tree.limbs[2].radius *= 2.0
  expect (thin / bend_under_a_steady_pull(tree, 2)).is_near(16.0, 0.01)
}

test "the torques from the ledger's loads match those from every mass taken alone" (
  seed: u16,
  fallen: List<u8>,
) {
  tree = grow.from_seed(seed)
  var crop = tree.crop(), expected = List.filled(tree.limbs.size, 0.0)
  for id in fallen { _ = crop.pull(Int(id) % crop.apples.size, 50_000) }
  for mass in tree.masses(crop) {
    for lever in tree.levers(mass.spot) {
      expected[lever.limb] -= mass.kilograms * gravity * lever.shift.y
    }
  }

  for i, torque in sag.torques(tree, crop) { expect torque.is_near(expected[i], 1e-6) }
}

test "the spur that an apple leaves comes to rest higher" {
  tree = grow.from_seed(2)
  for id, fruit in tree.fruit {
    var crop = tree.crop(), sway = Sway(tree, crop)
    expect crop.pull(id, 50_000)
    sway.relieve(tree, crop)
    for _ in 0..3000 { sway.step(tree, []) }
    expect pose(tree, sway.bends)[fruit.apple.limb].point(fruit.along).y
      > tree.point(fruit.spur()).y
  }
}
