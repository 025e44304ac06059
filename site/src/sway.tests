import ./grow
import ./plane { gravity, xy }

test "a tree that's left alone doesn't move" {
  tree = grow.from_seed(1)
  var sway = Sway(tree, tree.crop())
  for _ in 0..100 { sway.step(tree, []) }
  expect pose(tree, sway.bends) == tree.limbs.map(limb => limb.curve)
}

fn bend_under_a_steady_pull(tree: Tree, limb: Size) -> F64 {
  var sway = Sway(tree, tree.crop())
  for _ in 0..6000 {
    sway.step(tree, [Push { spot: Spot { limb, along: 1.0 }, force: xy(0.0, -20.0) }])
  }

  sway.bends[limb]
}

test "a branch of twice the thickness bends a sixteenth as far" {
  var tree = grow.from_seed(1)
  thin = bend_under_a_steady_pull(tree, 2)
  tree.limbs[2].radius *= 2.0
  expect (thin / bend_under_a_steady_pull(tree, 2)).is_near(16.0, 0.01)
}

test "the torques from the ledger's loads match those from every mass taken alone" (
  seed: u16,
  fallen: List<u8>,
) {
  tree = grow.from_seed(seed)
  var crop = tree.crop(), expected = List.filled(tree.limbs.size, 0.0)
  for id in fallen { _ = crop.pull(Int(id) % crop.apples.size, 50_000) }
  for mass in tree.masses(crop) {
    for lever in tree.levers(mass.spot) {
      expected[lever.limb] -= mass.kilograms * gravity * lever.shift.y
    }
  }

  for i, torque in sag.torques(tree, crop) { expect torque.is_near(expected[i], 1e-6) }
}

test "the spur that an apple leaves comes to rest higher" {
  tree = grow.from_seed(2)
  for id, fruit in tree.fruit {
    var crop = tree.crop(), sway = Sway(tree, crop)
    expect crop.pull(id, 50_000)
    sway.relieve(tree, crop)
    for _ in 0..3000 { sway.step(tree, []) }
    expect pose(tree, sway.bends)[fruit.apple.limb].point(fruit.along).y
      > tree.point(fruit.spur()).y
  }
}
