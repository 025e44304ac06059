expect from_seed(7) == from_seed(7)
expect from_seed(7).limbs != from_seed(12).limbs

test "every tree has five branches, and fruit on each" (seed: u16) {
  tree = from_seed(seed)
  branches = tree.limbs.filter(limb => limb.rank == :branch)
  expect branches.filter_map(limb => limb.ribbon) == Ribbon.all
  for ribbon in Ribbon.all {
    expect 4 <= tree.fruit.count(fruit => tree.limbs[fruit.apple.limb].ribbon == ribbon) <= 9
  }
}

test "each limb starts on its parent, and is thinner than it" (seed: u16) {
  tree = from_seed(seed)
  for limb in tree.limbs {
    fork = limb.fork else continue
    expect limb.curve.base == tree.point(fork)
    expect 0.0 < limb.radius < tree.limbs[fork.limb].radius
  }
}

test "the trunk carries the whole tree" (seed: u16) {
  tree = from_seed(seed)
  whole = tree.limbs.sum(limb => limb.grams()) + tree.fruit.sum(fruit => fruit.apple.grams)
  expect tree.crop().loads[0] == whole
}
