import random
import ./grow
import ./harvest_steps { on_branch }
import ./sway { Sway }
import ./tree { Curve, Spot }

test "a bare branch's rise is how far its tip is really seen to go up" {
  tree = grow.from_seed(1)
  ribbon = each(Ribbon.blue, Ribbon.white)
  var crop = tree.crop(), sway = Sway(tree, crop)
  for id in tree.apples_on(ribbon) { _ = crop.pull(id, 50_000) }
  sway.relieve(tree, crop)
  for _ in 0..6000 { sway.step(tree, []) }

  limb = tree.branches[Int(ribbon)]
  seen = pose(tree, sway.bends)[limb].point(1.0).y - tree.limbs[limb].curve.point(1.0).y
  branch = survey(tree, crop, sway.resting_bends)[Int(ribbon)]
  expect seen > 0.04 and branch.rise.is_near(seen, 1e-4) and branch.hanging == 0
}

// The ledger and the tree, just after these apples have fallen.
fn without(tree: Tree, fallen: [Size]) -> (Crop, Sway) {
  var crop = tree.crop(), sway = Sway(tree, crop)
  for id in fallen { _ = crop.pull(id, 50_000) }
  sway.relieve(tree, crop)
  (crop, sway)
}

fn at_rest(tree: Tree, fallen: [Size]) -> List<Curve> {
  pose(tree, without(tree, fallen).1.resting_bends)
}

fn rise_of(spot: Spot, before: [Curve], after: [Curve]) -> F64 {
  after[spot.limb].point(spot.along).y - before[spot.limb].point(spot.along).y
}

fn all_apples(tree: Tree) -> List<Size> { List.filled_by(tree.fruit.size, id => id) }

test "every fall leaves that apple's spur higher, in whatever order they come" {
  tree = grow.from_seed(each(1..=15))
  var order = all_apples(tree), rng = random.new(each(0..20)), before = at_rest(tree, [])
  rng.shuffle(edit order)
  for turn, id in order {
    after = at_rest(tree, order[..=turn])
    expect rise_of(tree.fruit[id].spur(), before, after) > 0.0
    before = after
  }
}

// Each choice of branches from among the other four.
fn choices_besides(ribbon: Ribbon) -> List<List<Ribbon>> {
  var choices: List<List<Ribbon>> = [[]]
  for other in Ribbon.all {
    if other != ribbon { choices += choices.map(choice => choice + [other]) }
  }

  choices
}

test "stripping a branch lifts it, whichever others are already bare" {
  tree = grow.from_seed(each(1..=15))
  for ribbon in Ribbon.all {
    (ids, tip) = (tree.apples_on(ribbon), on_branch(tree, ribbon, 1.0))
    reach = (tree.point(tip).x - tree.limbs[tip.limb].curve.base.x).abs()
    for bare in choices_besides(ribbon) {
      fallen = bare.flat_map(other => tree.apples_on(other))
      (before, after) = (at_rest(tree, fallen), at_rest(tree, fallen + ids))
      expect ids.sum(id => rise_of(tree.fruit[id].spur(), before, after)) / F64(ids.size) > 0.001

      // The tip of a branch that points straight up has nowhere to rise to.
      expect rise_of(tip, before, after)
        > (if reach > 0.5 { 0.005 } else if reach > 0.02 { 0.0 } else { -0.0005 })
    }
  }
}

test "a bare branch is left lower only by the lean of the trunk, and by under two centimeters" {
  tree = grow.from_seed(each(1..=15))
  laden = at_rest(tree, [])
  for ribbon in Ribbon.all {
    for bare in choices_besides(ribbon) {
      fallen = (bare + [ribbon]).flat_map(other => tree.apples_on(other))
      var bends = without(tree, fallen).1.resting_bends
      expect rise_of(on_branch(tree, ribbon, 1.0), laden, pose(tree, bends)) > -0.02
      bends[0] = 0.0
      expect rise_of(on_branch(tree, ribbon, 1.0), laden, pose(tree, bends)) > -0.0005
    }
  }
}

test "when the trees are bare, just four of the 75 tips rest lower than they did" {
  var sunken = List<(Int, Ribbon)>()
  for seed in 1..=15 {
    tree = grow.from_seed(seed)
    (crop, sway) = without(tree, all_apples(tree))
    for branch in survey(tree, crop, sway.resting_bends) {
      if branch.rise < -0.0005 { sunken.push((seed, branch.ribbon)) }
    }
  }

  expect sunken == [(4, :violet), (9, :white), (9, :violet), (14, :gold)]
}

test "on every tree, the limbs settle where the branches' figures say that they rest" {
  set_time_limit(120s)
  tree = grow.from_seed(each(1..=15))
  var crop = tree.crop(), sway = Sway(tree, crop)
  laden = pose(tree, sway.bends)
  for stripped in Ribbon.all {
    for id in tree.apples_on(stripped) { _ = crop.pull(id, 50_000) }
    sway.relieve(tree, crop)
    for _ in 0..6000 { sway.step(tree, []) }
    for branch in survey(tree, crop, sway.resting_bends) {
      expect branch.rise.is_near(
        rise_of(on_branch(tree, branch.ribbon, 1.0), laden, pose(tree, sway.bends)),
        1e-4,
      )
    }
  }
}
