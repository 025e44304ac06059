import ./grow
import ./sway { Sway }

test "a bare branch's rise is how far its tip is really seen to go up" {
  tree = grow.from_seed(1)
  ribbon = each(Ribbon.blue, Ribbon.white)
  var crop = tree.crop(), sway = Sway(tree, crop)
  for id in tree.apples_on(ribbon) { _ = crop.pull(id, 50_000) }
  sway.relieve(tree, crop)
  for _ in 0..6000 { sway.step(tree, []) }

  limb = tree.branches[Int(ribbon)]
  seen = pose(tree, sway.bends)[limb].point(1.0).y - tree.limbs[limb].curve.point(1.0).y
  branch = survey(tree, crop, sway.resting_bends)[Int(ribbon)]
  expect seen > 0.04 and branch.rise.is_near(seen, 1e-4) and branch.hanging == 0
}
