// What a branch's own rhythm brings down.
import ./grow
import ./harvest { Harvest }
import ./harvest_steps { on_branch, outer_first_bough, shake, sweep, take_hold, upper_trunk }
import ./swing_gauge { Shaking }
import ./tempo { Notch }
import ./tree { Ribbon, Spot, Tree }

test "the hand is strong enough to shake fruit off any branch that it holds by the tip" {
  tree = grow.from_seed(each(1..=15))
  for ribbon in Ribbon.all {
    var harvest = Harvest(tree.seed), has_shed = false
    take_hold(edit harvest, on_branch(tree, ribbon, 1.0))
    for notch in 36..=78 {
      has_shed = shake(edit harvest, notch, 1.0)
        .any(happening => happening is :dropped(id) and tree.ribbon_of(id) == ribbon)
      if has_shed { break }
    }

    expect has_shed
  }
}

// The branch, if there is one, that sheds fruit in eight seconds while the rest barely stir. They
// must shed none, and their tips must swing under 0.45 as far as its own does, and under 16 cm.
fn singled_out(tree: Tree, grip: Spot, notch: Notch) -> Ribbon? {
  var shaking = Shaking(tree.seed, grip, :steady_hand, notch)
  var travels = List.filled(tree.branches.size, 0.0), shedders = List<Ribbon>()

  // Taking a second at a time keeps most of a branch's rise from counting as swing.
  for _ in 0..8 {
    response = shaking.run(1, 1)
    for i, limb in tree.branches { travels[i] = max(travels[i], response.swings[limb].travel()) }
    for happening in response.happenings {
      if happening is :dropped(id) { shedders.push(tree.ribbon_of(id)) }
    }
  }

  ribbon = try shedders.first()
  most = min(0.45 * travels[Int(ribbon)], 0.16)
  if shedders.any(other => other != ribbon) { return none }
  if Ribbon.all.any(other => other != ribbon and travels[Int(other)] >= most) { return none }
  ribbon
}

test "each branch has a rhythm that loosens its fruit while the rest barely stir, from any bough" {
  set_time_limit(120s)
  tree = grow.from_seed(each(1..=15))
  var notches = Map<Ribbon, List<Notch>>()
  for notch in 36..=76 {
    ribbon = singled_out(tree, upper_trunk, notch) else continue
    notches.get_or_insert(ribbon, []).push(notch)
  }

  expect notches.size == 5

  // A rhythm belongs to its branch, so one that works from the trunk works from each bough.
  var misses = List<(Size, Ribbon)>()
  for limb, wood in tree.limbs {
    if wood.rank != :bough { continue }
    for ribbon, tempos in notches {
      if not tempos.any(notch => singled_out(tree, Spot { limb, along: 0.8 }, notch) == ribbon) {
        misses.push((limb, ribbon))
      }
    }
  }

  // The one exception in the orchard is tree 7's Violet, from the bough that it grows on.
  fork = tree.limbs[tree.branches[Int(Ribbon.violet)]].fork else panic("a branch has no fork")
  expect misses == if tree.seed == 7 { [(fork.limb, Ribbon.violet)] } else { [] }
}

test "going through the rhythms a few times brings down the whole crop, and leaves only wood" {
  set_time_limit(120s)
  var harvest = Harvest(each(1..=15))
  for spot in [outer_first_bough, upper_trunk, outer_first_bough, upper_trunk] {
    if harvest.crop.tally().hanging == 0 { break }
    take_hold(edit harvest, spot)
    _ = sweep(edit harvest, 36, 78, 1.5)
  }

  _ = harvest.advance(5.0)
  expect harvest.crop.tally().gathered() == harvest.tree.fruit.size
  expect harvest.crop.loads[0] == harvest.tree.limbs.sum(limb => limb.grams())
}
