import ./harvest_steps { keep_time, move_by, outer_first_bough, sweep, take_hold, upper_trunk }
import ./limb_audit { LimbAudit }
import ./stem_audit { StemAudit }

test "the breeze alone brings nothing down, however ripe" {
  var harvest = Harvest(each(1..=15))
  for id in 0..harvest.crop.apples.size { harvest.crop.ripen(id, 100) }
  expect harvest.advance(40.0) == []
}

// Plays a tree bare, and shows `watch` each tick: the pushes on the tree, and what came of them.
fn play_through(edit harvest: Harvest, watch: fn(Harvest, [Push], [Happening])) {
  for spot in [outer_first_bough, upper_trunk, outer_first_bough, upper_trunk] {
    take_hold(edit harvest, spot)
    for notch in 36..=78 {
      if harvest.crop.tally().gathered() == harvest.crop.original_size { return }
      keep_time(edit harvest, notch)
      for _ in 0..180 {
        var twin = copy harvest
        pushes = twin.hand_pushes()
        happenings = harvest.step()
        watch(harvest, harvest.breeze() + pushes, happenings)
      }
    }
  }
}

test "over a whole harvest, each stem holds until the motion that's seen pulls too hard for it" {
  set_time_limit(120s)
  var harvest = Harvest(each(1..=15)), audit = StemAudit(harvest)
  play_through(edit harvest, (now, _, happenings) => audit.check(now, happenings))
  expect audit.falls.size == harvest.tree.fruit.size
  expect audit.falls.any(fall => fall is :knocked_off(_))

  // The heap that's painted in the basket is the ledger's too.
  ids = List.filled_by(harvest.tree.fruit.size, id => id)
  expect harvest.apples.caught.sorted()
    == ids.filter(id => harvest.crop.apples[id].place == :gathered(:basket))
}

test "over a whole harvest, each limb swings and sags by what the ledger has at that moment" {
  set_time_limit(120s)
  var harvest = Harvest(each(1..=15)), audit = LimbAudit(harvest.tree)
  play_through(edit harvest, (now, pushes, _) => audit.check(now.sway, now.crop, pushes))
  expect harvest.crop.tally().gathered() == harvest.tree.fruit.size
}

test "all five rhythms can be found from the trunk, whether the tree is laden or bare" {
  set_time_limit(120s)
  var harvest = Harvest(each(1..=15))
  if each(false, true) {
    for id in 0..harvest.crop.apples.size { _ = harvest.crop.pull(id, 50_000) }
    harvest.sway.relieve(harvest.tree, harvest.crop)
  }

  // On tree 4, falling fruit strips Blue before its turn, and it can't be heard until Pink is bare
  // too.
  var happenings = List<Happening>()
  for _ in 0..2 {
    take_hold(edit harvest, upper_trunk)
    happenings += sweep(edit harvest, 36, 78, 2.0)
  }

  expect happenings.count(happening => happening is :found_rhythm(_)) == 5
}

test "no yanking of any limb throws the tree out of shape" (
  seed: u8,
  limb: u8,
  yanks: [(i8, i8, u8); 8],
) {
  var harvest = Harvest(seed)
  tip = harvest.curves[Int(limb) % harvest.curves.size].point(1.0)
  take_hold(edit harvest, harvest.grip_near(tip) else outer_first_bough)
  for (x, y, pause) in yanks {
    move_by(edit harvest, xy(F64(x), F64(y)))
    _ = harvest.advance(F64(pause) / 400.0)
    expect harvest.sway.bends.all(bend => bend.abs() < 1.6)
  }
}

test "thinning a branch ripens the rest of its own fruit, and no other's" {
  var harvest = Harvest(1)
  blue = harvest.tree.apples_on(:blue)
  expect blue.size == 9
  for id in blue[..6] { _ = harvest.crop.pull(id, 50_000) }
  harvest.ripen(harvest.branches())
  for id, fruit in harvest.tree.fruit {
    expected = if blue[6..].has(id) { 75 } else { fruit.apple.ripeness }
    expect harvest.crop.apples[id].ripeness == expected
  }
}
