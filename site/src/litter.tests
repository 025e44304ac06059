import ./harvest_steps { first_bough, keep_time, take_hold }

fn pass_time(edit litter: Litter, edit harvest: Harvest, seconds: Int) {
  for _ in 0..seconds * 30 {
    _ = harvest.advance(1.0 / 30.0)
    litter.advance(harvest, 1.0 / 30.0)
  }
}

test "a shiver sheds leaves and no apples, a heave sheds neither, and fallen leaves go away" {
  (notch, sheds) = each((90, true), (8, false))
  var harvest = Harvest(each(1..=5)), litter = Litter()
  take_hold(edit harvest, first_bough)
  keep_time(edit harvest, notch)
  pass_time(edit litter, edit harvest, 8)
  expect if sheds { litter.leaves.size > 5 } else { litter.leaves.is_empty() }
  expect harvest.crop.tally().hanging == harvest.tree.fruit.size

  harvest.hand = none
  pass_time(edit litter, edit harvest, 12)
  expect litter.leaves.is_empty()
}
