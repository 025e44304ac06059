// What one tug does to a laden tree.
import math { tau }
import random
import test_tabs { BrowserTab, wait }
import ./dice
import ./grow
import ./hand { Hand, full_pull }
import ./harvest { Harvest }
import ./harvest_steps {
  Ending, fallen_after, grips_on, on_branch, own_rates, pull_to, random_grip, take_hold,
}
import ./page_steps { counts, hold_at, is_held, open_page, point_at, swing_percent, tempo_shown }
import ./plane { direction }
import ./sway { tick }
import ./tree { Ribbon }

// Pulls the first tree's Gold fully aside for four seconds, and keeps hold.
fn pull_gold(tab: BrowserTab) {
  tree = grow.from_seed(1)
  grip = on_branch(tree, :gold, 0.9)
  hold_at(tab, tree.point(grip))
  point_at(tab, tree.point(grip) + Hand(tree, grip).across)
  wait(4s)
  expect is_held(tab)
}

test "Gold swings when it's pulled aside and let go, but keeps its apples" with test_tabs {
  set_time_limit(120s)
  tab = open_page()
  pull_gold(tab)
  held = swing_percent(tab, :gold)
  tab.pointer_up()
  wait(1s)
  expect held < 5 and swing_percent(tab, :gold) > 15
  wait(4s)
  expect counts(tab) == [41, 0, 0, 41] and tab.is_visible("0 of 5 rhythms found")
}

test "Gold keeps its apples when Shake for me takes over from a pull" with test_tabs {
  set_time_limit(120s)
  tab = open_page()
  tab.type("Tempo", "0")
  pull_gold(tab)
  tab.press("s")
  wait(10s)
  expect tab.is_visible("Stop shaking") and tempo_shown(tab) == 23
  expect counts(tab) == [41, 0, 0, 41]
}

test "a full pull on any limb drops no fruit, whenever and however the hold ends" {
  set_time_limit(120s)
  laden = Harvest(each(1..=15))
  side = each(1.0, -1.0)
  for grip in grips_on(laden.tree, [0.35, 0.7, 1.0]) {
    var harvest = copy laden
    take_hold(edit harvest, grip)
    pull_to(edit harvest, Hand(harvest.tree, grip).across * side)
    for seconds in [0.3, 1.0, 2.7] {
      _ = harvest.advance(seconds)
      expect fallen_after(harvest, :let_go) == 0
    }

    for ending in Ending.all[1..] { expect fallen_after(harvest, ending) == 0 }
  }
}

test "no tug drops fruit, whatever its grip, direction, distance and length" (luck: u32) {
  set_time_limit(120s)
  var rng = random.new(luck)
  laden = Harvest(rng.between(1, 15))
  for _ in 0..5 {
    var harvest = copy laden
    _ = harvest.advance(dice.between(edit rng, 0.0, 2.0))
    take_hold(edit harvest, random_grip(harvest.tree, edit rng))
    distance = dice.between(edit rng, 0.0, 3.0 * full_pull)
    pull_to(edit harvest, direction(dice.between(edit rng, 0.0, tau)) * distance)
    _ = harvest.advance(dice.between(edit rng, 0.0, 5.0))
    expect fallen_after(harvest, Ending.all[rng.below(3)]) == 0
  }
}

// When a limb turns round, and how far its own bend has then moved its tip from where it rests.
type Extreme { seconds: F64, meters: F64 }

fn extremes_of(edit harvest: Harvest, limb: Size, count: Int) -> List<Extreme> {
  (start, resting) = (copy harvest.seconds, copy harvest.tree.limbs[limb].curve)
  var extremes = List<Extreme>(), was_falling = true
  while extremes.size < count {
    curl = copy harvest.curves[limb].curl
    _ = harvest.advance(tick)
    is_falling = harvest.curves[limb].curl < curl
    if is_falling != was_falling and harvest.seconds > start + 0.1 {
      meters = (curl - resting.curl) * resting.length / 2.0
      extremes.push(Extreme { seconds: harvest.seconds - start, meters })
      was_falling = is_falling
    }
  }

  extremes
}

test "a branch that's let go springs back, and swings three times at about its own rhythm" {
  var harvest = Harvest(each(1..=15))
  ribbon = each(Ribbon.all)
  grip = on_branch(harvest.tree, ribbon, 0.9)
  take_hold(edit harvest, grip)
  pull_to(edit harvest, Hand(harvest.tree, grip).across)
  _ = harvest.advance(4.0)
  rate = own_rates(harvest)[Int(ribbon)]
  harvest.hand = none
  extremes = extremes_of(edit harvest, grip.limb, 7)
  expect extremes[0].seconds < 0.8
  for i in 1..7 {
    expect (extremes[i].meters - extremes[i - 1].meters).abs() > 0.012
  }

  expect 0.8 < 3.0 / (extremes[6].seconds - extremes[0].seconds) / rate < 1.25
}
