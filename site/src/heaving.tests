// What slow heaves do to a laden tree, however abrupt they are.
import math { tau }
import random
import test_tabs { BrowserTab, wait }
import ./dice
import ./grow
import ./hand { Hand, full_pull }
import ./harvest { Harvest }
import ./harvest_steps {
  Ending, Stroke, fallen_after, follow, grips_on, move_by, on_branch, pull_to, random_grip, shake,
  take_hold,
}
import ./page_steps { caption, counts, hold_at, open_page, point_at, tempo_shown }
import ./plane { Vector, direction, xy }
import ./stem_audit { StemAudit }
import ./sway { tick }
import ./swing_gauge { Shaker, Shaking, Swing, ends, shake_trunk }
import ./tempo { Notch }

test "slow heaves rock the trunk, and bend it further than any twig" {
  reaches = shake_trunk(grow.from_seed(each(1..6)), 0.47)
  expect reaches[0].bend > 0.1
  expect reaches.all(reach => reach.rank != :twig or reach.bend < reaches[0].bend)
}

test "a slow heave from any grip rocks the trunk, and drops no fruit from a laden tree" {
  set_time_limit(120s)
  tree = grow.from_seed(each(1..=15))
  shaker = each(Shaker.steady_hand, Shaker.pointer)
  notch: Notch = each(0, 8)
  for grip in grips_on(tree, ends) {
    var shaking = Shaking(tree.seed, grip, shaker, notch)
    response = shaking.run(6, 3)
    rock = response.swings[0].bend()
    expect not response.has_fall()
    if tree.limbs[grip.limb].rank == :branch {
      // A branch gives way, and so passes on less of the heave.
      expect rock > 0.015
    } else {
      expect rock > 0.1

      // A pointer that goes past a full pull turns round sharply, which rings the twigs as well.
      if shaker == :steady_hand { expect rock > response.most(:twig, Swing.bend) }
    }
  }
}

// Holds the trunk, and flicks the pointer past a full pull to each side in turn.
fn flick_trunk(tab: BrowserTab, rest: Duration, heaves: Int) {
  hold_at(tab, xy(0.0, 1.3))
  for _ in 0..heaves {
    for side in [0.45, -0.45] {
      point_at(tab, xy(side, 1.3))
      wait(rest)
    }
  }
}

test "flicking tree 7's trunk 24 times a minute drops no fruit" with test_tabs {
  set_time_limit(120s)
  tab = open_page("/?tree=7")
  flick_trunk(tab, 1.25s, 8)
  expect tempo_shown(tab) == 24
  expect caption(tab).contains("Slow heaves rock the trunk")
  expect counts(tab) == [40, 0, 0, 40]
}

test "flicking tree 14's trunk 30 times a minute, and letting go, drops no fruit" with test_tabs {
  set_time_limit(120s)
  tab = open_page("/?tree=14")
  flick_trunk(tab, 1s, 10)
  expect tempo_shown(tab) == 30
  tab.pointer_up()
  wait(5s)
  expect counts(tab) == [39, 0, 0, 39]
}

// Flicks the pointer to each side in turn, and returns how far the trunk rocked each way in the
// last heave, in radians.
fn flick(edit harvest: Harvest, pull: Vector, rest: F64, heaves: Int) -> F64 {
  var least = 0.0, most = 0.0
  for _ in 0..heaves {
    (least, most) = (F64.infinity(), -F64.infinity())
    for side in [1.0, -1.0] {
      pull_to(edit harvest, pull * side)
      for _ in 0..20 {
        _ = harvest.advance(rest / 20.0)
        (least, most) = (min(least, harvest.curves[0].curl), max(most, harvest.curves[0].curl))
      }
    }
  }

  (most - least) / 2.0
}

test "abrupt heaves from any grip rock the trunk, and drop no fruit" {
  set_time_limit(120s)
  laden = Harvest(each(1..=15))
  rest = each(1.0, 1.25)
  for grip in grips_on(laden.tree, [0.35, 1.0]) {
    var harvest = copy laden
    take_hold(edit harvest, grip)
    rock = flick(edit harvest, Hand(harvest.tree, grip).across * (1.5 * full_pull), rest, 5)
    expect fallen_after(harvest, :let_go) == 0

    // These are the bounds that smooth heaves have to meet.
    expect rock > if harvest.tree.limbs[grip.limb].rank == :branch { 0.015 } else { 0.1 }
  }
}

test "no heaves of 30 a minute or slower drop fruit, however uneven or shaky" (luck: u32) {
  set_time_limit(120s)
  var rng = random.new(luck)
  var harvest = Harvest(rng.between(1, 15))
  take_hold(edit harvest, random_grip(harvest.tree, edit rng))
  pull = direction(dice.between(edit rng, 0.0, tau)) * dice.between(edit rng, 0.2, 0.6)
  ticks = rng.between(240, 400)
  ticks_out = rng.between(10, ticks - 10)

  // A tremor can be just big enough for the page to count it as a shake.
  tremor = if rng.chance(0.5) { dice.between(edit rng, 0.0, 0.04) } else { 0.0 }
  tremor_rate = dice.between(edit rng, 4.0, 10.0)
  for step in 0..rng.between(600, 1800) {
    side = if step % ticks < ticks_out { 1.0 } else { -1.0 }
    wobble = pull.normalize_or_zero() * (tremor * (tau * tremor_rate * harvest.seconds).sin())
    pull_to(edit harvest, pull * side + wobble)
    _ = harvest.advance(tick)
  }

  expect fallen_after(harvest, Ending.all[rng.below(3)]) == 0
}

// A mouse swings from the wrist, and the hook at the end of its stroke can pass for a turn.
test "long flicks that go out by one arc and back by another drop no fruit" {
  set_time_limit(120s)
  laden = Harvest(each(1..=15))
  var rng = random.new(laden.tree.seed)
  for _ in 0..30 {
    var harvest = copy laden, pointer = plane.zero
    take_hold(edit harvest, random_grip(harvest.tree, edit rng))
    (ticks, moving) = (rng.between(120, 135), F64(rng.between(8, 24)))
    arch = dice.between(edit rng, -0.3, 0.3)
    for stroke in 0..12 {
      (from, side) = (copy pointer, if stroke % 2 == 0 { 1.0 } else { -1.0 })
      to = xy(side * dice.between(edit rng, 0.7, 1.5), dice.jitter(edit rng, 0.2))
      for step in 1..=ticks {
        share = min(F64(step) / moving, 1.0)
        next = from.mix(to, share) + xy(0.0, side * arch * 4.0 * share * (1.0 - share))
        move_by(edit harvest, next - pointer)
        pointer = next
        _ = harvest.advance(tick)
      }
    }

    expect fallen_after(harvest, :let_go) == 0
  }
}

test "wide, arched heaves drop no fruit, whether they're smooth or abrupt" (luck: u32) {
  set_time_limit(120s)
  var rng = random.new(luck)
  var harvest = Harvest(rng.between(1, 15))
  take_hold(edit harvest, random_grip(harvest.tree, edit rng))
  reach = direction(dice.between(edit rng, 0.0, tau)) * dice.between(edit rng, 0.5, 4.0)
  stroke = Stroke { reach, arch: dice.jitter(edit rng, 1.0 / 3.0) }
  rate = if rng.chance(0.5) { 0.5 } else { dice.between(edit rng, 0.3, 0.5) }
  haste = dice.between(edit rng, 0.0, 4.0).exp2()
  for _ in 0..rng.between(600, 1500) {
    follow(edit harvest, stroke, seconds => (haste * (tau * rate * seconds).sin()).clamp(-1.0, 1.0))
  }

  expect fallen_after(harvest, :let_go) == 0
}

test "stopping the steady hand at any point of a heave drops no fruit" {
  set_time_limit(120s)
  laden = Harvest(each(1..=15))
  notch: Notch = each(0, 10)
  for grip in grips_on(laden.tree, [1.0]) {
    var harvest = copy laden
    take_hold(edit harvest, grip)
    _ = shake(edit harvest, notch, 3.0)
    for _ in 0..8 {
      _ = harvest.advance(0.3)
      expect fallen_after(harvest, :let_go) == 0
    }
  }
}

test "the fruit that outlasts abrupt heaves and a release is seen to be pulled too little to fall" {
  var harvest = Harvest(each(1..=15)), audit = StemAudit(harvest)
  grip = on_branch(harvest.tree, :gold, 0.9)
  take_hold(edit harvest, grip)
  across = Hand(harvest.tree, grip).across
  for step in 0..840 {
    pull_to(edit harvest, across * (if step % 240 < 120 { full_pull } else { -full_pull }))
    if step == 600 { harvest.hand = none }
    happenings = harvest.advance(tick)
    audit.check(harvest, happenings)
  }

  expect audit.falls == []
}
