// When a rhythm is found, and the tempo that's shown for it. Finding them on a bare tree is in
// harvest.tests, since only that can strip a tree without shaking it.
import math { tau }
import random { Rng }
import test_tabs { becomes_true, css, wait }
import ./advice
import ./dice
import ./hand { full_pull }
import ./happening { Happening }
import ./harvest { Harvest }
import ./harvest_steps {
  Stroke, first_bough, follow, keep_time, move_by, on_branch, outer_first_bough, own_notches,
  own_rates, pull_to, ringing_rate, set_ringing, shake, sweep, take_hold, trunk,
}
import ./page_steps {
  counts, finish_shaking, found_tempos, grip_branch, open_small, shake_at, start_shaking,
}
import ./plane { xy }
import ./sway { tick }
import ./tempo { Notch, rate_of }
import ./tree { Ribbon }

type Manner = smooth | abrupt

// Shakes the trunk by hand at `pitch` times a branch's rate, which quickens as it lightens. Returns
// whether that finds its rhythm and brings down `apples` of its fruit within eight seconds.
fn wakes(take harvest: Harvest, ribbon: Ribbon, manner: Manner, pitch: F64, apples: Int) -> Bool {
  take_hold(edit harvest, trunk)
  ids = harvest.tree.apples_on(ribbon)
  var phase = 0.0, rate = 0.0, load = 0
  while harvest.seconds < 8.0 {
    if harvest.crop.loads[0] != load {
      load = harvest.crop.loads[0]
      rate = pitch * own_rates(harvest)[Int(ribbon)]
    }

    phase += tau * rate * tick
    reach = if manner == :smooth { phase.sin() } else { phase.sin().sign() }
    pull_to(edit harvest, xy(full_pull * reach, 0.0))
    _ = harvest.advance(tick)
    fallen = ids.count(id => harvest.crop.apples[id].place != :hanging)
    if fallen >= apples and harvest.ear.found.has(ribbon) { return true }
  }

  false
}

test "shaking by hand from 74 a minute finds White's rhythm and strips it, smoothly or abruptly" {
  laden = Harvest(1)
  rate = own_rates(laden)[Int(Ribbon.white)]
  expect wakes(laden, :white, each(Manner.all), 74.0 / 60.0 / rate, 9)
}

test "every rhythm can be found by hand, and soon brings fruit down, smoothly or abruptly" {
  set_time_limit(120s)
  laden = Harvest(each(1..=15))
  manner = each(Manner.all)
  for ribbon in Ribbon.all {
    expect [1.0, 1.03, 0.97, 1.06, 0.94].any(pitch => wakes(laden, ribbon, manner, pitch, 3))
  }
}

test "a wide stroke with a full arch finds every rhythm from the trunk" {
  set_time_limit(120s)
  laden = Harvest(each(1..=15))
  stroke = Stroke { reach: xy(2.0, 0.0), arch: each(1.0, -1.0) / 3.0 }
  for i, rate in own_rates(laden) {
    var harvest = copy laden
    take_hold(edit harvest, trunk)
    while harvest.seconds < 10.0 and not harvest.ear.found.has(Ribbon.all[i]) {
      follow(edit harvest, stroke, seconds => (tau * rate * seconds).sin())
    }

    expect harvest.ear.found.has(Ribbon.all[i])
  }
}

test "a person's uneven shaking is enough to find a rhythm and bring its fruit down" {
  var harvest = Harvest(1), rng = random.new(each(0..10))
  take_hold(edit harvest, outer_first_bough)
  for stroke in 0..24 {
    // Each stroke's time is out by up to a tenth, and its length by up to a third.
    ticks = rng.between(43, 53)
    length = dice.between(edit rng, 0.4, 0.8) * (if stroke % 2 == 0 { 1.0 } else { -1.0 })
    for _ in 0..ticks {
      move_by(edit harvest, xy(length / F64(ticks), 0.0))
      _ = harvest.advance(tick)
    }
  }

  expect harvest.ear.found.has(:white)
  hanging = harvest.branches().map(branch => branch.hanging)
  expect hanging[Int(Ribbon.white)] == 0
    and hanging[Int(Ribbon.gold)] == 8
    and hanging[Int(Ribbon.pink)] == 7
}

// White's rhythm on the first tree is at notch 41.
test "apples that fall just after a change of tempo don't make the new tempo a rhythm" {
  var harvest = Harvest(1)
  take_hold(edit harvest, first_bough)
  while harvest.crop.tally().hanging > 38 { _ = shake(edit harvest, 42, tick) }
  expect harvest.ear.found.is_empty()
  expect shake(edit harvest, each(0, 96), 4.0).any(happening => happening is :dropped(_))
  expect harvest.ear.found.is_empty()
}

test "a branch that's left to ring hasn't caught the rhythm of a shiver" {
  var harvest = Harvest(1)
  set_ringing(edit harvest, :blue)
  _ = shake(edit harvest, 96, 3.5)
  expect harvest.ear.soloist == :blue
  expect harvest.ear.found.is_empty()
  expect not advice.about(harvest).contains("caught the rhythm")
}

test "the tempo that the page opens with is too slow to be the rhythm of tree 5's Pink" {
  var harvest = Harvest(5)
  take_hold(edit harvest, trunk)
  _ = shake(edit harvest, 30, 10.0)
  expect harvest.ear.found.is_empty()
  _ = shake(edit harvest, 42, 5.0)
  expect harvest.found_tempo(:pink) == 42
}

type Style = steady | jerky | pulling | resting

// Shakes in some style for a tick.
fn move_hand(edit harvest: Harvest, style: Style, notch: Notch) -> List<Happening> {
  if harvest.hand?.across is some(across) {
    wave = (tau * rate_of(notch) * harvest.seconds).sin()
    match style {
      :steady => keep_time(edit harvest, notch)
      :jerky => pull_to(edit harvest, across * (2.0 * wave).clamp(-0.45, 0.45))
      :pulling => move_by(edit harvest, across)
      :resting => harvest.hand = none
    }
  }

  harvest.advance(tick)
}

// Goes from one grip, style and tempo to another at random, and shows `watch` each tick.
fn fidget(edit harvest: Harvest, edit rng: Rng, watch: fn(Harvest, [Happening])) {
  var style = Style.resting
  for _ in 0..8 {
    if style != :steady or rng.chance(0.5) {
      near_tip = on_branch(harvest.tree, Ribbon.all[rng.below(5)], 0.9)
      grip = [trunk, first_bough, near_tip][rng.below(3)]
      take_hold(edit harvest, grip)
      style = [Style.steady, :steady, :steady, :jerky, :pulling, :resting][rng.below(6)]
    }

    notch: Notch = if rng.chance(0.5) { rng.between(36, 78) } else { rng.between(0, 96) }
    for _ in 0..rng.between(60, 600) {
      happenings = move_hand(edit harvest, style, notch)
      watch(harvest, happenings)
    }
  }
}

test "whatever the hand does, a rhythm is only found near the tempo at which its branch rings" {
  set_time_limit(120s)
  seed = each(1..=15)
  var rng = random.new(seed), finds = 0
  for _ in 0..8 {
    var harvest = Harvest(seed)
    fidget(edit harvest, edit rng, (now, happenings) => {
      for happening in happenings {
        :found_rhythm(ribbon) = happening else continue
        notch = now.hand?.notch() else panic("a rhythm was found without a beat")
        expect now.ear.found.has(ribbon)
        expect 0.8 < rate_of(notch) / ringing_rate(now, ribbon) < 1.25
        finds += 1
      }
    })
  }

  expect finds > 0
}

// Whether ten seconds at a tempo, from the trunk, shake more apples off this branch than off the
// others together.
fn loosens(take harvest: Harvest, ribbon: Ribbon, notch: Notch) -> Bool {
  take_hold(edit harvest, trunk)
  happenings = shake(edit harvest, notch, 10.0)
  own = harvest.tree.apples_on(ribbon).count(id => happenings.has(:dropped(id)))
  own > happenings.count(happening => happening is :dropped(_)) - own
}

test "however the rhythms are found, each is kept as a tempo of its own that loosens its branch" {
  set_time_limit(120s)
  seed = each(1..=15)
  var harvest = Harvest(seed), rng = random.new(seed)
  for _ in 0..each(0, 1, 3) {
    fidget(edit harvest, edit rng, (_, _) => {})
  }

  // Sweeps go on until all five are found, whichever way and however fast.
  take_hold(edit harvest, trunk)
  while harvest.ear.found.size < 5 {
    (is_rising, seconds) = (rng.chance(0.5), dice.between(edit rng, 0.25, 2.0))
    (first, last) = if is_rising { (30, 80) } else { (80, 30) }
    _ = sweep(edit harvest, first, last, seconds)
  }

  regrown = harvest.next(seed, none)
  tempos = Ribbon.all.filter_map(ribbon => regrown.found_tempo(ribbon))
  expect Set.of(tempos).size == 5
  for i, ribbon in Ribbon.all { expect loosens(regrown, ribbon, tempos[i]) }
  expect tempos == own_notches(regrown)
}

test "one shake that finds two rhythms gives each branch its own" with test_tabs {
  set_time_limit(180s)
  tab = open_small(address: "/?tree=13")
  shake_at(tab, 87)
  expect found_tempos(tab) == ["White 98", "Violet 78"]
}

test "a shake that's too slow to loosen anything is told the branch's own tempo" with test_tabs {
  set_time_limit(180s)
  tab = open_small()
  start_shaking(tab, 62)
  expect becomes_true(10s, () => tab.count(css(".toast")) == 1)
  expect tab.is_visible("You found White's rhythm: 74 a minute.")
  finish_shaking(tab)
  expect found_tempos(tab) == ["White 74"] and counts(tab) == [41, 0, 0, 41]
}

test "a sweep of the slider leaves each branch that it finds with its own tempo" with test_tabs {
  set_time_limit(180s)
  tab = open_small(address: "/?tree=4")
  start_shaking(tab, 54)
  for _ in 0..50 {
    wait(250ms)
    tab.press("right")
  }

  for label in ["Stop shaking", "Take orders"] { tab.click(label) }
  own: List<Text> = ["Blue 117", "Gold 93", "Pink 143", "White 76", "Violet 180"]
  expect found_tempos(tab).filter(shown => not own.has(shown)) == []
  tab.click("White's rhythm, 76 a minute")
  tab.click("Shake for me")
  expect becomes_true(10s, () => tab.is_visible("Order 1, White, is filled: 3 stars."))
}

test "a rhythm that's found once its branch is bare still fills that branch's order"
    with test_tabs {
  set_time_limit(180s)
  tab = open_small()
  grip_branch(tab, :blue)
  shake_at(tab, 93)
  tab.click("Next bough")
  shake_at(tab, 117)
  tab.click("Take orders")
  expect found_tempos(tab) == ["Blue 93", "Pink 117"]
  tab.click("Blue's rhythm, 93 a minute")
  tab.click("Shake for me")
  expect becomes_true(10s, () => tab.is_visible("Order 1, Blue, is filled: 3 stars."))
}
