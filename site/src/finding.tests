// What the page says about rhythms, when a person changes grip or tempo in mid-swing.
import math { tau }
import random { Rng }
import ./advice
import ./dice
import ./hand { Hand }
import ./happening { Happening }
import ./harvest { Harvest }
import ./harvest_steps {
  first_bough, keep_time, move_by, on_branch, own_notches, pull_to, shake, sweep, take_hold, trunk,
}
import ./sway { Push, Sway, tick }
import ./tempo { Notch, notch_near, rate_of }
import ./tree { Ribbon, Spot }

// Swings a branch by its own tip, and lets it ring as the hand moves to the trunk.
fn set_ringing(edit harvest: Harvest, ribbon: Ribbon) {
  take_hold(edit harvest, on_branch(harvest.tree, ribbon, 0.9))
  _ = shake(edit harvest, notch_near(ringing_rate(harvest, ribbon)), 4.0)
  take_hold(edit harvest, trunk)
}

// White's rhythm on the first tree is at notch 41.
test "apples that fall just after a change of tempo don't make the new tempo a rhythm" {
  var harvest = Harvest(1)
  take_hold(edit harvest, first_bough)
  while harvest.crop.tally().hanging > 38 { _ = shake(edit harvest, 42, tick) }
  expect harvest.ear.found.is_empty()
  expect shake(edit harvest, each(0, 96), 4.0).any(happening => happening is :dropped(_))
  expect harvest.ear.found.is_empty()
}

test "a branch that's left to ring hasn't caught the rhythm of a shiver" {
  var harvest = Harvest(1)
  set_ringing(edit harvest, :blue)
  _ = shake(edit harvest, 96, 3.5)
  expect harvest.ear.soloist == :blue
  expect harvest.ear.found.is_empty()
  expect not advice.about(harvest).contains("caught the rhythm")
}

test "the tempo that the page opens with is too slow to be the rhythm of tree 5's Pink" {
  var harvest = Harvest(5)
  take_hold(edit harvest, trunk)
  _ = shake(edit harvest, 30, 10.0)
  expect harvest.ear.found.is_empty()
  _ = shake(edit harvest, 42, 5.0)
  expect harvest.found_tempo(:pink) == 42
}

// How many times a second a branch swings when it's tapped, with the fruit that it has now.
fn ringing_rate(harvest: Harvest, ribbon: Ribbon) -> F64 {
  limb = harvest.tree.branches[Int(ribbon)]
  var sway = Sway(harvest.tree, harvest.crop), turns = List<F64>()
  tip = Spot { limb, along: 1.0 }
  sway.step(harvest.tree, [Push { spot: tip, force: Hand(harvest.tree, tip).across * 100.0 }])
  for step in 0..360 {
    was_rising = sway.speeds[limb] > 0.0
    sway.step(harvest.tree, [])
    if was_rising and sway.speeds[limb] <= 0.0 { turns.push(F64(step) * tick) }
  }

  F64(turns.size - 1) / (turns[turns.size - 1] - turns[0])
}

type Style = steady | jerky | pulling | resting

// Shakes in some style for a tick.
fn move_hand(edit harvest: Harvest, style: Style, notch: Notch) -> List<Happening> {
  if harvest.hand?.across is some(across) {
    wave = (tau * rate_of(notch) * harvest.seconds).sin()
    match style {
      :steady => keep_time(edit harvest, notch)
      :jerky => pull_to(edit harvest, across * (2.0 * wave).clamp(-0.45, 0.45))
      :pulling => move_by(edit harvest, across)
      :resting => harvest.hand = none
    }
  }

  harvest.advance(tick)
}

// Goes from one grip, style and tempo to another at random, and shows `watch` each tick.
fn fidget(edit harvest: Harvest, edit rng: Rng, watch: fn(Harvest, [Happening])) {
  var style = Style.resting
  for _ in 0..8 {
    if style != :steady or rng.chance(0.5) {
      near_tip = on_branch(harvest.tree, Ribbon.all[rng.below(5)], 0.9)
      grip = [trunk, first_bough, near_tip][rng.below(3)]
      take_hold(edit harvest, grip)
      style = [Style.steady, :steady, :steady, :jerky, :pulling, :resting][rng.below(6)]
    }

    notch: Notch = if rng.chance(0.5) { rng.between(36, 78) } else { rng.between(0, 96) }
    for _ in 0..rng.between(60, 600) {
      happenings = move_hand(edit harvest, style, notch)
      watch(harvest, happenings)
    }
  }
}

test "whatever the hand does, a rhythm is only found near the tempo at which its branch rings" {
  set_time_limit(120s)
  seed = each(1..=15)
  var rng = random.new(seed), finds = 0
  for _ in 0..8 {
    var harvest = Harvest(seed)
    fidget(edit harvest, edit rng, (now, happenings) => {
      for happening in happenings {
        :found_rhythm(ribbon) = happening else continue
        notch = now.hand?.notch() else panic("a rhythm was found without a beat")
        expect now.ear.found.has(ribbon)
        expect 0.8 < rate_of(notch) / ringing_rate(now, ribbon) < 1.25
        finds += 1
      }
    })
  }

  expect finds > 0
}

// Whether ten seconds at a tempo, from the trunk, shake more apples off this branch than off the
// others together.
fn loosens(take harvest: Harvest, ribbon: Ribbon, notch: Notch) -> Bool {
  take_hold(edit harvest, trunk)
  happenings = shake(edit harvest, notch, 10.0)
  own = harvest.tree.apples_on(ribbon).count(id => happenings.has(:dropped(id)))
  own > happenings.count(happening => happening is :dropped(_)) - own
}

test "however the rhythms are found, each is kept as a tempo of its own that loosens its branch" {
  set_time_limit(120s)
  seed = each(1..=15)
  var harvest = Harvest(seed), rng = random.new(seed)
  for _ in 0..each(0, 1, 3) {
    fidget(edit harvest, edit rng, (_, _) => {})
  }

  // Sweeps go on until all five are found, whichever way and however fast.
  take_hold(edit harvest, trunk)
  while harvest.ear.found.size < 5 {
    (is_rising, seconds) = (rng.chance(0.5), dice.between(edit rng, 0.25, 2.0))
    (first, last) = if is_rising { (30, 80) } else { (80, 30) }
    _ = sweep(edit harvest, first, last, seconds)
  }

  regrown = harvest.next(seed, none)
  tempos = Ribbon.all.filter_map(ribbon => regrown.found_tempo(ribbon))
  expect Set.of(tempos).size == 5
  for i, ribbon in Ribbon.all { expect loosens(regrown, ribbon, tempos[i]) }
  expect tempos == own_notches(regrown)
}

test "the chart doesn't credit a shiver with the swing that's left over from a branch's rhythm" {
  var harvest = Harvest(1)
  take_hold(edit harvest, first_bough)
  _ = shake(edit harvest, 43, 6.0)
  _ = shake(edit harvest, 96, 6.0)
  expect harvest.ear.answers[43].swing > 2.0 and harvest.ear.answers[43].soloist == :white
  expect harvest.ear.answers[96].swing < 0.3 and harvest.ear.answers[96].soloist is none
}

// Lets the tree come to rest, and then finds the top speed that a tempo gives to any branch's tip.
fn top_speed_from_rest(take harvest: Harvest, notch: Notch, seconds: Int) -> F64 {
  var calm = harvest, most = 0.0
  calm.hand = none
  _ = calm.advance(15.0)
  take_hold(edit calm, trunk)
  for _ in 0..seconds * 120 {
    tips = Ribbon.all.map(ribbon => calm.curve_of(ribbon).point(1.0))
    _ = shake(edit calm, notch, tick)
    for i, ribbon in Ribbon.all {
      most = max(most, (calm.curve_of(ribbon).point(1.0) - tips[i]).length() / tick)
    }
  }

  most
}

test "whatever was swinging before, a tempo's bar shows what that tempo does to a tree at rest" {
  set_time_limit(120s)
  seed = each(1..=15)
  var rng = random.new(seed)
  for ribbon in Ribbon.all {
    var harvest = Harvest(seed)
    rhythm = notch_near(ringing_rate(harvest, ribbon))
    take_hold(edit harvest, trunk)
    if rng.chance(0.5) {
      set_ringing(edit harvest, ribbon)
    } else {
      _ = shake(edit harvest, rhythm, 6.0)
    }

    // Any tempo but those that would keep that branch going.
    notch: Notch = (rhythm + rng.between(10, 87)) % 97
    before = top_speed_from_rest(harvest, notch, 12)
    _ = shake(edit harvest, notch, 12.0)

    // Fruit that has fallen meanwhile changes what the tempo does.
    after = top_speed_from_rest(harvest, notch, 12)
    (least, most) = (min(before, after), max(before, after))

    // A bar is a running mean, which ripples. A full one is 3.3 meters a second.
    expect 0.8 * least - 0.1 < harvest.ear.answers[notch].swing < 1.4 * most + 0.3
  }
}
