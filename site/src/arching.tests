// How the page times a stroke that arches, as a thumb's does.
import math { tau }
import random
import test_tabs { BrowserTab, wait }
import ./dice
import ./grow
import ./hand { Hand }
import ./harvest_steps { Stroke, trunk }
import ./page_steps { caption, hold_at, open_page, picture, pixel_of, tempo_shown }
import ./plane { Vector, direction, xy }
import ./sway { Sway, tick }
import ./tempo { Notch, rate_of }

fn open_phone() -> BrowserTab {
  tab = open_page()
  tab.resize(390, 700)
  tab.set_frame_rate(25)
  tab
}

// Sweeps the trunk 100 pixels to each side for ten seconds, with the ends `arch` pixels below the
// middle. From the third second on, `watch` gets the page's tempo five times a second.
fn sweep_trunk(tab: BrowserTab, per_minute: F64, arch: F64, watch: fn(Int)) {
  point = grow.from_seed(1).point(trunk)
  grip = pixel_of(tab, point)
  hold_at(tab, point)
  for frame in 1..=250 {
    side = (tau * per_minute / 60.0 * F64(frame) / 25.0).sin()
    tab.point_at(picture(), grip.x + 100.0 * side, grip.y + arch * side * side)
    wait(40ms)
    if frame >= 50 and frame % 5 == 0 { watch(tempo_shown(tab)) }
  }
}

test "a wide stroke at 93 reads 93 and finds Blue, whichever way it arches" with test_tabs {
  set_time_limit(300s)
  tab = open_phone()
  sweep_trunk(tab, 93.0, each(30.0, -30.0), tempo => { expect 87 <= tempo <= 98 })
  expect tab.is_visible("Blue's rhythm, 93 a minute")
}

test "an arched stroke at 74 is told that Blue's rhythm is quicker, never slower" with test_tabs {
  set_time_limit(300s)
  tab = open_phone()
  tab.click("Take orders")
  var captions = Set<Text>()
  sweep_trunk(tab, 74.0, 30.0, tempo => {
    expect 69 <= tempo <= 78
    captions.add(caption(tab))
  })

  expect captions.has("White is swinging, but Blue's rhythm is quicker than this.")
  expect not captions.any(words => words.contains("Blue's rhythm is slower"))
}

// Whether a hand that follows `path` reads its tempo to within a notch, in every tick of the
// five shakes after its first three. The path takes the angle through a shake.
fn is_timed(sway: Sway, take hand: Hand, notch: Notch, path: fn(F64) -> Vector) -> Bool {
  (turn, ticks) = (tau * rate_of(notch) * tick, (1.0 / rate_of(notch) / tick).to_int_clamped())
  for step in 0..8 * ticks {
    hand.move_by(path(turn * F64(step + 1)) - path(turn * F64(step)))
    _ = hand.push(sway)
    if step < 3 * ticks { continue }
    reading = hand.notch() else return false
    if (reading - notch).abs() > 1 { return false }
  }

  true
}

test "a stroke of any width, slant and tempo is timed, if it arches by up to a third" (luck: u32) {
  set_time_limit(120s)
  var rng = random.new(luck)
  tree = grow.from_seed(1)
  sway = Sway(tree, tree.crop())
  for _ in 0..20 {
    // The widths are from 4 cm to 20 m each way.
    width = 0.04 * dice.between(edit rng, 0.0, 9.0).exp2()
    arch = [1.0, -1.0, dice.jitter(edit rng, 1.0)][rng.below(3)] / 3.0
    stroke = Stroke { reach: direction(dice.between(edit rng, 0.0, tau)) * width, arch }
    (notch, start) = (rng.between(4, 96), dice.between(edit rng, 0.0, tau))
    expect is_timed(sway, Hand(tree, trunk), notch, angle => stroke.point((start + angle).sin()))
  }
}

test "a shake is timed after a long drag in any direction, and so is a circle of any size" {
  tree = grow.from_seed(1)
  sway = Sway(tree, tree.crop())
  (notch, size) = (each(8, 49, 90), each(0.2, 0.5, 2.0))
  var hand = Hand(tree, trunk)
  expect is_timed(sway, hand, notch, angle => direction(angle) * size)
  hand.move_by(direction(tau * F64(each(0..8)) / 8.0) * 4.0)
  _ = hand.push(sway)
  expect is_timed(sway, hand, notch, angle => xy(size * angle.sin(), 0.0))
}
