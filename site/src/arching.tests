// How the page times a stroke that arches, as a thumb's does.
import math { tau }
import test_tabs { BrowserTab, css, wait }
import ./grow
import ./helpers { open_page, picture, pixel_of }
import ./tree { Spot }

fn open_phone() -> BrowserTab {
  tab = open_page()
  tab.resize(390, 700)
  tab.set_frame_rate(25)
  tab
}

// Sweeps the trunk 100 pixels to each side for ten seconds, with the ends `arch` pixels below the
// middle. From the third second on, `watch` gets the tempo that the page shows in each frame.
fn sweep_trunk(tab: BrowserTab, per_minute: F64, arch: F64, watch: fn(Int)) {
  grip = pixel_of(tab, grow.from_seed(1).point(Spot { limb: 0, along: 0.7 }))
  tab.point_at(picture(), grip.x, grip.y)
  tab.pointer_down()
  for frame in 1..=250 {
    side = (tau * per_minute / 60.0 * F64(frame) / 25.0).sin()
    tab.point_at(picture(), grip.x + 100.0 * side, grip.y + arch * side * side)
    wait(40ms)
    if frame < 50 { continue }
    watch(tab.texts(css(".tempo b"))[0].to_int() else panic("the tempo isn't a number"))
  }
}

test "a wide stroke at 93 reads 93 and finds Blue, whichever way it arches" with test_tabs {
  set_time_limit(180s)
  tab = open_phone()
  sweep_trunk(tab, 93.0, each(30.0, -30.0), tempo => { expect 87 <= tempo <= 98 })
  expect tab.is_visible("Blue's rhythm, 93 a minute")
}

test "an arched stroke at 74 is told that Blue's rhythm is quicker, never slower" with test_tabs {
  set_time_limit(180s)
  tab = open_phone()
  tab.click("Take orders")
  caption = css(".caption")
  always(
    () => not tab.has_text(caption, "Blue's rhythm is slower"),
    () => sweep_trunk(tab, 74.0, 30.0, tempo => { expect 69 <= tempo <= 78 }),
  )

  expect tab.has_text(caption, "Blue's rhythm is quicker")
}
