// What can be seen and reached in a small window.
import test_tabs { BoundingBox, BrowserTab, becomes_true, css }
import ./cyclist { lane }
import ./page_steps {
  caption, hold_at, is_held, open_page, open_window, picture, pixel_of, shake_at, slip,
  start_shaking,
}
import ./plane { xy }

with test_tabs

fn is_within(inner: BoundingBox, outer: BoundingBox) -> Bool {
  outer.x <= inner.x
    and inner.x + inner.width <= outer.x + outer.width
    and outer.y <= inner.y
    and inner.y + inner.height <= outer.y + outer.height
}

// The part of the window where a branch or the basket can be, from the top of the picture down to
// just under the basket.
fn playing_area(tab: BrowserTab) -> BoundingBox {
  BoundingBox { ..tab.bounding_box(picture()), height: pixel_of(tab, xy(0.0, lane + 0.2)).y }
}

fn expect_playable(tab: BrowserTab, width: Int, height: Int) {
  window = BoundingBox { x: 0.0, y: 0.0, width: F64(width), height: F64(height) }
  (tree, advice) = (tab.bounding_box(picture()), tab.bounding_box(css(".caption")))
  expect min(tree.width, tree.height) >= 150.0 and is_within(tree, window)
  expect is_within(advice, window) and not advice.overlaps(playing_area(tab))
  panel = tab.bounding_box(css("aside"))
  expect is_within(panel, window) and not panel.overlaps(tree) and not panel.overlaps(advice)
  expect not tab.overflows_horizontally(css("html, aside, aside button, .caption"))
  others = [tree, advice, panel]
  for words in tab.bounding_boxes(css(".slip > *")) {
    expect is_within(words, window) and not others.any(other => other.overlaps(words))
  }
}

test "in a small, wide window the tree can be grabbed, the order read and the controls reached" {
  set_time_limit(120s)
  (width, height) = each((320, 256), (360, 320), (390, 360), (500, 480), (568, 320))
  tab = open_page()
  tab.resize(width, height)
  tab.click("Take orders")
  expect slip(tab) == ["Order 1 of 3 Blue 0 of 4 no strays"]
  expect_playable(tab, width, height)
  hold_at(tab, xy(0.0, 1.0))
  expect is_held(tab)
  tab.pointer_up()
  tab.click("Shake for me")
  expect tab.is_visible("Stop shaking")
  expect_playable(tab, width, height)
}

// These have the sizes on both sides of each change of layout.
const widths = [320, 359, 390, 479, 544, 560, 561, 631, 679, 681, 896, 897, 920, 1000, 1400]
const heights = [256, 305, 360, 416, 417, 449, 527, 529, 700, 1000]

test "every window from 320 by 256 up is playable, and the longest caption doesn't move the tree" {
  set_time_limit(300s)
  height = each(heights)
  tab = open_page("/?tree=9")
  tab.click("Take orders")
  pictures = widths.map(width => {
    tab.resize(width, height)
    expect_playable(tab, width, height)
    tab.bounding_box(picture())
  })

  tab.resize(440, 400)
  start_shaking(tab, 175)
  expect becomes_true(8s, () => caption(tab).contains("Violet has caught the rhythm!"))
  for i, width in widths {
    tab.resize(width, height)
    expect_playable(tab, width, height)
    expect tab.bounding_box(picture()) == pictures[i]
  }
}

// Pointing at a control scrolls to it, and fails if it's covered.
fn expect_reachable(tab: BrowserTab, window: BoundingBox, controls: [Text]) {
  for control in controls {
    tab.hover(control)
    expect is_within(tab.bounding_box(control), window)
  }
}

test "in the smallest windows, every control of the panel and the dialogs can be scrolled to" {
  set_time_limit(300s)
  tab = open_window(320, 256, has_touch: each(true, false))
  tab.click("Take orders")
  for tempo in [74, 143, 93] { shake_at(tab, tempo) }
  window = BoundingBox { x: 0.0, y: 0.0, width: 320.0, height: 256.0 }
  expect_reachable(tab, window, ["Next tree", "Try again", "Stay here"])
  tab.click("Stay here")
  for (width, height) in [(320, 256), (320, 321), (320, 417), (561, 256)] {
    tab.resize(width, height)
    expect_playable(tab, width, height)
    smallest = BoundingBox { ..window, width: F64(width), height: F64(height) }
    expect_reachable(tab, smallest, [
      "Tempo",
      "Shake for me",
      "Next bough",
      "Orchard",
      "Regrow",
      "Pick freely",
      "Sound",
      "Help",
      "Blue's rhythm, 93 a minute",
    ])

    tab.click("Orchard")
    expect_reachable(tab, smallest, [css(".trees button:last-child"), "Close"])
    tab.click("Close")
    tab.click("Help")
    expect_reachable(tab, smallest, ["Close"])
    tab.click("Close")
  }
}
