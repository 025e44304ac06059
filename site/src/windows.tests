// What can be seen and reached in a window of each size.
import test_tabs { BoundingBox, BrowserTab, becomes_true, css }
import ./cyclist { lane }
import ./page_steps {
  caption, hold_at, is_held, open_page, open_window, picture, pixel_of, shake_at, slip,
  start_shaking,
}
import ./plane { xy }

with test_tabs

// Resizes the window, and returns its box.
fn resize(tab: BrowserTab, width: Int, height: Int) -> BoundingBox {
  tab.resize(width, height)
  BoundingBox { x: 0.0, y: 0.0, width: F64(width), height: F64(height) }
}

// A box with no area is within nothing.
fn is_within(inner: BoundingBox, outer: BoundingBox) -> Bool {
  outer.x <= inner.x < inner.x + inner.width <= outer.x + outer.width
    and outer.y <= inner.y < inner.y + inner.height <= outer.y + outer.height
}

// The part of the window where a branch or the basket can be, from the top of the picture down to
// just under the basket.
fn playing_area(tab: BrowserTab) -> BoundingBox {
  BoundingBox { ..tab.bounding_box(picture()), height: pixel_of(tab, xy(0.0, lane + 0.2)).y }
}

// The order is wholly in the window, and lies over nothing else.
fn expect_order_readable(tab: BrowserTab, window: BoundingBox) {
  others = [picture(), css(".caption"), css("aside")].map(target => tab.bounding_box(target))
  expect not tab.overflows_horizontally(css(".slip"))
  for box in [tab.bounding_box(css(".slip"))] + tab.bounding_boxes(css(".slip > *")) {
    expect is_within(box, window) and not others.any(other => other.overlaps(box))
  }
}

// These are the rules for every window from 320 by 256 up.
fn expect_playable(tab: BrowserTab, window: BoundingBox) {
  (tree, advice) = (tab.bounding_box(picture()), tab.bounding_box(css(".caption")))
  expect min(tree.width, tree.height) >= 150.0 and is_within(tree, window)
  expect is_within(advice, window) and not advice.overlaps(playing_area(tab))
  panel = tab.bounding_box(css("aside"))
  expect is_within(panel, window) and not panel.overlaps(tree) and not panel.overlaps(advice)
  expect not tab.overflows_horizontally(css("html, aside, aside button, .caption"))
  expect_order_readable(tab, window)
}

test "in a small, wide window the tree can be grabbed, the order read and the controls reached" {
  set_time_limit(120s)
  (width, height) = each((320, 256), (360, 320), (390, 360), (500, 480), (568, 320))
  tab = open_page()
  window = resize(tab, width, height)
  tab.click("Take orders")
  expect slip(tab) == ["Order 1 of 3 Blue 0 of 4 no strays"]
  expect_playable(tab, window)
  hold_at(tab, xy(0.0, 1.0))
  expect is_held(tab)
  tab.pointer_up()
  tab.click("Shake for me")
  expect tab.is_visible("Stop shaking")
  expect_playable(tab, window)
}

// These have the sizes on both sides of each change of layout.
const widths = [320, 359, 390, 479, 544, 560, 561, 631, 679, 681, 896, 897, 920, 1000, 1400]
const heights = [256, 305, 360, 416, 417, 449, 527, 529, 700, 1000]

test "every window from 320 by 256 up is playable, and the longest caption doesn't move the tree" {
  set_time_limit(300s)
  height = each(heights)
  tab = open_page("/?tree=9")
  tab.click("Take orders")
  pictures = widths.map(width => {
    expect_playable(tab, resize(tab, width, height))
    tab.bounding_box(picture())
  })

  tab.resize(440, 400)
  start_shaking(tab, 175)
  expect becomes_true(8s, () => caption(tab).contains("Violet has caught the rhythm!"))
  for i, width in widths {
    expect_playable(tab, resize(tab, width, height))
    expect tab.bounding_box(picture()) == pictures[i]
  }
}

// Pointing at a control scrolls to it, and fails if it's covered.
fn expect_reachable(tab: BrowserTab, window: BoundingBox, controls: [Text]) {
  for control in controls {
    tab.hover(control)
    expect is_within(tab.bounding_box(control), window)
  }
}

test "in the smallest windows, every control of the panel and the dialogs can be scrolled to" {
  set_time_limit(300s)
  tab = open_window(320, 256, has_touch: each(true, false))
  tab.click("Take orders")
  for tempo in [74, 143, 93] { shake_at(tab, tempo) }
  expect_reachable(tab, resize(tab, 320, 256), ["Next tree", "Try again", "Stay here"])
  tab.click("Stay here")
  for (width, height) in [(320, 256), (320, 321), (320, 417), (561, 256)] {
    window = resize(tab, width, height)
    expect_playable(tab, window)
    expect_reachable(tab, window, [
      "Tempo",
      "Shake for me",
      "Next bough",
      "Orchard",
      "Regrow",
      "Pick freely",
      "Sound",
      "Help",
      "Blue's rhythm, 93 a minute",
    ])

    tab.click("Orchard")
    expect_reachable(tab, window, [css(".trees button:last-child"), "Close"])
    tab.click("Close")
    tab.click("Help")
    expect_reachable(tab, window, ["Close"])
    tab.click("Close")
  }
}

// All that a person needs in order to play can be seen whole, without scrolling.
fn expect_controls_in_view(tab: BrowserTab, window: BoundingBox) {
  panel = tab.bounding_box(css("aside"))
  expect is_within(tab.bounding_box(picture()), window) and is_within(panel, window)
  controls: List<Text> = ["Tempo", "Shake for me", "Next bough"]
  expect controls.filter(control => not is_within(tab.bounding_box(control), panel)) == []
}

test "on a phone, the tree and the steady hand's button are in view together" {
  set_time_limit(120s)
  tab = open_page()
  tab.resize(390, 800)
  expect not tab.overflows_horizontally(css("html"))
    and not tab.overflows_horizontally(css("aside"))
  (tree, button) = (tab.bounding_box(picture()), tab.bounding_box("Shake for me"))
  expect tree.width == 390.0
    and tree.y + tree.height < button.y
    and button.y + button.height <= 800.0
}

test "on a phone held sideways, the tree and its controls are all in view" {
  set_time_limit(120s)
  tab = open_page("/?tree=14")
  expect_controls_in_view(tab, resize(tab, 800, 380))
}

// The narrowest are what's left of a phone beside its browser's bars.
const screens: List<(Int, Int)> = [
  (280, 653), (320, 480), (320, 568), (330, 844), (360, 640), (360, 700), (375, 667), (390, 769),
  (414, 736), (430, 932), (449, 900), (480, 854), (600, 960), (768, 1024),
]

test "the tree and its controls are in view on phones and tablets, either way up" {
  set_time_limit(120s)
  tab = open_page()
  for (short, long) in screens {
    expect_controls_in_view(tab, resize(tab, long, short))
    expect_controls_in_view(tab, resize(tab, short, long))
  }
}

test "the open order is in view with the tree and its controls, and hides none of them" {
  set_time_limit(120s)
  tab = open_page()
  tab.click("Take orders")
  for (short, long) in screens + [(390, 700), (380, 800), (310, 700), (1080, 1920)] {
    for (width, height) in [(short, long), (long, short)] {
      window = resize(tab, width, height)
      expect_controls_in_view(tab, window)
      expect_order_readable(tab, window)
    }
  }
}

test "the masthead's buttons keep to one row beside the picture" {
  set_time_limit(120s)
  tab = open_page()
  for label in ["Take orders", "Pick freely"] {
    expect tab.bounding_box("Help").y.is_near(tab.bounding_box("Orchard").y, 2.0)
    tab.click(label)
  }
}

type Frame = beside | stacked | cramped

fn frame_of(tab: BrowserTab) -> Frame {
  (tree, panel) = (tab.bounding_box(picture()), tab.bounding_box(css("aside")))
  if panel.y >= tree.y + tree.height { return :stacked }
  if tab.bounding_box(css(".caption")).width > tree.width { :cramped } else { :beside }
}

table Part | selector: Str {
  title    | ".masthead"
  counts   | "[aria-label='The crop']"
  controls | ".rhythm"
  branches | "section:has(.branches)"
}

fn top_of(tab: BrowserTab, part: Part) -> F64 {
  tab.bounding_box(css(part.selector)).y - tab.bounding_box(css("aside")).y
}

const roomy_order: List<Part> = [:title, :counts, :controls, :branches]
const counts_later: List<Part> = [:title, :controls, :counts, :branches]
const controls_first: List<Part> = [:controls, :title, :counts, :branches]

test "on each side of every limit, a window gets its frame, its panel's order and its spacing" {
  set_time_limit(120s)
  tab = open_page()
  layouts: List<(Int, Int, Frame, List<Part>, Bool)> = [
    (1000, 449, :beside, roomy_order, false),
    (1000, 448, :beside, counts_later, true),
    (1000, 305, :beside, counts_later, true),
    (1000, 304, :beside, controls_first, true),
    (632, 500, :beside, roomy_order, false),
    (631, 500, :beside, controls_first, false),
    (561, 500, :beside, controls_first, false),
    (560, 500, :cramped, controls_first, false),
    (500, 500, :stacked, controls_first, false),
    (897, 1000, :beside, roomy_order, false),
    (896, 1000, :stacked, counts_later, false),
    (390, 769, :stacked, counts_later, false),
    (390, 768, :stacked, controls_first, false),
    (390, 417, :stacked, controls_first, true),
    (390, 416, :cramped, controls_first, true),
  ]

  for (width, height, frame, order, is_snug) in layouts {
    tab.resize(width, height)
    tab.scroll_by(css("aside"), 0.0, -1000.0)
    expect frame_of(tab) == frame and Part.all.sorted_by(part => top_of(tab, part)) == order
    expect top_of(tab, order[0]).round() == if is_snug { 8.0 } else { 18.0 }
  }
}
