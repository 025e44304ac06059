// What can be seen and reached in a small window.
import test_tabs { BoundingBox, BrowserTab, css }
import ./camera
import ./cyclist { lane }
import ./helpers { open_page, picture, pixel_of, point_at, slip }
import ./plane { xy }

with test_tabs

fn is_within(inner: BoundingBox, outer: BoundingBox) -> Bool {
  outer.x <= inner.x
    and inner.x + inner.width <= outer.x + outer.width
    and outer.y <= inner.y
    and inner.y + inner.height <= outer.y + outer.height
}

// The part of the window where a branch or the basket can be, from the top of the picture down to
// the cyclist's lane.
fn playing_area(tab: BrowserTab) -> BoundingBox {
  BoundingBox { ..tab.bounding_box(picture()), height: pixel_of(tab, xy(0.0, lane)).y }
}

fn expect_playable(tab: BrowserTab, width: Int, height: Int) {
  window = BoundingBox { x: 0.0, y: 0.0, width: F64(width), height: F64(height) }
  (tree, caption) = (tab.bounding_box(picture()), tab.bounding_box(css(".caption")))
  expect min(tree.width, tree.height) >= 150.0 and is_within(tree, window)
  expect is_within(caption, window) and not caption.overlaps(playing_area(tab))
  others = [tree, caption, tab.bounding_box(css("aside"))]
  for words in tab.bounding_boxes(css(".slip > *")) {
    expect is_within(words, window) and not others.any(other => other.overlaps(words))
  }
}

test "in a small, wide window the tree can be grabbed, the order read and the controls reached" {
  set_time_limit(120s)
  (width, height) = each((320, 256), (360, 320), (390, 360), (500, 480), (568, 320))
  tab = open_page()
  tab.resize(width, height)
  tab.click("Take orders")
  expect slip(tab) == ["Order 1 of 3 Blue 0 of 4 no strays"]
  expect_playable(tab, width, height)
  point_at(tab, xy(0.0, 1.0))
  tab.pointer_down()
  expect tab.count(css("#tree.held")) == 1
  tab.pointer_up()
  tab.click("Shake for me")
  expect tab.is_visible("Stop shaking")
  expect_playable(tab, width, height)
}
