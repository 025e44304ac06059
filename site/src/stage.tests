import test_tabs { BrowserTab, css, wait }
import ./cyclist { basket_rim, lane }
import ./grow
import ./harvest_steps { upper_trunk }
import ./page_steps {
  bough_grips, color_at, counts, found_tempos, has_color_of, hold_at, is_held, open_page,
  open_small, picture, pixel_of, point_at, rings_at, start_shaking,
}
import ./tree { Ribbon, Spot }

with test_tabs

test "ripe apples are painted red and unripe ones green, each under its spur" {
  set_time_limit(120s)
  tab = open_page()
  tree = grow.from_seed(1)
  for fruit in tree.fruit {
    color = color_at(tab, tree.point(fruit.spur()) - xy(0.0, 0.12))
    if fruit.apple.ripeness > 58 { expect color.r > 2 * color.g }
    if fruit.apple.ripeness < 26 { expect color.g > color.r > 2 * color.b }
  }
}

fn is_bark(tab: BrowserTab, point: Vector) -> Bool {
  color = color_at(tab, point)
  color.a == 255 and 150 > color.r > color.g > color.b
}

test "a pull leans the tree that way, and it comes back when it's let go" {
  set_time_limit(120s)
  tab = open_page()
  beside_trunk = grow.from_seed(1).point(upper_trunk) + xy(0.225, 0.0)
  expect not is_bark(tab, beside_trunk)
  hold_at(tab, xy(0.0, 0.7))
  point_at(tab, xy(1.0, 0.7))
  wait(3s)
  expect is_held(tab) and is_bark(tab, beside_trunk)
  tab.pointer_up()
  wait(1s)
  expect not is_held(tab) and not is_bark(tab, beside_trunk)
}

test "a press on the meadow holds nothing, even if it's then dragged over the tree" {
  set_time_limit(120s)
  tab = open_page()
  hold_at(tab, xy(3.0, 0.2))
  point_at(tab, xy(0.0, 1.0))
  expect not is_held(tab)
}

test "a second finger doesn't loosen the first one's hold, but an interruption does" {
  set_time_limit(120s)
  tab = open_page()
  trunk = pixel_of(tab, xy(0.0, 1.0))
  tab.finger_down(picture(), trunk.x, trunk.y)
  tab.finger_down(picture(), trunk.x, trunk.y - 60.0, finger: 2)
  tab.finger_up(finger: 2)
  expect is_held(tab)
  tab.cancel_touch()
  expect not is_held(tab)
}

// Whether a ripe apple is painted anywhere along a level line.
fn has_apple_at_height(tab: BrowserTab, y: F64) -> Bool {
  (left, right) = (pixel_of(tab, xy(0.5, y)), pixel_of(tab, xy(3.5, y)))
  List.filled_by(40, i => left.mix(right, F64(i) / 40.0)).any(pixel => {
    color = tab.color_at(picture(), pixel.x, pixel.y)
    color.r > 190 and color.r > 2 * color.g
  })
}

test "caught apples are heaped in the basket" {
  set_time_limit(120s)
  tab = open_page()
  expect not has_apple_at_height(tab, basket_rim + 0.07)
  start_shaking(tab, 74)
  wait(6s)
  expect counts(tab)[1] == 0 and has_apple_at_height(tab, basket_rim + 0.07)
}

// Where the rider's yellow sweater is, in pixels from the left of the picture.
fn sweater_pixels(tab: BrowserTab) -> List<F64> {
  (left, width) = (pixel_of(tab, xy(0.0, lane + 1.2)), tab.bounding_box(picture()).width)
  List.filled_by(45, i => left.x + (width - left.x) * F64(i) / 45.0).filter(x => {
    color = tab.color_at(picture(), x, left.y)
    (color.r, color.g, color.b) == (0xf0, 0xb3, 0x3c)
  })
}

test "the cyclist stands wholly in the picture once she has caught White's apples" {
  set_time_limit(120s)
  tab = open_page()
  tab.resize(1280, 800)
  wait(each(0s, 2s))
  start_shaking(tab, 74)
  wait(6s)
  expect tab.texts(css(".branches small"))[3].starts_with("0 apples")
  expect tab.is_visible("You found White's rhythm: 74 a minute.")
  wait(500ms)
  standing = sweater_pixels(tab)
  wait(400ms)
  expect not standing.is_empty() and sweater_pixels(tab) == standing

  // The scenery is on another canvas, so only she could be painted at this edge.
  edge = tab.bounding_box(picture()).width - 1.0
  for tenth in 5..18 {
    expect tab.color_at(picture(), edge, pixel_of(tab, xy(0.0, lane + F64(tenth) / 10.0)).y).a == 0
  }
}

test "the ribbons in the picture run from left to right, in the list's order and colors" {
  set_time_limit(120s)
  tab = open_page()
  tree = grow.from_seed(1)
  knots =
    tree.branches.map(limb => tree.point(Spot { limb, along: 0.36 })).sorted_by(knot => knot.x)
  for i, ribbon in Ribbon.all { expect has_color_of(tab, knots[i] + xy(0.1, 0.035), ribbon) }
}

test "Next bough moves the ring to the next bough, and a pointer brings it to itself" {
  set_time_limit(120s)
  tab = open_page()
  grips = bough_grips()
  expect rings_at(tab, grips) == [true, false, false]
  tab.click("Next bough")
  wait(200ms)
  expect rings_at(tab, grips) == [false, true, false]
  point_at(tab, grips[2])
  wait(200ms)
  expect rings_at(tab, grips) == [false, false, true]
}

test "opening a dialog in the middle of a drag lets go of the tree" {
  set_time_limit(120s)
  tab = open_page()
  hold_at(tab, xy(0.0, 1.0))
  expect is_held(tab)
  tab.press("?")
  expect not is_held(tab)
}

test "a right click on the tree leaves the steady hand shaking, and a left click stops it" {
  set_time_limit(120s)
  tab = open_page()
  tab.click("Shake for me")
  point_at(tab, xy(0.0, 1.0))
  tab.right_click(picture())
  wait(1s)
  expect tab.is_visible("Stop shaking")
  point_at(tab, xy(0.0, 1.0))
  tab.click(picture())
  expect tab.is_visible("Shake for me") and not is_held(tab)
}

test "the tree waits while the tab is hidden, and the shaking then goes on" {
  set_time_limit(120s)
  tab = open_small()
  start_shaking(tab, 74)
  wait(1s)
  tab.hide()
  wait(30s)
  tab.show()
  wait(200ms)
  expect counts(tab) == [41, 0, 0, 41] and tab.is_visible("Stop shaking")
  wait(9s)
  expect tab.texts(css(".branches small"))[3].starts_with("0 apples")
  expect found_tempos(tab) == ["White 74"]
}
