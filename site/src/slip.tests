import test_tabs { BrowserTab, becomes_true, role, wait }
import ./grow
import ./harvest_steps { on_branch }
import ./page_steps {
  counts, has_color_of, hold_key, open_page, open_round, shake_at, slip, start_shaking, walk_to,
}
import ./plane { direction }
import ./tree { Ribbon }

with test_tabs

// The branches that have a star of their own color at the tip.
fn marked(tab: BrowserTab, seed: Int) -> List<Ribbon> {
  wait(200ms)
  tree = grow.from_seed(seed)
  Ribbon.all.filter(ribbon => {
    tip = tree.point(on_branch(tree, ribbon, 1.0))

    // An apple may hang in front of one of its points.
    [-1.26, 0.0, 1.26].any(angle => has_color_of(tab, tip + direction(angle) * 0.1, ribbon))
  })
}

test "Blue is ordered and marked, its filling is announced, and White opens" {
  set_time_limit(180s)
  tab = open_round()
  wait(5s)
  expect slip(tab) == ["Order 1 of 3 Blue 0 of 4 no strays"] and counts(tab) == [41, 0, 0, 41]
  expect tab.texts(role(:status)).has(slip(tab)[0]) and marked(tab, 1) == [:blue]
  start_shaking(tab, 93)
  expect becomes_true(10s, () => slip(tab) == ["Order 1 of 3 Blue 1 of 4 no strays"])
  expect becomes_true(5s, () => tab.is_visible("Order 1, Blue, is filled: 3 stars."))
  expect slip(tab) == ["Order 2 of 3 White 0 of 5 no strays"] and marked(tab, 1) == [:white]
}

test "T and the button go between the two kinds of play, and each time regrow the tree" {
  set_time_limit(180s)
  tab = open_page()
  expect slip(tab) == [] and marked(tab, 1) == []
  for label in ["Pick freely", "Take orders"] {
    start_shaking(tab, 74)
    expect becomes_true(8s, () => counts(tab)[1] > 0)
    hold_key(tab, "t", 1)
    expect tab.is_visible(label) and tab.is_visible("Shake for me") and counts(tab)[0] == 41
  }

  expect slip(tab) == []
}

test "another tree starts a new round, the same tree doesn't, and a reload picks freely" {
  set_time_limit(180s)
  tab = open_round()
  walk_to(tab, "Upright Reinette")
  expect slip(tab) == ["Order 1 of 3 Pink 0 of 4 no strays"] and marked(tab, 13) == [:pink]
  tab.click("Pick freely")
  expect slip(tab) == [] and marked(tab, 13) == [] and counts(tab) == [39, 0, 0, 39]
  tab.click("Take orders")
  tab.back()
  shake_at(tab, 117)
  walk_to(tab, "Round Pippin")
  expect slip(tab) == ["Order 1 of 3 Blue 0 of 4 7 strays"]
  tab.reload()
  expect slip(tab) == [] and tab.is_visible("Take orders")
}
