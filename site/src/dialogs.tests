import test_tabs { BrowserTab, becomes_true, css, wait }
import ./grow
import ./helpers { counts, open_page, open_round, point_at, shake_at, slip, start_shaking }
import ./tree { Spot }

with test_tabs

// The orchard's total, and then the stars at each tree that has any.
fn stars_in_orchard(tab: BrowserTab) -> List<Text> {
  tab.click("Orchard")
  stars = tab.texts(css(".orchard .stars"))
  tab.click("Close")
  stars
}

test "case 6: Blue shaken by Blue earns two stars, and an abandoned round records only apples" {
  set_time_limit(180s)
  tab = open_page()
  tab.click("Take orders")
  tree = grow.from_seed(1)
  point_at(tab, tree.point(Spot { limb: tree.branches[0], along: 0.7 }))
  tab.pointer_down()
  tab.pointer_up()
  start_shaking(tab, 93)
  expect becomes_true(10s, () => tab.is_visible("Order 1, Blue, is filled: 2 stars."))
  expect becomes_true(5s, () => counts(tab) == [32, 0, 9, 41])
  caught = tab.texts(css(".landings"))[0].cut(' ').0
  tab.click("Regrow")
  expect slip(tab) == ["Order 1 of 3 Blue 0 of 4 no strays"] and counts(tab) == [41, 0, 0, 41]
  expect stars_in_orchard(tab) == ["0 of 135 stars"]
  tab.click("Orchard")
  expect tab.texts(css(".trees small"))[0] == "{caught} caught · 0 rhythms"
}

test "case 7: a record from before there were orders is kept, and has no stars" {
  set_time_limit(180s)
  tab = open_round()
  tab.store(:local, "orchard", `{"bests":[{"tree":13,"caught":38,"rhythms":4}]}`)
  expect stars_in_orchard(tab) == ["0 of 135 stars"]
  shake_at(tab, 93)
  tab.reload()
  tab.click("Orchard")
  records = tab.texts(css(".trees small"))
  expect records[0] == "4 caught · 1 rhythm" and records[12] == "38 caught · 4 rhythms"
}

test "a round is recorded the moment that it's over, even if the page is reloaded then" {
  set_time_limit(180s)
  tab = open_round()
  tab.store(:local, "orchard", `{"bests":[{"tree":2,"stars":0},{"tree":15,"stars":7}]}`)
  for tempo in [74, 143] { shake_at(tab, tempo) }
  start_shaking(tab, 93)
  expect becomes_true(10s, () => slip(tab) == ["The round is over 2 of 9 stars"])
  tab.reload()
  expect stars_in_orchard(tab) == ["9 of 135 stars", "2 of 9 stars", "0 of 9 stars", "7 of 9 stars"]
}
